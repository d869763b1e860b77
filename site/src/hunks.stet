// Finds the lines of a patch's hunks. Mail programs strip the one space from a hunk's empty lines,
// and reviewers write between its lines, so it takes the counts in "@@ -41,4 +41,5 @@" to tell
// whether it's over.
import ./line { depth, unquoted }

// The counts are of the lines that are still to come. They go below 0 if they were too low.
data Hunk { depth: Int, old_count: Int, new_count: Int }

// Whether each line is one of those below an "@@" line.
pub fn hunk_lines(lines: [Text]) -> List<Bool> {
  // A remark may suggest a hunk of its own, so one can be open at each depth.
  var open = List<Hunk>(), found = List<Bool>()
  for index, line in lines {
    (level, text) = (depth(line), unquoted(line))

    // What follows the last line break is where the writer goes on typing.
    is_end = line.is_empty() and index == lines.size - 1
    open.retain(hunk => not is_end and hunk.survives(level, text))
    found.push(open.any(hunk => hunk.depth == level))
    for edit hunk in open {
      if hunk.depth != level { continue }
      if not text.starts_with("+") { hunk.old_count -= 1 }
      if not text.starts_with("-") { hunk.new_count -= 1 }
    }

    // If an empty line just completes a hunk, a "-" below it begins a list or a signature.
    if text.is_empty() {
      open.retain(hunk => hunk.old_count != 0 or hunk.new_count != 0)
    }

    if text.starts_with("@@ -") { open.push(Hunk(level, text)) }
  }

  found
}

// If the counts can't be read, no lines are known to be coming.
fn Hunk.new(level: Int, header: Str) -> Hunk {
  if header.words().list() is [_, before, after, ..]
      and count_in(before, "-") is some(old_count)
      and count_in(after, "+") is some(new_count) {
    return Hunk { depth: level, old_count, new_count }
  }

  Hunk { depth: level, old_count: 0, new_count: 0 }
}

fn count_in(range: Str, sign: Str) -> Int? {
  (start, count) = (try range.strip_prefix(sign)).cut(',')
  _ = try start.parse_digits(10)
  (count else "1").parse_digits(10)
}

// Whether the hunk is still open after a line at `level`, which has `text` after its quote marks.
fn Hunk.survives(self, level: Int, text: Str) -> Bool {
  if level > @depth { return false }
  if level < @depth or text.is_empty() { return @old_count > 0 or @new_count > 0 }
  text[0] is '+' | '-' | ' '
}
