// Finds the lines of a patch's hunks. Mail programs strip the one space from a hunk's empty lines,
// and reviewers write between its lines, so it takes the counts in "@@ -41,4 +41,5 @@" to tell
// whether it's over.
import ./line { depth, quote, unquoted }
import ./trim_mark { is_trim_mark }

// The counts are of the lines that are still to come. They go below 0 if they were too low. Once it
// `is_over`, only a note such as "\ No newline at end of file" can still belong to it.
data Hunk {
  margin: Text,
  depth: Int,
  old_count: Int = 0,
  new_count: Int = 0,
  is_over: Bool = false,
}

// For each line that's one of those below an "@@" line, the quote marks of that "@@" line.
pub fn hunk_margins(lines: [Text]) -> List<Text?> {
  // A remark may suggest a hunk of its own, so one can be open at each depth.
  var open = List<Hunk>(), found = List<Text?>()
  for index, line in lines {
    (level, text) = depth_and_text(line, open)

    // What follows the last line break is where the writer goes on typing.
    is_end = line.is_empty() and index == lines.size - 1
    open.retain(hunk => not is_end and hunk.survives(level, text))
    found.push(open.last_where(hunk => hunk.depth == level)?.margin)
    for edit hunk in open { hunk.pass(level, text) }

    if opens_hunk(text) { open.push(Hunk(line)) }
  }

  found
}

// `text` is what follows a line's quote marks.
pub fn opens_hunk(text: Str) -> Bool { text.starts_with("@@ -") }

// A line's depth, and what follows its quote marks. In an unchanged line of a hunk, any further ">"
// is code.
fn depth_and_text(line: Str, open: [Hunk]) -> (Int, Text) {
  for hunk in reverse open {
    if hunk.has_more() and line.strip_prefix(hunk.margin) is some(text) and text.starts_with(" ") {
      return (hunk.depth, text)
    }
  }

  (depth(line), unquoted(line))
}

// If the counts can't be read, no lines are known to be coming.
fn Hunk.new(header: Str) -> Hunk {
  empty = Hunk { margin: quote(header), depth: depth(header) }
  if unquoted(header).words().list() is [_, before, after, ..]
      and count_in(before, "-") is some(old_count)
      and count_in(after, "+") is some(new_count) {
    return Hunk { ..empty, old_count, new_count }
  }

  empty
}

fn count_in(range: Str, sign: Str) -> Int? {
  (start, count) = (try range.strip_prefix(sign)).cut(',')
  _ = try start.parse_digits(10)
  (count else "1").parse_digits(10)
}

fn Hunk.has_more(self) -> Bool { @old_count > 0 or @new_count > 0 }

// Whether a line at the hunk's depth belongs to it, but counts as none of its lines.
fn Hunk.is_note(self, text: Str) -> Bool {
  text.starts_with("\\ ") or @has_more() and depth(text) == 0 and is_trim_mark(text)
}

// Whether the hunk is still open after a line at `level`, which has `text` after its quote marks.
fn Hunk.survives(self, level: Int, text: Str) -> Bool {
  if level != @depth { return level < @depth }
  if text.is_empty() { return @has_more() }
  @is_note(text) or not @is_over and text[0] is '+' | '-' | ' '
}

// Takes account of a line that the hunk has survived.
fn Hunk.pass(edit self, level: Int, text: Str) {
  if level < @depth {
    @is_over = not @has_more()
  } else if not @is_note(text) {
    if not text.starts_with("+") { @old_count -= 1 }
    if not text.starts_with("-") { @new_count -= 1 }

    // If an empty line just completes a hunk, a "-" below it begins a list or a signature.
    @is_over = text.is_empty() and @old_count == 0 and @new_count == 0
  }
}
