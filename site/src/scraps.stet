// A mail program that wraps a quoted line again leaves its last words on a line of their own, with
// too few quote marks:
//
//     > > The linker ran out of memory on all of the arm64 builders last
//     > night,
//     > > and took the queue with it.
//
// Each careless reply can leave another, below the last and deeper than it. A scrap has to be told
// from a short answer, which mustn't be put in someone else's mouth.
import ./block { Kind }
import ./line { begins_item, body, columns, depth, looks_wordless }
import ./sentences { ends_sentence, is_full, starts_lower, starts_upper }
import ./trim_mark { is_trim_mark }
import ./wording { looks_like_item }

const widest_scrap = 30

// How many of `lines`, from the first, fell off the end of `paragraph`. `kinds` has the kind of
// each one that mustn't be wrapped.
pub fn scrap_count(paragraph: [Text], lines: [Text], kinds: [Kind?]) -> Size {
  claim result <= lines.size and every line in lines[..result] { could_be_scrap(line) }

  level = depth(paragraph.first() else return 0)
  var count: Size = 1
  while count < lines.size
      and depth(lines[count - 1]) < depth(lines[count]) < level
      and kinds[count] is none
      and has_scrap_shape(lines[count])
      and not (starts_upper(lines[count]) and ends_sentence(lines[count])) {
    count += 1
  }

  if count > 1 and lines.get(count) is some(below) and resumes(below, level) {
    var together = copy lines[0]
    for line in lines[1..count] { together = "{together.trim_end()} {body(line)}" }

    if has_scrap_shape(lines[0]) and is_scrap(paragraph, together, below) { return count }
  }

  if is_scrap(paragraph, lines[0], lines.get(1) else "") { 1 } else { 0 }
}

// The most that a wrong guess can put in someone else's mouth, from one line.
pub spec fn could_be_scrap(line: Str) -> Bool {
  columns(body(line)) <= 30 and not looks_like_item(line)
}

// Whether `line` fell off the end of `paragraph`. `below` is the line after it.
fn is_scrap(paragraph: [Text], line: Str, below: Str) -> Bool {
  above = paragraph.last() else return false
  level = depth(paragraph[0])
  could_have_fallen = depth(line) < level and depth(above) == level and is_full(above, line)
  if not could_have_fallen or not has_scrap_shape(line) { return false }

  runs_in = not ends_sentence(above)
  runs_out = resumes(below, level) and not ends_sentence(line)
  is_already_ragged = paragraph.any(earlier => depth(earlier) < level)
  if runs_in {
    starts_lower(line) or runs_out or is_already_ragged
  } else {
    runs_out and (starts_lower(below) or is_already_ragged and not starts_lower(line))
  }
}

fn has_scrap_shape(line: Str) -> Bool {
  not looks_wordless(line)
    and not begins_item(line)
    and not is_trim_mark(line)
    and columns(body(line)) <= widest_scrap
    and not line.trim_end().ends_with("wrote:")
}

// Whether a quotation at `level` goes on with `line`.
fn resumes(line: Str, level: Int) -> Bool { depth(line) == level and not looks_wordless(line) }
