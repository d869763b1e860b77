// A mail program that wraps a quoted line again leaves its last words on a line of their own, with
// too few quote marks:
//
//     > > The linker ran out of memory on all of the arm64 builders last
//     > night,
//     > > and took the queue with it.
//
// Such a scrap has to be told from a short answer, which mustn't be put in someone else's mouth.
import ./line { begins_item, body, columns, depth, is_bare }
import ./sentences { ends_sentence, is_full, starts_lower }

const widest_scrap = 30

// Whether `line` fell off the end of `paragraph`. `below` is the line after it.
pub fn is_scrap(paragraph: [Text], line: Str, below: Str) -> Bool {
  above = paragraph.last() else return false
  level = depth(paragraph[0])
  could_have_fallen = depth(line) < level and depth(above) == level and is_full(above, line)
  if not could_have_fallen or is_bare(line) or begins_item(line) { return false }
  if columns(body(line)) > widest_scrap or line.trim_end().ends_with("wrote:") { return false }

  runs_in = not ends_sentence(above)
  runs_out = depth(below) == level and not is_bare(below) and not ends_sentence(line)
  is_already_ragged = paragraph.any(earlier => depth(earlier) < level)
  if runs_in {
    starts_lower(line) or runs_out or is_already_ragged
  } else {
    runs_out and (starts_lower(below) or is_already_ragged and not starts_lower(line))
  }
}
