// The order of a list's markers. In "(iv)" the label is "iv", and the next marker is "(v)".
import ./block { Block }
import ./line { body, first_word, indent, numerals }

const around_label = ascii_set("()[].")

pub fn marker_of(item: Str) -> Str { first_word(body(item)) }

fn label_of(marker: Str) -> Str { marker.trim_chars(around_label) }

// "i", "v" and "x" are both letters and numerals, and `is_lettered` says which to take them for. A
// bullet is repeated, and so is the last of a series.
pub fn next_marker(marker: Str, is_lettered: Bool) -> Text {
  label = label_of(marker)
  if label.parse_digits(10) is some(number) { return marker.replace(label, "{number + 1}") }
  if numerals.find(label) is some(place) and not (is_lettered and label.size == 1) {
    return marker.replace(label, numerals.get(place + 1) else label)
  }

  if label.bytes is ['a'..='y'] { marker.replace(label, "{Char(label[0] + 1)}") } else { marker }
}

// Whether a marker might be a word that careless wrapping put at the start of a line. One that
// begins a series is never taken for that, and nor is "2)", "(b)" or any bullet but the dash.
pub fn may_be_word(marker: Str) -> Bool {
  label = label_of(marker)
  if label.parse_digits(10) is some(number) { return number > 1 and marker.ends_with(".") }
  if label is "a" | "i" { return false }
  marker == "–" or marker.ends_with(".") or label.size > 1 and numerals.has(label)
}

// Whether the item before the one at `index`, in its list, has the letter before. A list goes on
// past blank lines, logs, other speakers, and whatever is indented under an item.
pub fn follows_letter(blocks: [Block], index: Size) -> Bool {
  item = blocks[index]
  before = blocks[..index].last_where(
    block => block.kind.wraps
      and not block.is_wordless()
      and block.depth() == item.depth()
      and indent(block.text) <= indent(item.text)
  ) else return false
  marker = marker_of(before.text)
  indent(before.text) == indent(item.text)
    and label_of(marker).size == 1
    and next_marker(marker, true) == marker_of(item.text)
}
