// The parts of one line of mail. In ">>   - check the disk", the margin is ">>   ", the depth is 2,
// and the body is "- check the disk", which begins with the marker "-".
import unicode
import ./wording { is_marker_word, looks_like_item, margin_end, quote_depth }

const tab_stop = 8

pub const numerals: List<Text> = [
  "i", "ii", "iii", "iv", "v", "vi", "vii", "viii", "ix", "x", "xi", "xii", "xiii", "xiv", "xv",
  "xvi", "xvii", "xviii", "xix", "xx",
]

pub fn is_margin(byte: u8) -> Bool { byte == '>' or byte.is_space() }

pub fn margin_size(line: [u8]) -> Size {
  claim result == margin_end(line)

  line.find_where(byte => not is_margin(byte)) else line.size
}

pub fn margin(line: Str) -> Str { line[..margin_size(line)] }

pub fn body(line: Str) -> Str { line[margin_size(line)..] }

// Whether a line has no words. It may still have quote marks.
pub fn is_wordless(line: Str) -> Bool { margin_size(line) == line.size }

// The same, if a no-break space or the like is no word. Some mail programs put one on an empty
// line.
pub fn looks_wordless(line: Str) -> Bool { body(line).is_blank() }

pub fn depth(line: [u8]) -> Int {
  claim result == quote_depth(line)

  line[..margin_size(line)].count(byte => byte == '>')
}

// The quote marks of a line, with the one space that usually follows them.
pub fn quote(line: Str) -> Str {
  claim result.is_empty() or result.has('>') and quote_depth(line) > 0
  claim line.starts_with(result) and every byte in result.bytes { is_margin(byte) }

  last = margin(line).find_last('>') else return ""
  line[..if line.get(last + 1) == ' ' { last + 2 } else { last + 1 }]
}

// What's left of a line without its quote marks. It keeps its indent.
pub fn unquoted(line: Str) -> Str { line[quote(line).size..] }

pub fn indent(line: Str) -> Int { columns(margin(line)[quote(line).size..]) }

fn first_word_size(text: [u8]) -> Size { text.find_where(byte => byte.is_space()) else text.size }

pub fn first_word(text: Str) -> Str { text[..first_word_size(text)] }

// Whether a word makes a list item of the line that it begins, as "-", "2.", "(b)" and "[3]" do.
pub fn is_marker(word: [u8]) -> Bool {
  claim result == is_marker_word(word)

  match word {
    ['-' | '*' | '+'] => true
    ['(', .., ')'] => is_label(word[1..word.size - 1])
    ['[', .., ']'] => is_count(word[1..word.size - 1])
    [.., '.' | ')'] => is_label(word[..word.size - 1])
    else => word == "•".bytes or word == "–".bytes
  }
}

// A capital is more likely someone's initial.
fn is_label(label: [u8]) -> Bool {
  is_count(label) or label is ['a'..='z'] or numerals.any(numeral => numeral.bytes == label)
}

// A longer number is more likely a year or a build's number that ends a sentence.
fn is_count(label: [u8]) -> Bool { 1 <= label.size <= 3 and label.all(byte => byte.is_digit()) }

pub fn begins_item(line: [u8]) -> Bool {
  claim result == looks_like_item(line)

  text = line[margin_size(line)..]
  is_marker(text[..first_word_size(text)])
}

// The size of the margin, the first word and the gap after it. An item's text hangs from there.
pub fn lead_size(line: Str) -> Size {
  rest = body(line)
  line.size - rest[first_word_size(rest)..].trim_start().size
}

// The column at which `text` ends, if it begins at the column `from`.
pub fn columns(text: Str, from: Int = 0) -> Int {
  (before, after) = text.cut('\t')
  var column = from + width(before)
  rest = after else return column
  for part in rest.split('\t') { column += tab_stop - column % tab_stop + width(part) }

  column
}

fn width(text: Str) -> Int {
  if text.bytes.all(byte => byte < 128) { text.size } else { unicode.display_width(text) }
}
