// What a line says, which is what rewrapping has to keep, and the lemmas about it. Nothing here
// runs in the page.
import ./line { is_margin }

pub spec fn margin_end(line: [u8]) -> Int {
  line.find_where(byte => not is_margin(byte)) else line.size
}

pub spec fn quote_depth(line: [u8]) -> Int { line[..margin_end(line)].count(byte => byte == '>') }

spec fn word_end(text: [u8]) -> Int { text.find_where(byte => byte.is_space()) else text.size }

pub spec fn looks_like_item(line: [u8]) -> Bool {
  text = line[margin_end(line)..]
  is_marker_word(text[..word_end(text)])
}

pub spec fn is_marker_word(word: [u8]) -> Bool {
  if word == "-" or word == "*" or word == "+" or word == "•" or word == "–" { return true }
  if word.size < 2 { return false }
  (first, last) = (word[0], word[word.size - 1])
  is_bracketed = first == '(' and last == ')' or first == '[' and last == ']'
  label = word[if is_bracketed { 1 } else { 0 }..word.size - 1]
  is_number = 1 <= label.size <= 3 and every byte in label { '0' <= byte <= '9' }
  is_letter = label.size == 1 and 'a' <= label[0] <= 'z'
  is_closed = last == '.' or last == ')'
  is_number and (is_bracketed or is_closed) or (is_letter or is_roman(label)) and is_closed
}

// The numerals from "i" to "xx".
spec fn is_roman(label: [u8]) -> Bool {
  units = if label.first() == 'x' { label[1..] } else { label }
  label == "x"
    or units == "i"
    or units == "ii"
    or units == "iii"
    or units == "iv"
    or units == "v"
    or units == "vi"
    or units == "vii"
    or units == "viii"
    or units == "ix"
    or units == "x"
}

pub spec fn words(line: [u8]) -> List<List<u8>> { line[margin_end(line)..].word_list() }

// A line's words in order, each with its quote depth.
pub spec fn wording(line: [u8]) -> List<(Int, List<u8>)> {
  at_depth(quote_depth(line), words(line))
}

pub spec fn at_depth(level: Int, some_words: [List<u8>]) -> List<(Int, List<u8>)> {
  some_words.map(word => (level, word))
}

// The bytes of a line's words in order, each with its quote depth.
pub spec fn lettering(line: [u8]) -> List<(Int, u8)> {
  line[margin_end(line)..]
    .filter(byte => not byte.is_space())
    .map(byte => (quote_depth(line), byte))
}

// Lines that say what `whole` does have its words.
pub proof fn wording_has_words(lines: [Text], whole: [u8]) {
  require lines.flat_map(line => wording(line)) == wording(whole)
  claim lines.flat_map(line => words(line)) == words(whole)

  without_depths(lines)
}

proof fn without_depths(lines: [Text]) {
  claim lines.flat_map(line => wording(line)).map(said => said.1)
    == lines.flat_map(line => words(line))

  last = lines.last() else return
  rest = lines[..lines.size - 1]
  prove lines == rest + [last]
  prove wording(last).map(said => said.1) == words(last)
  without_depths(rest)
  map_join(rest.flat_map(line => wording(line)), wording(last), said => said.1)
}

// This is why a line can be broken or joined at any space.
proof fn words_part_at_space(before: [u8], space: u8, after: [u8]) {
  require space.is_space()
  claim (before + [space] + after).word_list() == before.word_list() + after.word_list()
}

// A margin in front of some text gives it a depth, and changes nothing else.
pub proof fn margin_adds_depth(line: [u8], margin: [u8], text: [u8]) {
  require line == margin + text, text.size > 0, not is_margin(text[0])
  require every byte in margin { is_margin(byte) }
  claim margin_end(line) == margin.size and quote_depth(line) == quote_depth(margin)
  claim words(line) == text.word_list()
  claim looks_like_item(line) == looks_like_item(text)
}

// More margin in front of a line adds its quote marks to the line's.
pub proof fn margin_adds_marks(margin: [u8], line: [u8]) {
  require every byte in margin { is_margin(byte) }
  claim words(margin + line) == words(line)
  claim quote_depth(margin + line) == margin.count(byte => byte == '>') + quote_depth(line)
}

// A line that's cut short at a space keeps its margin, and the words up to there.
pub proof fn cut_at_space(line: [u8], at: Int) {
  require margin_end(line) < at < line.size, line[at] == ' '
  claim margin_end(line[..at]) == margin_end(line) and quote_depth(line[..at]) == quote_depth(line)
  claim words(line) == words(line[..at]) + line[at + 1..].word_list()
  claim looks_like_item(line[..at]) == looks_like_item(line)

  start = margin_end(line)

  // No word lies across the cut.
  words_part_at_space(line[start..at], ' ', line[at + 1..])
}

// The heart of it: `line` says just what its two halves do, if the second is given a margin of the
// same depth.
pub proof fn break_keeps_wording(line: [u8], at: Int, margin: [u8], second: [u8]) {
  require margin_end(line) < at < line.size - 1, line[at] == ' ', not is_margin(line[at + 1])
  require second == margin + line[at + 1..], quote_depth(margin) == quote_depth(line)
  require every byte in margin { is_margin(byte) }
  claim wording(line) == wording(line[..at]) + wording(second)
  claim quote_depth(line[..at]) == quote_depth(line) and quote_depth(second) == quote_depth(line)
  claim looks_like_item(line[..at]) == looks_like_item(line)
  claim looks_like_item(second) == looks_like_item(line[at + 1..])

  cut_at_space(line, at)
  margin_adds_depth(second, margin, line[at + 1..])
}

pub proof fn spaces_add_no_words(text: [u8], end: Int) {
  require 0 <= end <= text.size, every at in end..text.size { text[at].is_space() }
  claim text.word_list() == text[..end].word_list()

  if end == text.size { return }
  prove text == text[..end] + [text[end]] + text[end + 1..]
}

// Text that's added to a line, after one space, adds its words at the line's depth.
pub proof fn join_keeps_words(line: [u8], text: [u8]) {
  require margin_end(line) < line.size

  spec whole = line.trim_end() + [' '] + text
  claim words(whole) == words(line) + text.word_list()
  claim quote_depth(whole) == quote_depth(line)

  (start, end) = (margin_end(line), line.trim_end().size)
  prove whole[start..] == line[start..end] + [' '] + text
  spaces_add_no_words(line[start..], end - start)

  // The space keeps the last word apart from the first new one.
  words_part_at_space(line[start..end], ' ', text)
}

// A line that's cut between two words has the words of its two parts.
pub proof fn parts_between_words(line: [u8], at: Int) {
  require margin_end(line) <= at <= line.size
  require at == margin_end(line)
    or at == line.size
    or line[at - 1].is_space()
    or line[at].is_space()
  claim words(line) == words(line[..at]) + line[at..].word_list()
  claim quote_depth(line[..at]) == quote_depth(line)

  start = margin_end(line)
  prove margin_end(line[..at]) == start
  if at == start or at == line.size { return }
  if line[at].is_space() {
    words_part_at_space(line[start..at], line[at], line[at + 1..])
  } else {
    words_part_at_space(line[start..at - 1], line[at - 1], line[at..])
  }
}

pub proof fn end_spaces_say_nothing(line: [u8]) {
  require margin_end(line) < line.size
  claim words(line.trim_end()) == words(line) and quote_depth(line.trim_end()) == quote_depth(line)
  claim looks_like_item(line.trim_end()) == looks_like_item(line)

  (start, end) = (margin_end(line), line.trim_end().size)
  prove margin_end(line.trim_end()) == start
  spaces_add_no_words(line[start..], end - start)
}

// A line that has words can take in the rest of another at its depth, from behind that one's marks.
pub proof fn rejoin_keeps_letters(above: [u8], line: [u8], at: Int) {
  require 0 <= at <= margin_end(line), quote_depth(line[..at]) == quote_depth(line)
  require quote_depth(above) == quote_depth(line)
  claim if margin_end(above) < above.size {
    lettering(above + line[at..]) == lettering(above) + lettering(line)
  }

  if margin_end(above) == above.size { return }
  (start, end) = (margin_end(above), margin_end(line))
  prove line[at..end].filter(byte => not byte.is_space()) == []
  prove (above + line[at..])[start..] == above[start..] + line[at..end] + line[end..]
}

// A row's words go back on the end of the row above it, after the space that they were parted at.
pub proof fn rows_rejoin(above: [u8], row: [u8]) {
  require margin_end(above) < above.size, margin_end(row) < row.size
  require quote_depth(above) == quote_depth(row)

  spec whole = above + [' '] + row[margin_end(row)..]
  claim words(whole) == words(above) + words(row)
  claim wording(whole) == wording(above) + wording(row)

  start = margin_end(above)
  prove whole[start..] == above[start..] + [' '] + row[margin_end(row)..]
}
