// How a line reads to a person, which is the evidence for where paragraphs begin and end.
import unicode
import ./clues { is_wordy }
import ./line { body, columns, first_word, looks_wordless }
import ./trim_mark { is_trim_mark }

// Mail is seldom wrapped at fewer columns than this.
const narrowest_wrap = 56

// Whether a line is no part of any paragraph.
pub fn stands_alone(line: Str) -> Bool { looks_wordless(line) or is_trim_mark(line) }

pub fn ends_sentence(line: Str) -> Bool {
  text = unicode.trim_where(line, is_closer)
  [".", "?", "!", ":", "…", "。", "？", "！"].any(stop => text.ends_with(stop))
}

// A mark that opens a quotation in one language closes it in another.
fn is_closer(char: Char) -> Bool {
  char.is_space()
    or char is ')' | ']' | '*' | '"' | '\'' | '“' | '”' | '‘' | '’' | '«' | '»' | '‹' | '›' | '」'
      | '』'
}

pub fn starts_lower(line: Str) -> Bool { body(line).first_chars(1).chars.any(unicode.is_lower) }

pub fn starts_upper(line: Str) -> Bool { body(line).first_chars(1).chars.any(unicode.is_upper) }

// Whether a program may have ended `line` because the first word of `next` wouldn't fit on it.
pub fn is_full(line: Str, next: Str) -> Bool {
  columns(line.trim_end()) + 1 + columns(first_word(body(next))) > narrowest_wrap
}

pub fn reads_as_prose(line: Str) -> Bool {
  text = body(line)
  is_wordy(text) and text.words().list().size >= 6
}
