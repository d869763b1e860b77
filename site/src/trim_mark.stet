// The line that's left where some of a quotation was trimmed: "> [...]", or "> [... 12 lines]".
import ./line { body }

pub const plain_mark = "[...]"

pub fn counted_mark(count: Int) -> Text {
  if count == 1 { "[... 1 line]" } else { "[... {count} lines]" }
}

// Whether a line has only a trim mark after its margin.
pub fn is_trim_mark(line: Str) -> Bool {
  body(line).trim_end() == plain_mark or is_counted_mark(line)
}

pub fn is_counted_mark(line: Str) -> Bool { digits_in(line) is not none }

// It's none if the mark has no count, or one that's too large to add to.
pub fn count_in(line: Str) -> Int? { (try digits_in(line)).parse_digits(10) }

fn digits_in(line: Str) -> Str? {
  (digits, noun) = (try body(line).trim_end().strip_prefix("[... ")).cut(' ')
  is_number = not digits.is_empty() and digits.bytes.all(byte => byte.is_digit())
  if is_number and noun is some("line]" | "lines]") { digits } else { none }
}
