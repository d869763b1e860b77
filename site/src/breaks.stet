// Cuts text into lines.

// The lines of a text. Unlike `Str.lines`, this keeps an empty one at the end.
pub fn lines_of(text: Str) -> List<Text> {
  claim result == text_lines(text)

  proof breaks_become_newlines(text)
  text.replace("\r\n", "\n").replace("\r", "\n").split('\n').map(line => Text(line))
}

// A line ends at LF, CR LF or CR, and every other byte is part of one.
pub spec fn text_lines(text: [u8]) -> List<List<u8>> {
  claim result.size > 0 and every line in result { not line.has('\n') }

  end = text.find_where(byte => byte == '\n' or byte == '\r') else return [text]
  is_pair = text[end] == '\r' and text.get(end + 1) == '\n'
  [text[..end]] + text_lines(text[if is_pair { end + 2 } else { end + 1 }..])
}

spec fn with_newlines(text: [u8]) -> List<u8> { text.replace("\r\n", "\n").replace("\r", "\n") }

proof fn newlines_step(text: [u8]) {
  require text.size > 0
  claim with_newlines(text)
    == if text[0] != '\r' {
      [text[0]] + with_newlines(text[1..])
    } else {
      ['\n'] + with_newlines(text[if text.get(1) == '\n' { 2 } else { 1 }..])
    }
}

proof fn start_is_kept(text: [u8], end: Int) {
  require 0 <= end <= text.size, every at in 0..end { text[at] != '\r' }
  claim with_newlines(text) == text[..end] + with_newlines(text[end..])

  if end == 0 { return }
  start_is_kept(text, end - 1)
  newlines_step(text[end - 1..])
}

proof fn breaks_become_newlines(text: [u8]) {
  claim with_newlines(text).parts('\n') == text_lines(text)

  end = text.find_where(byte => byte == '\n' or byte == '\r') else text.size
  start_is_kept(text, end)
  if end == text.size { return }

  rest = text[if text[end] == '\r' and text.get(end + 1) == '\n' { end + 2 } else { end + 1 }..]
  newlines_step(text[end..])
  breaks_become_newlines(rest)
}
