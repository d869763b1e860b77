import ./helpers { marks_of }
import ./layout { lay_out }
import ./reader { read_text }

expect marks_of(thread) == "prose prose mended prose log tabular item item"
expect marks_of(mangled) == "prose prose prose mended mended prose prose mended"
expect marks_of(report) == "prose log tabular prose item item item item log signature"

test "a message that's sent and pasted back is read the same way" {
  (text, width) = (each(thread, mangled, report), each(64..=96))
  sent = lay_out(read_text(text), width).text
  expect lay_out(read_text(sent), width).text == sent
  expect marks_of(sent) == marks_of(text).replace("mended", "prose")
}
