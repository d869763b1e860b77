import ./helpers { marks_of }
import ./layout { lay_out }
import ./reader { read_text }
import ./sent { sent_text }

expect marks_of(thread) == "prose prose mended prose log tabular item item"
expect marks_of(mangled) == "prose prose prose mended mended prose prose mended"
expect marks_of(report) == "prose log tabular prose item item item item log signature"

test "a message that's sent and pasted back is read the same way" {
  (text, width) = (each(thread, mangled, report), each(64..=96))
  blocks = read_text(text)
  sent = sent_text(blocks, lay_out(blocks, width))
  expect lay_out(read_text(sent), width).text == sent
  expect marks_of(sent) == marks_of(text).replace("mended", "prose")
}
