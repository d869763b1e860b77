import ./layout { lay_out }
import ./reader { read_text }
import ./sections { spans }

fn kinds(text: Str) -> Text {
  blocks = read_text(text)
  firsts = spans(blocks).map(span => blocks[span.first]).filter(block => not block.is_blank())
  firsts.map(block => if block.is_mended() { "mended" } else { block.kind.name }).join(" ")
}

expect kinds(thread) == "prose prose mended prose log tabular item item"
expect kinds(mangled) == "prose prose prose mended mended prose prose mended"
expect kinds(report) == "prose log tabular prose item item item item log signature"

test "a message that's sent and pasted back is read the same way" {
  (text, width) = (each(thread, mangled, report), each(64..=96))
  sent = lay_out(read_text(text), width).text
  expect lay_out(read_text(sent), width).text == sent
  expect kinds(sent) == kinds(text).replace("mended", "prose")
}
