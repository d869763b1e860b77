import ./layout { lay_out }
import ./reader { read_text }
import ./samples
import ./span { spans }

test "the pieces that are painted are just the text that's laid out" {
  blocks = read_text(samples.thread)
  layout = lay_out(blocks, each(30..=96))
  rows = spans(blocks).flat_map(span => section(blocks, layout, span).rows)
  expect rows.map(row => row.pieces.map(piece => piece.text).join("")).join("\n") == layout.text
}
