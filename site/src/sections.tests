import ./layout { lay_out }
import ./reader { read_text }
import ./samples

test "a run of log lines is one section, and each item is its own" {
  blocks = read_text("$ make\n[1/2] cc\n\n- one\n- two")
  expect spans(blocks).map(span => (span.first, span.end)) == [(0, 2), (2, 3), (3, 4), (4, 5)]
}

test "the pieces that are painted are just the text that's laid out" {
  blocks = read_text(samples.thread)
  layout = lay_out(blocks, each(30..=96))
  rows = spans(blocks).flat_map(span => section(blocks, layout, span).rows)
  expect rows.map(row => row.pieces.map(piece => piece.text).join("")).join("\n") == layout.text
}
