import ./reader { read_text }

test "a run of log lines is one passage, and each item is its own" {
  blocks = read_text("$ make\n[1/2] cc\n\n- one\n- two")
  expect spans(blocks).map(span => (span.first, span.end)) == [(0, 2), (2, 3), (3, 4), (4, 5)]
}
