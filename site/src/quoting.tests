import ./helpers { draft_of, shown }
import ./line { body }

test "only the blocks that the selection touches are quoted" {
  var draft = draft_of("One.\nT‸wo.\n\n‸Three.")
  requote_selection(edit draft, :deeper)
  expect shown(draft) == "One.\n> Two.\n>\n‸Three."
  expect draft.anchor == Spot { block: 1, offset: 3 } and draft.blocks[1].is_quotation()
}

test "typed words become a quotation when they're quoted" {
  var draft = draft_of("‸")
  draft.insert("Mine.")
  requote_selection(edit draft, :deeper)
  expect draft.block().is_quotation()
}

test "unquoting takes off one level, and keeps a log's indent" {
  var draft = draft_of("‸>> One.\n>   $ make\na > ‸b")
  requote_selection(edit draft, :shallower)
  expect shown(draft) == "> One.\n  $ make\na > ‸b"
}

test "quoting adds one level, and unquoting takes it away" (line: Text) {
  deeper = requoted_line(line, :deeper)
  expect depth(deeper) == depth(line) + 1 and body(deeper) == body(line)
  expect requoted_line(deeper, :shallower) == line
}
