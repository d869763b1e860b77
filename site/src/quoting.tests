import ./helpers { draft_of, shown }
import ./line { body }

test "only the blocks that the selection touches are quoted" {
  var draft = draft_of("One.\nT‸wo.\n\n‸Three.")
  requote_selection(edit draft, :deeper)
  expect shown(draft) == "One.\n> Two.\n>\n‸Three."
  expect draft.anchor == Spot { block: 1, offset: 3 } and draft.blocks[1].is_quotation()
}

test "typed words become a quotation when they're quoted" {
  var draft = draft_of("‸")
  draft.insert("Mine.")
  requote_selection(edit draft, :deeper)
  expect draft.block().is_quotation()
}

test "unquoting takes off one level, and keeps a log's indent" {
  var draft = draft_of("‸>> One.\n>   $ make\na > ‸b")
  requote_selection(edit draft, :shallower)
  expect shown(draft) == "> One.\n  $ make\na > ‸b"
}

test "quoting adds one level, and unquoting takes it away" (line: Text) {
  deeper = requoted_line(line, :deeper)
  expect depth(deeper) == depth(line) + 1 and body(deeper) == body(line)
  expect requoted_line(deeper, :shallower) == line
}

fn all_unquoted(text: Str) -> Text {
  var draft = draft_of("‸{text}‸")
  requote_selection(edit draft, :shallower)
  shown(draft).replace("‸", "")
}

test "a patch or a table that was quoted with a bare > loses just that" {
  text = each(
    "@@ -1,2 +1,2 @@\n def f():\n-    return 1\n+    return 2",
    "jobs   host     state\n  12   arm-03   failed\n   4   arm-04   passed",
  )
  expect all_unquoted(">" + text.replace("\n", "\n>")) == text
}

expect all_unquoted("> $ make\n> $ ls") == "$ make\n$ ls"
