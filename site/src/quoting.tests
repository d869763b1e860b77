import ./block { Kind }
import ./helpers { draft_of, shown }
import ./line { body }
import ./reader { read_text }

test "only the blocks that the selection touches are quoted" {
  var draft = draft_of("One.\nT‸wo.\n\n‸Three.")
  requote_selection(edit draft, :deeper)
  expect shown(draft) == "One.\n> Two.\n>\n‸Three."
  expect draft.anchor == Spot { block: 1, offset: 3 } and draft.blocks[1].is_quotation()
}

test "typed words become a quotation when they're quoted" {
  var draft = draft_of("‸")
  draft.insert("Mine.")
  requote_selection(edit draft, :deeper)
  expect draft.block().is_quotation()
}

test "unquoting takes off one level, and keeps a log's indent" {
  var draft = draft_of("‸>> One.\n>   $ make\na > ‸b")
  requote_selection(edit draft, :shallower)
  expect shown(draft) == "> One.\n  $ make\na > ‸b"
}

test "quoting adds one level, and unquoting takes it away" (line: Text) {
  deeper = requoted_line(line, :deeper)
  expect depth(deeper) == depth(line) + 1 and body(deeper) == body(line)
  expect requoted_line(deeper, :shallower) == line
}

fn all_unquoted(text: Str) -> Text {
  var draft = draft_of("‸{text}‸")
  requote_selection(edit draft, :shallower)
  shown(draft).replace("‸", "")
}

test "a patch or a table that was quoted with a bare > loses just that" {
  text = each(
    "@@ -1,2 +1,2 @@\n def f():\n-    return 1\n+    return 2",
    "jobs   host     state\n  12   arm-03   failed\n   4   arm-04   passed",
  )
  expect all_unquoted(">" + text.replace("\n", "\n>")) == text
}

expect all_unquoted("> $ make\n> $ ls") == "$ make\n$ ls"

// Each is a row of a table, whatever is around it.
const rows: List<Text> = ["jobs   host   state", "  12   arm-03   failed", " 4   arm-04   passed"]

type Picks = List<u8> where 1 <= it.size <= 6

test "a passage's lines lose the space after their marks only if they all have one" (
  picks: Picks,
  from: u8,
  count: u8,
) {
  (marks, kind) = (each(">", "> "), each(Kind.tabular, Kind.log))
  lines = picks.map(pick => rows[pick % rows.size])
  var draft = Draft(read_text(lines.map(line => marks + line).join("\n")))
  for edit block in draft.blocks { block = block.with_kind(kind) }

  first = from % lines.size
  last = min(first + count, lines.size - 1)
  draft.anchor = Spot { block: first, offset: 0 }
  draft.caret = Spot { block: last, offset: 1 }
  requote_selection(edit draft, :shallower)

  // If a bare > is followed by a space on every line, nothing tells it from the usual mark.
  is_ambiguous = marks == ">" and lines.all(line => line.starts_with(" "))
  for index, line in lines {
    unquoted = if is_ambiguous { Text(line[1..]) } else { line }
    expect draft.blocks[index].text == if first <= index <= last { unquoted } else { marks + line }
  }
}

test all_unquoted {
  ">One.\n> Two.\n>- a\n> - b"           => "One.\nTwo.\n- a\n- b"
  ">-- \n> Priya"                        => "-- \nPriya"
  ">$ make\n>\n> $ ls"                   => "$ make\n\n$ ls"
  ">$ make\n> | a | b |"                 => "$ make\n| a | b |"
  "$ make\n> $ ls\n>>$ df"               => "$ make\n$ ls\n>$ df"
  ">$ make\n> > $ ls"                    => "$ make\n> $ ls"
  ">--- a/x\n> @@ -1 +1 @@\n>  a"        => "--- a/x\n@@ -1 +1 @@\n a"
  ">@@ -1,2 +1,2 @@\n> a\n\nWhy?\n\n> b" => "@@ -1,2 +1,2 @@\n a\n\nWhy?\n\n b"
}
