import ./draft { Draft }
import ./helpers { draft_of }
import ./layout { lay_out }
import ./overrule { Ruling, overrule }
import ./reader { read_text }
import ./reply { reply_to }
import ./span { Span }
import ./typing { enter_text }

fn sent_from(draft: Draft, width: Int = 72) -> Text {
  sent_text(draft.blocks, lay_out(draft.blocks, width))
}

fn after_pasting(text: Str, width: Int = 72) -> Text {
  sent_from(Draft(read_text(text)), width: width)
}

fn after_typing(marked: Str, key: Str) -> Text {
  var draft = draft_of(marked)
  enter_text(edit draft, key, false)
  sent_from(draft)
}

fn after_ruling(line: Str, ruling: Ruling) -> Text {
  var draft = draft_of("{line}‸")
  overrule(edit draft, Span { first: 0, end: 1 }, ruling, 72)
  sent_from(draft)
}

expect after_pasting("") == ""
expect after_pasting(" \n\t\n>\t> \n  Yes,  it is. \t \n") == "\n\n>\t>\n  Yes,  it is.\n"

expect after_pasting("Yes. \u{a0}\n\n> \u{a0} \n\nNo.\u{c} ")
  == "Yes. \u{a0}\n\n> \u{a0}\n\nNo.\u{c}"

test "a signature's opening keeps one space, if it has one, and its other lines keep none" {
  expect after_pasting("--  \t\nPriya \nBuild farm\t") == "-- \nPriya\nBuild farm"
  expect after_pasting(">>-- \n>>Priya ") == ">>-- \n>>Priya"
  expect after_pasting("--\t \nPriya") == "--\nPriya"
  expect after_typing("-- ‸Priya", "\n") == "-- \nPriya"
}

test "other dashes keep none" {
  expect after_pasting("It failed -- ") == "It failed --"
  expect after_ruling("-- ", :treat_as(:prose)) == "--"

  // Wrapping mustn't make a signature of the rest of the message.
  address = "https://ci.example/nightly/4127/log"
  expect sent_from(Draft([Block("--  {address}")]), width: 30) == "--\n{address}"
}

test "a pasted log, table or patch is sent as it came, and so is one that's been quoted" {
  text = each(
    "03:12:44 ERROR no space left \n03:12:45 INFO retrying\t",
    "| host   | jobs | \n| arm-03 | 8    |  ",
    "host\tjobs\tnote\t\narm-03\t8\tslow\t",
    "@@ -1,3 +1,3 @@\n \n-jobs = 8 \n+jobs = 8\n \t",
    "```\nfirst \n  \n--  \n```",
  )
  expect after_pasting("Look: \n\n{text}") == "Look:\n\n{text}"

  quoted = text.split('\n').map(line => "> {line}").join("\n")
  expect after_pasting(quoted) == quoted
  expect sent_from(reply_to(read_text("{text}\nOK. ")).draft).starts_with("{quoted}\n")
}

test "a log's line loses its spaces once it's edited, and a margin mark decides either way" {
  expect after_typing("$ make \n$ ls‸", " ") == "$ make \n$ ls"
  expect after_ruling("$ make ", :treat_as(:prose)) == "$ make"
  expect after_ruling("Build done ", :treat_as(:log)) == "Build done "
}
