import test_tabs { css }
import ./helpers { shown }
import ./page_helpers { open_with, press_times, write }
import ./reader { read_text }

fn replied(text: Str, width: Int = 72) -> Text {
  shown(reply_to(read_text(text)).draft, width: width)
}

const six_headers = """
  From: "Priya Raman" <priya@farm.example>
  To: builds@farm.example,
   ops@farm.example
  Date: Thu, 7 Jan 2027 09:14:02 +0100
  Message-ID: <4127@farm.example>
  Subject: Nightly is red
  """

test "headers and the blank lines below them become a paragraph that says who wrote it" {
  text = "{six_headers}\n{each("", "\n", " \n\u{a0}")}\nCould someone take a look?"
  expect replied(text)
    == "On Thu, 7 Jan 2027 09:14:02 +0100, Priya Raman wrote:\n> Could someone take a look?\n\n‸"
  expect replied(text, width: 38)
    == "On Thu, 7 Jan 2027 09:14:02 +0100,\nPriya Raman wrote:\n> Could someone take a look?\n\n‸"
  expect reply_to(read_text(text)).draft.blocks[0].kind == :prose
}

fn first_line(top: Str) -> Text { replied("{top}\n\nHi.", width: 1000).cut('\n').0 }

test first_line {
  "From: <ci@farm.example>"                      => "ci@farm.example wrote:"
  "From: ci@farm.example"                        => "ci@farm.example wrote:"
  "From: \"\" <ci@farm.example>"                 => "ci@farm.example wrote:"
  "From: \"Raman, Priya\"<p@farm.example>"       => "Raman, Priya wrote:"
  "From:\n\tPriya\n  Raman <p@farm.example>"     => "Priya Raman wrote:"
  "Date: Thu,\n 7 Jan\nSubject:\nFrom: Priya"    => "On Thu, 7 Jan, Priya wrote:"
  "From: Priya\nDate:"                           => "Priya wrote:"
  "From:\nFrom: Priya\nFrom: Tomas"              => "Priya wrote:"
  "From: \"> Priya\" <p@farm.example>"           => "Priya wrote:"
  "From: <>"                                     => "<> wrote:"
  "From: =?UTF-8?Q?Ren=C3=A9?= <r@farm.example>" => "=?UTF-8?Q?Ren=C3=A9?= wrote:"
}

test "headers are read from the pasted lines, even if those were joined" {
  long = "X-Note: this one is long and wordy enough to be taken for a line of some prose"
  text = "{long}\nX-Also: and so is this\nFrom: Priya\n\nHi."
  expect read_text(text)[0].sources().size == 2
  expect replied(text, width: 30) == "Priya wrote:\n> Hi.\n\n‸"

  // The joined line would pass for a header, though the second that was pasted doesn't.
  expect not reply_to(read_text("{long}\nand so is this\nFrom: Priya\n\nHi.")).had_headers
}

test "a message with no headers is quoted whole" {
  text = each(
    "Note: the nightly is red.",
    "From:\nTo: ops\n\nHi.",
    "From: Priya\nHi.",
    "From: Priya\nhttps://ci.example/4127",
    "From: Priya\nSee also: this",
    "From: Priya\n > Hi.",
    "> From: Priya\n\nHi.",
    " To: ops\nFrom: Priya\n\nHi.",
    "\nFrom: Priya\n\nHi.",
    "To: ops\n\nFrom: Priya",
  )
  expect reply_to(read_text(text)).draft == quote_all(read_text(text))
  expect reply_to(read_text(text)).notice() is none
}

test "a message may be all headers" {
  expect replied("From: Priya" + each("", "\n\n")) == "Priya wrote:\n\n‸"
}

const signed = """
  Agreed.

  --
  Priya

  > Shall we cap the jobs?
  >
  > --
  > Tomas
  """

const quoted_question = "> > Shall we cap the jobs?\n> >\n> > --\n> > Tomas"

test "the sender's signature goes with the blank lines above it, and a quoted one stays" {
  expect replied(signed) == "> Agreed.\n>\n{quoted_question}\n\n‸"
  expect reply_to(read_text(signed)).notice() == "The signature was left out."
}

test replied {
  "One.\n\n--\nA\n\nTwo.\n\n\u{a0}\n--\nB\n" => "> One.\n>\n> --\n> A\n>\n> Two.\n\n‸"
  "> --\n> Tomas\n--\nPriya"                 => "> > --\n> > Tomas\n\n‸"
  "--\nPriya\n> --\n> Tomas"                 => "> > --\n> > Tomas\n\n‸"
  "> Why?\n> --\n> Tomas"                    => "> > Why?\n> > --\n> > Tomas\n\n‸"
  "From: Priya\n\n--\nPriya"                 => "Priya wrote:\n\n‸"
  "--\nPriya"                                => "\n‸"
}

test "a reply says what it left out, and one Undo takes it all back" with test_tabs {
  text =
    "{six_headers}\n\nCould someone take a look?\n\n{each("--", "-- ")}\nPriya Raman\nBuild farm"
  tab = open_with(text)
  pasted = tab.value("Message")
  tab.click("Quote all to reply")
  expect tab.is_visible("The headers and the signature were left out.")
  write(tab, "Yes")
  expect tab.value("Message")
    == "On Thu, 7 Jan 2027 09:14:02 +0100, Priya Raman wrote:\n> Could someone take a look?\n\nYes"

  // The first takes back the typing.
  press_times(tab, "ctrl+z", 2)
  expect tab.value("Message") == pasted and pasted == text
}

test "a signature that's marked as a log is quoted, with no notice" with test_tabs {
  tab = open_with(signed)
  press_times(tab, "up", 5)
  tab.press("ctrl+.")
  tab.click("Log or code")
  tab.click("Quote all to reply")
  expect tab.value("Message") == "> Agreed.\n>\n> --\n> Priya\n>\n{quoted_question}\n\n"
  expect not tab.has_text(css("body"), "left out")
}

const matches = "$ grep -A1 ERROR build.log\n03:12:44 ERROR ld killed\n03:12:45 INFO retrying\n--\n03:40:02 ERROR no space left \n03:40:03 INFO giving up"

fn quoted(text: Str) -> Text {
  text.split('\n').map(line => if line == "" { Text(">") } else { "> {line}" }).join("\n")
}

test "a log that has -- between its matches is quoted whole, and sent as it came" with test_tabs {
  tab = open_with("{matches}\n\nAny ideas?")
  tab.click("Quote all to reply")
  expect tab.value("Message") == "{quoted(matches)}\n>\n> Any ideas?\n\n"
  expect tab.count(css(".sheet [data-kind=log]")) == 1
  expect tab.texts(css("[data-kind=log] .line")).size == 6
  expect not tab.has_text(css("body"), "left out")
  tab.click("Copy the message")
  expect tab.copied() == tab.value("Message")
}

test "so is SQL under a comment, and a name under a -- that doesn't begin its run" {
  text = each(
    "It fails here:\n\n--\n-- Name: jobs\n--\nCREATE TABLE jobs (id int);",
    "Agreed.\n--\nPriya",
  )
  expect replied(text) == "{quoted(text)}\n\n‸" and reply_to(read_text(text)).notice() is none
}

test "a -- that begins its run, or has its space, still opens a signature" {
  text = each("Agreed.\n\n--\nPriya", "Agreed.\n-- \nPriya")
  expect replied(text) == "> Agreed.\n\n‸"
  expect reply_to(read_text(text)).notice() == "The signature was left out."
}
