import ./helpers { shown }
import ./reader { read_text }

fn replied(text: Str, width: Int = 72) -> Text {
  shown(reply_to(read_text(text)).draft, width: width)
}

const six_headers = """
  From: "Priya Raman" <priya@farm.example>
  To: builds@farm.example,
   ops@farm.example
  Date: Thu, 7 Jan 2027 09:14:02 +0100
  Message-ID: <4127@farm.example>
  Subject: Nightly is red
  """

test "headers and the blank lines below them become a paragraph that says who wrote it" {
  text = "{six_headers}\n{each("", "\n", " \n\u{a0}")}\nCould someone take a look?"
  expect replied(text)
    == "On Thu, 7 Jan 2027 09:14:02 +0100, Priya Raman wrote:\n> Could someone take a look?\n\n‸"
  expect replied(text, width: 38)
    == "On Thu, 7 Jan 2027 09:14:02 +0100,\nPriya Raman wrote:\n> Could someone take a look?\n\n‸"
  expect reply_to(read_text(text)).draft.blocks[0].kind == :prose
}

fn first_line(top: Str) -> Text { replied("{top}\n\nHi.", width: 1000).cut('\n').0 }

test first_line {
  "From: <ci@farm.example>"                      => "ci@farm.example wrote:"
  "From: ci@farm.example"                        => "ci@farm.example wrote:"
  "From: \"\" <ci@farm.example>"                 => "ci@farm.example wrote:"
  "From: \"Raman, Priya\"<p@farm.example>"       => "Raman, Priya wrote:"
  "From:\n\tPriya\n  Raman <p@farm.example>"     => "Priya Raman wrote:"
  "Date: Thu,\n 7 Jan\nSubject:\nFrom: Priya"    => "On Thu, 7 Jan, Priya wrote:"
  "From: Priya\nDate:"                           => "Priya wrote:"
  "From:\nFrom: Priya\nFrom: Tomas"              => "Priya wrote:"
  "From: \"> Priya\" <p@farm.example>"           => "Priya wrote:"
  "From: <>"                                     => "<> wrote:"
  "From: =?UTF-8?Q?Ren=C3=A9?= <r@farm.example>" => "=?UTF-8?Q?Ren=C3=A9?= wrote:"
}

test "headers are read from the pasted lines, even if those were joined" {
  long = "X-Note: this one is long and wordy enough to be taken for a line of some prose"
  text = "{long}\nX-Also: and so is this\nFrom: Priya\n\nHi."
  expect read_text(text)[0].pasted.size == 2
  expect replied(text, width: 30) == "Priya wrote:\n> Hi.\n\n‸"

  // The joined line would pass for a header, though the second that was pasted doesn't.
  expect not reply_to(read_text("{long}\nand so is this\nFrom: Priya\n\nHi.")).had_headers
}

test "a message with no headers is quoted whole" {
  text = each(
    "Note: the nightly is red.",
    "From:\nTo: ops\n\nHi.",
    "From: Priya\nHi.",
    "From: Priya\nhttps://ci.example/4127",
    "From: Priya\nSee also: this",
    "From: Priya\n > Hi.",
    "> From: Priya\n\nHi.",
    " To: ops\nFrom: Priya\n\nHi.",
    "\nFrom: Priya\n\nHi.",
    "To: ops\n\nFrom: Priya",
  )
  expect reply_to(read_text(text)).draft == quote_all(read_text(text))
  expect reply_to(read_text(text)).notice() is none
}

test "a message may be all headers" {
  expect replied("From: Priya" + each("", "\n\n")) == "Priya wrote:\n\n‸"
}
