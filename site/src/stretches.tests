import test_tabs { css }
import ./draft { Draft }
import ./helpers { marks_of, rewrapped, type_into }
import ./overrule { Ruling, overrule }
import ./page_helpers { open_with }
import ./reader { read_text }
import ./sections { reason }
import ./span { Span }

const unpacking = """
  Preparing to unpack .../libfoo1_1.2.3-4_amd64.deb ...
  Unpacking libfoo1:amd64 (1.2.3-4) over (1.2.2-1) ...
  Setting up libfoo1:amd64 (1.2.3-4) ...
  """

const diffstat = """
  >  queue/worker.py           | 12 ++++++++++++
  >  tests/queue/test_lease.py |  4 ++--
  >  2 files changed, 14 insertions(+), 2 deletions(-)
  """

const summary = """
  =========================== short test summary info ============================
  FAILED tests/test_lease.py::test_renewal - AssertionError
  """

test "output in no known format stays as it came, under one mark" {
  text = each(unpacking, diffstat, summary)
  expect rewrapped(text, width: each(72, 30)) == text and marks_of(text) == "log"
}

test "a line that introduces a log is still prose" {
  start = "It failed on arm-03 in run 4127, and then again on arm-05 in run 4128,"
  expect rewrapped("{start} like this:\n$ make") == "{start}\nlike this:\n$ make"
}

test "3 words of 15 make a log, and 3 of 16 don't" {
  start = "The link step on arm-03 failed again in run 4127 after"
  kept = "{start}\nabout 40 more minutes."
  expect rewrapped(kept) == kept and marks_of(kept) == "log"
  expect rewrapped("{start}\nabout 40 minutes of work.") == "{start} about 40 minutes\nof work."
}

test "the mark gives the reason, and can overrule it" with test_tabs {
  tab = open_with(unpacking)
  tab.type("Width in columns", "30")
  tab.reload()
  expect tab.value("Message") == unpacking and tab.count(css(".mark")) == 1
  tab.click("Log or code mark")
  expect tab.is_visible(dense_reason)
  tab.click("Prose")
  expect tab.value("Message").starts_with("Preparing to unpack\n")
  expect tab.count(css(".mark")) == 1
  tab.click("Prose mark")
  tab.click("Guess again")
  expect tab.value("Message") == unpacking and tab.count(css("[data-kind=log] .line")) == 3
}

test "a log that had a reason already still gives it" {
  expect reason(read_text(summary)) == "It has a log level, such as ERROR. {dense_reason}"
  expect reason(read_text("    retry = 3\n    wait = 4"))
    == "It’s set out like one, or goes on from one."
}

test "list items and mended paragraphs are no part of a stretch" {
  full = "Runs 4121 4122 4123 4124 4125 4126 4127 4128 4129 4130 4131"
  expect marks_of("- {full}\n  4132 4133\n  and 4134") == "item"
  expect marks_of("> {full}\n> {full[5..]} too\nand\n> 4132.\n> See 1 2 3") == "mended prose"
}

test "a line alone counts beside a log that was found before, and not beside another stretch" {
  expect marks_of("Try it on arm-03\n$ make") == "log"
  expect marks_of("Try it on arm-03{each(".", "?", "!", ": ")}\n$ make") == "prose log"
  expect marks_of("Try it on arm-03\n\n$ make") == "prose log"
  expect marks_of("{diffstat}\nTry it on arm-03") == "log prose"
}

test "one line that's overruled alone is guessed again as part of the whole" {
  text = each(unpacking, summary)
  var draft = Draft(read_text("Hi,\n\n{text}"))
  line = Span { first: 2, end: 3 }
  overrule(edit draft, line, :treat_as(:prose), 72)
  overrule(edit draft, line, :guess_again, 72)
  expect draft.blocks == read_text("Hi,\n\n{text}")
}

test "editing a stretch leaves its kind and its reason" {
  var draft = Draft(read_text("Fetched 12 kB\nUnpacking libfoo1"))
  for index in 0..2 {
    draft.move_to(index, 0)
    draft.insert("x")
  }

  expect draft.blocks.all(block => block.kind == :log) and reason(draft.blocks) == dense_reason
}

test "what's typed isn't a stretch, even when it's guessed again" {
  var draft = Draft([])
  type_into(edit draft, unpacking.replace("\n", each("\n", " ")), answers: true)
  expect draft.blocks.all(block => block.kind == :prose)
  for ruling in [Ruling.treat_as(:log), :guess_again] {
    overrule(edit draft, Span { first: 0, end: draft.blocks.size }, ruling, 72)
  }

  expect draft.blocks.all(block => block.kind == :prose)
}

// These were sorted by hand, so that the test below shares nothing with the code.
const plain_words = """
  linker I don't don’t well-known naïve nai\u{308}ve сборка निर्माण 構築
  (again), “so” «да» 'tis *very* "why?" done. this: what? no!
  """

const other_words = """
  4127 arm-03 a/b worker.py lease_time <ci@farm> [ok] ... — pre-
  f(x)y `make` 50% ٤٢ ✓ C++ 40. x86: 2? #1!
  """

test "each of those words is told as it was sorted" {
  expect plain_words.words().list().all(is_plain) and not other_words.words().list().any(is_plain)
}

// About one in five isn't plain, so that many stretches fall close to the limit.
data Word { pick: u8 }

fn Word.is_plain(self) -> Bool { @pick % 5 != 1 }

fn Word.text(self) -> Text {
  choices = (if @is_plain() { plain_words } else { other_words }).words().list()
  choices[@pick / 5 % choices.size]
}

type Words = List<Word> where it.size <= 16
type Stretch = List<Words> where 1 <= it.size <= 4

// Each line opens with a plain word of its own, so that no other guess claims it.
const openings: List<Text> = ["First", "Second", "Third", "Fourth"]

const ragged = "> > Runs 4121 4122 4123 4124 4125 4126 4127 4128 4129 4130\n> and\n> > 4131."

// What's next to a stretch at depth 1. None of it is part of the stretch, or changes kind.
table Border | text: Str {
  blank      | ">"
  item       | "> - 1 2 3."
  deeper     | "> > Runs 1 2 3."
  shallower  | "Runs 1 2 3 were all quite as slow as that."
  tabular    | "> > | 1 | 2 |"
  log        | "> > $ make"
  mended     | ragged
}

test "a stretch is kept as it came just when one word in five isn't plain" (
  above: Border,
  stretch: Stretch,
  below: Border,
) {
  var lines = List<Text>()
  for index, words in stretch {
    lines.push("> " + ([openings[index]] + words.map(word => word.text())).join(" "))
  }

  word_count = stretch.sum(words => 1 + words.size)
  other_count = stretch.sum(words => words.count(word => not word.is_plain()))
  is_ended = [".", "?", "!", ":"].any(stop => lines[0].ends_with(stop))
  counts = lines.size > 1 or (above == :log or below == :log) and not is_ended
  is_log = counts and 5 * other_count >= word_count

  (top, bottom) = (read_text(above.text), read_text(below.text))
  blocks = read_text(([Text(above.text)] + lines + [Text(below.text)]).join("\n"))
  middle = blocks[1..blocks.size - 1]
  expect blocks[..1] == top and blocks[blocks.size - 1..] == bottom
  expect middle.all(block => block.kind == if is_log { :log } else { :prose })
  if is_log { expect middle.map(block => block.text) == lines }
}
