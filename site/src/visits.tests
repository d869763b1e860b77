// Short visits to the page, in which what a line does depends on what has happened to it.
import test_tabs { BrowserTab, css }
import ./page_helpers { choose, open_empty, open_with, press_times, write }

with test_tabs

fn sent(tab: BrowserTab) -> Text? {
  tab.click("Copy the message")
  tab.copied()
}

fn reload(tab: BrowserTab) {
  tab.reload()
  tab.focus("Message")
}

test "a typed line that's marked as a table is sent with its space, until it's guessed again" {
  tab = open_empty()
  write(tab, "$ ls ")
  choose(tab, "Table")
  expect sent(tab) == "$ ls "
  reload(tab)
  expect sent(tab) == "$ ls "
  choose(tab, "Guess again")
  expect sent(tab) == "$ ls"
}

test "a patch's line loses its end space to an edit, and has it again when it's marked as a log" {
  patch = "@@ -1 +1 @@\n-jobs = 8 \n+jobs = 4 "
  tab = open_with(patch)
  write(tab, "x")
  tab.press("backspace")
  expect sent(tab) == "@@ -1 +1 @@\n-jobs = 8 \n+jobs = 4"
  choose(tab, "Log or code")
  expect sent(tab) == patch
}

test "the break between a pasted and a typed paragraph is put back after a reload" {
  tab = open_with("Is it up?")
  write(tab, "\nIt was at noon.")
  choose(tab, "Join it to the paragraph above")
  expect tab.value("Message") == "Is it up? It was at noon."
  reload(tab)
  choose(tab, "Put the line breaks back")
  expect tab.value("Message") == "Is it up?\nIt was at noon."
}

test "a typed quotation is still the writer's own after a reload" {
  tab = open_empty()
  write(tab, "> Is it up?")
  reload(tab)
  write(tab, " Why?")
  expect tab.value("Message") == "> Is it up? Why?"
}

test "and a pasted one is still split for an answer" {
  tab = open_with("> Is it up?")
  reload(tab)
  write(tab, "Yes.")
  expect tab.value("Message") == "> Is it up?\n\nYes."
}

test "what's cut across paragraphs is pasted back on lines of its own" {
  tab = open_with("One two three.\n\nFour five six.")
  press_times(tab, "left", " six.".size)
  press_times(tab, "shift+left", "two three.\n\nFour five".size)
  tab.press("ctrl+x")
  expect tab.value("Message") == "One  six."
  tab.press("ctrl+v")
  expect tab.value("Message") == "One \ntwo three.\n\nFour five\nsix."
}

test "after Enter in an indent, Backspace takes a space of that" {
  tab = open_with("$ cat a.py\ndef f():\n    return 1")
  press_times(tab, "left", "return 1".size)
  tab.press("enter")
  expect tab.value("Message") == "$ cat a.py\ndef f():\n\n    return 1"
  tab.press("backspace")
  expect tab.value("Message") == "$ cat a.py\ndef f():\n\n   return 1"
}

test "a reply to a message with no date says just who wrote it" {
  tab = open_with("From: Priya <p@farm.example>\nSubject: Red\n\nIs it up?")
  tab.click("Quote all to reply")
  expect tab.value("Message") == "Priya wrote:\n> Is it up?\n\n"
  expect tab.is_visible("The headers were left out.")
}

test "the item that Enter begins has no leading zero, and is undone and redone by itself" {
  tab = open_empty()
  write(tab, "01. Drain it\n")
  expect tab.value("Message") == "01. Drain it\n2. "
  tab.press("ctrl+z")
  expect tab.value("Message") == "01. Drain it"
  tab.press("ctrl+y")
  expect tab.value("Message") == "01. Drain it\n2. "
}

const ragged = """
  From: Priya Raman <priya@farm.example>
  Subject: Nightly is red

  > The linker ran out of memory on all of the arm64 builders last
  night,
  > and took the queue with it.

  It happened again today. Can we cap the link jobs at four? That would
  be
  slower, but this is all that the log says:

  03:12:44 arm-03 kernel: Out of memory: Killed process 88213 (ld.lld) vm:9988kB

  --
  Priya
  """

const answered = """
  Priya Raman wrote:
  > > The linker ran out of memory on all of the arm64 builders last
  > > night, and took the queue with it.
  >
  > It happened again today. Can we cap the link jobs at four?

  Yes, from tonight.

  > That would be slower, but this is all that the log says:
  >
  > 03:12:44 arm-03 kernel: Out of memory: Killed process 88213 (ld.lld) vm:9988kB

  Thanks for the log.
  """

test "the example in README.md gives the text that it shows" {
  set_time_limit(120s)
  tab = open_empty()
  tab.paste("Message", ragged)
  expect tab.texts(css(".mended")) == ["night,"]
  tab.click("Quote all to reply")
  write(tab, "Thanks for the log.")

  // This puts the cursor after "four?", as a click would.
  tab.press("ctrl+home")
  press_times(tab, "down", 4)
  tab.press("end")
  press_times(tab, "left", " That would".size)
  write(tab, "Yes, from tonight.")
  expect sent(tab) == answered
}
