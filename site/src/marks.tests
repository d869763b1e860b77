import test_tabs { BrowserTab, css, open_tab }
import ./page_helpers { choose, open_empty, open_with, write }

with test_tabs

const long = "The linker ran out of memory on all of the arm64 builders again, and so it was killed"

test "a paragraph that's marked as a log is as it was pasted, until it's guessed again" {
  tab = open_with(long)
  wrapped = tab.value("Message")
  expect wrapped != long
  tab.click("Prose mark")
  expect tab.is_visible("It reads as ordinary writing.") and tab.is_disabled("Guess again")
  tab.click("Log or code")
  expect tab.value("Message") == long and tab.count(css(".is-chosen")) == 1
  tab.click("Log or code mark")
  expect tab.is_visible("You chose this.")
  tab.click("Guess again")
  expect tab.value("Message") == wrapped and tab.count(css(".is-chosen")) == 0
}

test "mending is taken back from the margin, and Undo mends it again" {
  tab = open_tab("/")
  mended = tab.value("Message")
  tab.click("Mended quotation mark")
  tab.click("Don’t mend it")
  expect tab.value("Message").contains("on the arm64\n> builders,\n> > and always")
  tab.click("Undo")
  expect tab.value("Message") == mended
}

test "a scrap that was missed is mended from the margin" {
  tab = open_with("> It ran out of\nmemory")
  tab.press("ctrl+.")
  tab.click("Mend it into the quotation above")
  expect tab.value("Message") == "> It ran out of memory"
}

test "one line of a log can be overruled alone" {
  tab = open_with("$ make\nodd\n$ make")
  tab.click("Log or code mark")
  expect tab.is_visible("It has a shell prompt.")
  tab.click("Only “odd”")
  tab.click(css("[role=menu] [role=menu] [aria-label=Prose]"))
  expect tab.texts(css("[data-kind=prose]")) == ["odd"] and tab.count(css("[data-kind=log]")) == 2
}

test "typing goes on from the same character after a guess is overruled" {
  tab = open_with("ERROR is all\nthat it said")
  tab.press("home")
  tab.press("ctrl+.")
  tab.click("Prose")
  write(tab, "x")
  expect tab.value("Message") == "ERROR is all xthat it said"
}

test "the status bar says what the cursor is in, and where" {
  tab = open_with("Hi\n\n> > $ make")
  expect tab.texts(css(".status-bar > *"))
    == ["Log or code, kept as is", "Quote depth 2", "Line 3, column 11"]
  tab.press("up")
  expect tab.texts(css(".status-bar > *")) == ["Blank line", "Line 2, column 1"]
  expect tab.is_disabled("Overrule the guess here")
}

test "overruling a guess far from the cursor doesn't scroll the sheet away" {
  tab = open_with("| a | b |\n\n" + "[1/2] cc\n".repeat(100))
  tab.scroll_by(css(".scroller"), 0.0, -9000.0)
  top = tab.bounding_box(css(".line", text: "| a | b |")).y
  tab.click("Table mark")
  tab.click("Prose")
  expect tab.bounding_box(css(".line", text: "| a | b |")).y == top and tab.is_focused("Message")
}

const nightly = "The nightly is red again. Could someone look at the arm64 builders? I think that Tomas changed the linker flags on Tuesday."

fn open_and_write(text: Str, width: Int) -> BrowserTab {
  tab = open_empty()
  tab.type("Width in columns", "{width}")
  tab.focus("Message")
  write(tab, text)
  tab
}

test "a typed paragraph is one paragraph when it's guessed again, even after a reload" {
  set_time_limit(120s)
  tab = open_and_write(nightly, 38)
  choose(tab, each("Prose", "List item", "Log or code"))
  tab.reload()
  tab.focus("Message")
  choose(tab, "Guess again")
  tab.type("Width in columns", "72")
  expect tab.texts(css("[data-kind=prose] .line")) == [
    "The nightly is red again. Could someone look at the arm64 builders? I",
    "think that Tomas changed the linker flags on Tuesday.",
  ]
  expect tab.count(css(".passage")) == 1
}

test "a typed line of a log is sent without its end space when it's been guessed again" {
  tab = open_and_write("$ ls ", 72)
  for choice in ["Prose", "Guess again"] { choose(tab, choice) }

  tab.click("Copy the message")
  expect tab.copied() == "$ ls" and tab.count(css(".passage[data-kind=log]")) == 1
}

test "only the line breaks that were typed are put back" {
  set_time_limit(120s)
  tab = open_and_write("{nightly}\nThanks.", 72)
  for choice in ["Join it to the paragraph above", "Put the line breaks back"] {
    choose(tab, choice)
  }

  tab.type("Width in columns", "96")
  expect tab.value("Message") == "{nightly.replace("changed ", "changed\n")}\nThanks."
  expect tab.count(css(".passage[data-kind=prose]")) == 2
}
