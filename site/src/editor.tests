import test_tabs { css, open_blank_tab, open_tab }
import ./page_helpers { open_with, press_times, write }

with test_tabs

test "typing is undone a word at a time, and can be redone" {
  tab = open_with("Hi.")
  write(tab, " one two")
  tab.press("ctrl+z")
  expect tab.value("Message") == "Hi. one "
  tab.click("Undo")
  expect tab.value("Message") == "Hi. "
  press_times(tab, "ctrl+shift+z", 3)
  expect tab.value("Message") == "Hi. one two" and tab.is_disabled("Redo")
}

test "Undo closes an answer's gap, and puts the cursor back in the quotation" {
  tab = open_with("> Is it up? Why not?")
  press_times(tab, "left", 9)
  write(tab, "No")
  tab.press("ctrl+z")
  expect tab.value("Message") == "> Is it up? Why not?"
  tab.press("backspace")
  expect tab.value("Message") == "> Is it up Why not?"
}

test "there's nothing to undo at first, and trying does no harm" {
  tab = open_tab("/")
  text = tab.value("Message")
  tab.press_in("Message", "ctrl+z")
  expect tab.is_disabled("Undo") and tab.value("Message") == text
}

test "a message is quoted whole, and the reply goes below it" {
  tab = open_with("Is it up?\n\n> $ make\n")
  tab.click("Quote all to reply")
  write(tab, "Yes.")
  expect tab.value("Message") == "> Is it up?\n>\n> > $ make\n\nYes."
}

test "a paragraph is quoted and unquoted by keys, but not past no depth" {
  tab = open_with("Hi.")
  press_times(tab, "ctrl+]", 2)
  expect tab.value("Message") == "> > Hi."
  press_times(tab, "ctrl+[", 3)
  expect tab.value("Message") == "Hi." and tab.is_disabled("Unquote")
}

test "with splitting turned off, typing edits a quotation" {
  tab = open_with("> Is it up?")
  press_times(tab, "left", 4)
  tab.click("Split quotes")
  tab.focus("Message")
  write(tab, " [arm]")
  expect tab.value("Message") == "> Is it [arm] up?"
}

test "the message, its width and its overruled marks outlast a reload" {
  tab = open_with("The linker ran out of memory again\n\nand so the build was killed at once")
  tab.press("ctrl+.")
  tab.click("Log or code")
  tab.type("Width in columns", "30")
  tab.reload()
  expect tab.value("Message")
    == "The linker ran out of memory\nagain\n\nand so the build was killed at once"
  expect tab.count(css(".is-chosen")) == 1
}

test "two tabs share one message, and neither can undo the other's work" {
  first = open_with("One")
  second = open_tab("/")
  second.focus("Message")
  write(second, " two")
  expect first.value("Message") == "One two" and first.is_disabled("Undo")
  first.focus("Message")
  write(first, "!")
  expect second.value("Message") == "One two!"
}

test "Undo brings the last message back after the ruler was moved in another tab" {
  first = open_with("Mine")
  second = open_tab("/")
  first.click("New message")
  second.type("Width in columns", "40")
  first.press_in("Message", "ctrl+z")
  expect first.value("Message") == "Mine" and first.value("Width in columns") == "40"
}

type Harmless = resize | undo | refused_key | move | reload | toggle

test "whatever another tab does that leaves the message alone, Undo and the cursor stay" {
  set_time_limit(120s)
  first = open_with("> Why?\nIt is up.")
  press_times(first, "left", 3)
  second = open_tab("/")
  second.focus("Message")
  match each(Harmless.all) {
    :resize => second.type("Width in columns", "40")
    :undo => second.press("ctrl+z")
    :refused_key => for key in ["home", "backspace"] { second.press(key) }
    :move => second.press("up")
    :reload => second.reload()
    :toggle => second.click("Split quotes")
  }

  expect first.is_enabled("Undo")
  first.focus("Message")
  write(first, "not ")
  expect first.value("Message") == "> Why?\nIt is not up."
}

test "saved text that can't be used doesn't stop the page" {
  tab = open_blank_tab()
  tab.store(:local, "message", each("junk", `{"blocks":[],"width":72}`, `{"blocks":[],"width":0}`))
  tab.visit("/")
  tab.focus("Message")
  write(tab, "Hi")
  expect tab.value("Message").ends_with("Hi")
}

test "writing goes on when the browser's storage is full" {
  tab = open_with("One")
  tab.set_storage_full(true)
  write(tab, " two")
  expect tab.value("Message") == "One two" and tab.count(css("[role=alert]", showing: "save")) == 1
}

test "Quote on an empty line begins a quotation to paste into" {
  tab = open_tab("/")
  tab.click("New message")
  tab.click("Quote")
  tab.paste("Message", "One.\nTwo.")
  expect tab.value("Message") == "> One.\n> Two."
}
