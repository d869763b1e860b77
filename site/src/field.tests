import test_tabs { css }
import ./helpers { kernel_line }
import ./page_helpers { open_with, press_times, write }

with test_tabs

test "typing in the middle of a quotation splits it for an answer" {
  tab = open_with("> Is it up? Why not?")
  press_times(tab, "left", 9)
  write(tab, "No.")
  expect tab.value("Message") == "> Is it up?\n\nNo.\n\n> Why not?"
  expect tab.texts(css(".line.level-1")) == ["> Is it up?", "> Why not?"]
}

test "the cursor stays with its word as that moves down a row and back" {
  tab = open_with("Café 🙂 builders are all out of")
  tab.type("Width in columns", "30")
  tab.focus("Message")
  press_times(tab, "left", 1)
  write(tab, "xy")
  expect tab.value("Message") == "Café 🙂 builders are all out\noxyf"
  press_times(tab, "backspace", 3)
  write(tab, "i")
  expect tab.value("Message") == "Café 🙂 builders are all out\nif"
  tab.press("backspace")
  expect tab.value("Message") == "Café 🙂 builders are all out f"
}

test "the cursor stays beside its character when the width changes" {
  tab = open_with("The linker ran out of memory on all of the builders")
  press_times(tab, "left", 8)
  tab.type("Width in columns", "30")
  tab.focus("Message")
  write(tab, "arm ")
  expect tab.value("Message") == "The linker ran out of memory\non all of the arm builders"
}

test "a list is typed with hanging rows" {
  tab = open_with("1. Drain the queue on each builder")
  tab.type("Width in columns", "30")
  tab.focus("Message")
  write(tab, "\nWait\n\nOK")
  expect tab.value("Message") == "1. Drain the queue on each\n   builder\n2. Wait\nOK"
}

test "Backspace can't run an answer into the quotation above it" {
  tab = open_with("> Why?\nBecause.")
  tab.press("home")
  tab.press("backspace")
  expect tab.value("Message") == "> Why?\nBecause."
  tab.press("backspace")
  expect tab.value("Message") == "> Why\nBecause."
}

test "nor can it, or Delete, run a paragraph into the log above it" {
  remark = "That is the third time this week that the linker has been killed."
  text = "$ make\n{kernel_line}\n{remark}"
  tab = open_with(text)
  tab.press("home")
  for key in ["backspace", "delete"] {
    tab.press(key)
    expect tab.value("Message") == text and tab.is_visible("Line 2, column 89")
  }
}

test "Backspace takes back an Enter that was pressed before a > of the writer's own" {
  (head, tail) = each(("It dies if jobs ", ">= 8"), ("$ make check ", "> out"))
  tab = open_with(head + tail)
  press_times(tab, "left", tail.size)
  tab.press("enter")
  tab.press("backspace")
  expect tab.value("Message") == head + tail
}

test "the text that's typed lies exactly over the text that's drawn" {
  tab = open_with("> one\n\n$ make " + "all ".repeat(60))
  (field, line) = (tab.bounding_box("Message"), tab.bounding_boxes(css(".line"))[0])
  expect field.x + 12.0 == line.x and field.y + 14.0 == line.y
  expect not tab.overflows_horizontally("Message")
}

test "a long paste scrolls to the cursor" {
  tab = open_with("[1/2] cc\n".repeat(100) + "[2/2] ld")
  expect 0.0 < tab.bounding_box(css(".line", text: "[2/2] ld")).y < 780.0
}

test "a phrase that's cut across a line break is pasted back as just its words" {
  tab = open_with("- The linker ran out of memory again")
  tab.type("Width in columns", "30")
  tab.focus("Message")
  press_times(tab, "shift+left", 15)
  tab.fire_event("Message", "cut")
  tab.press("backspace")
  expect tab.value("Message") == "- The linker ran out of"
  write(tab, " disk and")
  tab.paste("Message", " memory\n  again")
  expect tab.value("Message") == "- The linker ran out of disk\n  and memory again"
}

test "a quotation's second row is still a quotation when it's copied with its mark" {
  tab = open_with("> The linker ran out of memory again")
  tab.type("Width in columns", "30")
  tab.focus("Message")
  tab.press("shift+home")
  tab.fire_event("Message", "copy")
  tab.click("New message")
  tab.paste("Message", "> again")
  expect tab.value("Message") == "> again"
}

test "a quotation's first word is no deeper when it's cut with its mark and pasted back" {
  tab = open_with("> Is it up?")
  tab.click("Split quotes")
  tab.press_in("Message", "home")
  press_times(tab, "shift+right", 5)
  tab.fire_event("Message", "cut")
  tab.press("backspace")
  tab.paste("Message", "> Is ")
  expect tab.value("Message") == "> Is it up?"
}

test "while the ruler has the focus, the cursor is still drawn beside its character" {
  tab = open_with("- The linker ran out of memory again")
  press_times(tab, "left", 5)
  tab.type("Width in columns", "30")
  cursor = tab.bounding_box(css("#cursor"))
  word = tab.bounding_box(css(".line span", text: "again"))
  expect (cursor.x - word.x).abs() <= 2.0 and (cursor.y - word.y).abs() <= 4.0
}

test "Backspace takes back an Enter in a quotation, even if the cursor has been away" {
  set_time_limit(120s)
  (head, tail) =
    each(("> It is red. ", "Could someone look?"), ("> $ make", " all"), (">$ make", " all"))
  tab = open_with(head + tail)
  tab.click("Split quotes")
  tab.focus("Message")
  press_times(tab, "left", tail.size)
  tab.press("enter")
  if each(false, true) {
    for key in ["right", "left"] { tab.press(key) }
  }

  tab.press("backspace")
  expect tab.value("Message") == head + tail and tab.is_visible("Line 1, column {head.size + 1}")
}

test "it joins no lines of different depths, and a selected space is only deleted" {
  (above, is_selected) = each(("> > Why?", false), ("> Why?", true))
  tab = open_with("{above}\n> Because.")
  press_times(tab, "left", 8)
  if is_selected { tab.press("shift+left") }
  tab.press("backspace")
  expect tab.value("Message") == "{above}\n>Because."
}
