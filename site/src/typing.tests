import test_tabs { css }
import ./helpers { draft_of, kernel_line, shown, type_into }
import ./page_helpers { open_with, press_times }

fn typed(marked: Str, keys: Str, answers: Bool = true) -> Text {
  var draft = draft_of(marked)
  type_into(edit draft, keys, answers: answers)
  shown(draft)
}

fn pasted(marked: Str, text: Str) -> Text {
  var draft = draft_of(marked)
  enter_text(edit draft, text, true)
  shown(draft)
}

test "typing in a quotation answers it" {
  expect typed("> Is it up?‸ Why?", "No.") == "> Is it up?\n\nNo.‸\n\n> Why?"
  expect typed("> Is it up?‸ Why?", each(" ", "\n")) == "> Is it up?\n\n‸\n\n> Why?"
  expect typed("> One. ‸Two.‸ Three.", "No.") == "> One. \n\nNo.‸\n\n> Three."
  expect typed("> Is it‸ up?", " [arm-03]", answers: false) == "> Is it [arm-03]‸ up?"
}

test "a quotation of the writer's own is typed like any other text" {
  expect typed("‸", "> One.\nTwo.\n\nMine.") == "> One.\n> Two.\nMine.‸"
  expect typed("‸One.", "> ") == "> ‸One."
}

test "Enter goes on with a list, and a second Enter ends it" {
  expect typed("‸", "- a\nb\n\nDone") == "- a\n- b\nDone‸"
  expect typed("  9. a‸", "\n") == "  9. a\n  10. ‸"
  expect typed("(a) one‸ two", "\n") == "(a) one \n(b) ‸two"
  expect typed("‸- a", "\n") == "\n‸- a"
}

test "Enter after a log starts a line of prose" {
  var draft = draft_of("$ make\nKilled‸")
  type_into(edit draft, "\nOh", answers: true)
  expect draft.blocks.map(block => block.kind) == [:log, :log, :prose]
}

test "a log that's pasted into a paragraph gets lines of its own" {
  expect pasted("See‸ here.", "$ make\n  Killed") == "See\n$ make\n  Killed‸\nhere."
  expect pasted("See:‸", "\n$ make\n") == "See:\n$ make\n‸"
  expect pasted("‸See.", "$ make\n") == "$ make\n‸See."
  expect pasted("> A.‸ B.", "$ make") == "> A.\n\n$ make‸\n\n> B."
}

test "so does one long line of a log" with test_tabs {
  tab = open_with("It died with this: and came back.")
  press_times(tab, "left", 14)
  tab.paste("Message", kernel_line)
  expect tab.value("Message") == "It died with this: \n{kernel_line}\nand came back."
  expect tab.texts(css("[data-kind=log] .line")) == [kernel_line]
}

test "a line of up to 40 columns, or one that's no log, goes in among the words" {
  (marked, line) =
    ("It died with this: ‸and came back.", "03:12:44 arm-03 kernel: Out of memory 13")
  expect pasted(marked, "{line}7") == "It died with this: \n{line}7‸\nand came back."

  text = each(line, "make -j8 -k all", "https://ci.example/nightly/4127/arm64/link/log.txt")
  expect pasted(marked, text) == "It died with this: {text}‸and came back."
}

test "a long line that's pasted into a log's line is part of it" {
  expect pasted("$ grep '‸'", kernel_line) == "$ grep '{kernel_line}‸'"
}

test "the words below a paste don't become a quotation or a list item" {
  expect pasted("If jobs‸ > 8 it dies", "$ make\nKilled") == "If jobs >\n$ make\nKilled‸\n8 it dies"
  expect pasted("It gave ‸137. Why?", "$ make\nKilled") == "It gave 137.\n$ make\nKilled‸\nWhy?"
  expect pasted("It gave‸ 137.", "$ make\nKilled") == "It gave 137.\n$ make\nKilled‸"
}

test "prose that's pasted into a paragraph becomes part of it" {
  text = "the linker ran out of memory on the\nbuilders"
  expect pasted("So ‸.", text) == "So the linker ran out of memory on the builders‸."
}

test "text that's pasted after a quote mark is quoted" {
  var draft = draft_of("‸")
  for text in [">", " ", "Hi,\n\nBye"] { enter_text(edit draft, text, true) }

  expect shown(draft) == "> Hi,\n> \n> Bye‸"
}

test "text that's pasted before a quote mark isn't quoted" {
  var draft = draft_of("> A.\n‸>\n> B.")
  enter_text(edit draft, "$ make\nKilled\n", false)
  expect shown(draft) == "> A.\n$ make\nKilled\n‸>\n> B."
}
