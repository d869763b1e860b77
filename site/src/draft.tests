import ./drawn { Line, text_of }
import ./helpers { draft_of, kernel_line, shown }
import ./overrule { overrule }
import ./sections { Span }

fn deleted(marked: Str) -> Text {
  var draft = draft_of(marked)
  draft.delete_selection()
  shown(draft)
}

fn kind_after_typing(marked: Str, text: Str) -> Kind {
  var draft = draft_of(marked)
  for char in text.chars { draft.insert("{char}") }

  draft.block().kind
}

test "a paragraph rewraps around what's typed, and the cursor goes with it" {
  var draft = draft_of("one ‸three four")
  draft.insert("and two ")
  expect shown(draft, width: 12) == "one and two\n‸three four"
}

test "a line is recognized as it's typed" {
  expect kind_after_typing("‸", "Hello there") == :prose
  expect kind_after_typing("‸", "- milk") == :item
  expect kind_after_typing("‸", "-j8 is too many") == :prose
  expect kind_after_typing("‸", "$ make") == :log
  expect kind_after_typing("‸", "| a | b |") == :tabular
}

test "an edit doesn't unwrap a long paragraph, or wrap one line of a log" {
  expect kind_after_typing("‸" + "word ".repeat(20), "$ ") == :prose
  expect kind_after_typing("[1/2] cc\n‸[2/2] ld", "x") == :log
  expect kind_after_typing("$ make\nKilled‸", " twice") == :log
}

test "a sentence that's typed below a log is prose, though its first key looked like a prompt" {
  expect kind_after_typing("$ make\nKilled\n‸", "#4127 is the run that failed") == :prose
}

test "a new line is guessed the same, whatever it's typed beside" (line: Line) {
  text = each("", "#", "$", "With -j8 -k ", "|") + text_of([line])
  beside = each("$ make\n‸", "‸\n$ make", "| a | b |\n‸", "--\nPriya\n‸")
  expect kind_after_typing(beside, text) == kind_after_typing("‸", text)
}

test "deleting a line break joins two paragraphs" {
  expect deleted("One.‸\n‸Two.") == "One.‸Two."
  expect deleted("> One.‸\n‸> Two.") == "> One.‸ Two."
  expect deleted("> One‸ more.\n>\n> And‸ two.") == "> One‸ two."
}

test "it doesn't join two speakers, or a paragraph and a pasted log" {
  expect deleted("> Why?‸\n‸Because.") == "> Why?‸\nBecause."
  expect deleted("Mine‸ own.\n> Not ‸yours.") == "Mine‸\n> yours."
  expect deleted("Look:‸\n‸$ make") == "Look:‸\n$ make"
}

test "nor a log that the writer has quoted by typing, and marked as one" {
  var draft = draft_of("Look:\n‸$ make")
  draft.insert("> ")
  overrule(edit draft, Span { first: 1, end: 2 }, :treat_as(:log), 72)
  draft.anchor = Spot { block: 0, offset: 5 }
  draft.caret = Spot { block: 1, offset: 0 }
  draft.delete_selection()
  expect shown(draft) == "Look:‸\n> $ make"
}

test "what's left of a log's line, and of the paragraph below it, keep their own lines" {
  rest = "third time this week that the linker has been killed."
  var draft = draft_of("$ make\n{kernel_line.replace("Killed", "‸Killed")}\nThat is the ‸{rest}")
  draft.delete_selection()
  expect shown(draft) == "$ make\n03:12:44 arm-03 kernel: Out of memory: ‸\n{rest}"
  expect draft.blocks.map(block => block.kind) == [:log, :log, :prose]
}

test "a paragraph can join a log's line that has been edited, or a signature above it" {
  var draft = draft_of("$ make‸\nThat is the third time this week.")
  draft.insert(" # ")
  draft.caret = Spot { block: 1, offset: 0 }
  draft.delete_selection()
  expect shown(draft) == "$ make # ‸That is the third time this week."
  expect deleted("--\nPriya‸\n\n‸, on call") == "--\nPriya‸, on call"
}

test "what's left of a quotation stays quoted" {
  expect deleted("‸> > One. ‸Two.") == "> > ‸Two."
  expect deleted("‸Hello.\n> One. ‸Two.") == "> ‸Two."
  expect deleted("‸\n‸> One.") == "‸> One."
}

test "quote marks can be deleted on purpose, and so can everything" {
  expect deleted("‸> ‸> One.") == "‸> One."
  expect deleted("‸> One.\n$ make‸") == "‸"
  expect deleted("> One.‸\n>‸") == "> One.‸"
}
