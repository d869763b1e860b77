import ./helpers { draft_of, kernel_line, shown }
import ./layout { Spot }
import ./overrule { overrule }
import ./span { Span }

fn deleted(marked: Str) -> Text {
  var draft = draft_of(marked)
  delete_selection(edit draft)
  shown(draft)
}

test "deleting a line break joins two paragraphs" {
  expect deleted("One.‸\n‸Two.") == "One.‸Two."
  expect deleted("> One.‸\n‸> Two.") == "> One.‸ Two."
  expect deleted("> One‸ more.\n>\n> And‸ two.") == "> One‸ two."
}

test "it doesn't join two speakers, or a paragraph and a pasted log" {
  expect deleted("> Why?‸\n‸Because.") == "> Why?‸\nBecause."
  expect deleted("Mine‸ own.\n> Not ‸yours.") == "Mine‸\n> yours."
  expect deleted("Look:‸\n‸$ make") == "Look:‸\n$ make"
}

test "nor a log that the writer has quoted by typing, and marked as one" {
  var draft = draft_of("Look:\n‸$ make")
  draft.insert("> ")
  overrule(edit draft, Span { first: 1, end: 2 }, :treat_as(:log), 72)
  draft.anchor = Spot { block: 0, offset: 5 }
  draft.caret = Spot { block: 1, offset: 0 }
  delete_selection(edit draft)
  expect shown(draft) == "Look:‸\n> $ make"
}

test "what's left of a log's line, and of the paragraph below it, keep their own lines" {
  rest = "third time this week that the linker has been killed."
  var draft = draft_of("$ make\n{kernel_line.replace("Killed", "‸Killed")}\nThat is the ‸{rest}")
  delete_selection(edit draft)
  expect shown(draft) == "$ make\n03:12:44 arm-03 kernel: Out of memory: ‸\n{rest}"
  expect draft.blocks.map(block => block.kind) == [:log, :log, :prose]
}

test "a paragraph can join a log's line that has been edited, or a signature above it" {
  var draft = draft_of("$ make‸\nThat is the third time this week.")
  draft.insert(" # ")
  draft.caret = Spot { block: 1, offset: 0 }
  delete_selection(edit draft)
  expect shown(draft) == "$ make # ‸That is the third time this week."
  expect deleted("--\nPriya‸\n\n‸, on call") == "--\nPriya‸, on call"
}

test "what's left of a quotation stays quoted" {
  expect deleted("‸> > One. ‸Two.") == "> > ‸Two."
  expect deleted("‸Hello.\n> One. ‸Two.") == "> ‸Two."
  expect deleted("‸\n‸> One.") == "‸> One."
}

test "quote marks can be deleted on purpose, and so can everything" {
  expect deleted("‸> ‸> One.") == "‸> One."
  expect deleted("‸> One.\n$ make‸") == "‸"
  expect deleted("> One.‸\n>‸") == "> One.‸"
}
