import ./drawn { Lines, text_of }
import ./helpers { draft_of, shown }
import ./reader { read_text }

const full = "The linker ran out of memory on all of the arm64 builders last"

const one = Span { first: 0, end: 1 }

test "a paragraph that's marked as a log goes back to the very lines that were pasted" {
  var draft = Draft(read_text("{full} \nnight,\nand   died.\n\nBye"))
  draft.move_to(0, full.size + 3)
  expect shown(draft).starts_with("{full} ni‸ght, and")
  overrule(edit draft, one, :treat_as(:log), 30)
  expect shown(draft, width: 30) == "{full} \nni‸ght,\nand   died.\n\nBye"
}

test "one that has been edited is kept as it's shown" {
  var draft = draft_of("one two‸")
  draft.insert(" three")
  overrule(edit draft, one, :treat_as(:tabular), 8)
  expect shown(draft) == "one two\nthree‸"
}

test "a log that's marked as prose is joined and wrapped, until it's guessed again" {
  var draft = draft_of("ERROR is all\nthat it says\n\nB‸ye")
  overrule(edit draft, Span { first: 0, end: 2 }, :treat_as(:prose), 72)
  expect shown(draft, width: 18) == "ERROR is all that\nit says\n\nB‸ye"
  overrule(edit draft, one, :guess_again, 72)
  expect shown(draft, width: 5) == "ERROR is all\nthat it says\n\nB‸ye"
}

test "a line that only its neighbors show to be a log is one when it's guessed again" {
  text = each("$ make\nall is well\n$ make", "```\nAll is well.\n```")
  var draft = Draft(read_text(text))
  for ruling in [Ruling.treat_as(:prose), :guess_again] {
    overrule(edit draft, Span { first: 1, end: 2 }, ruling, 72)
  }

  expect draft.blocks[1].kind == :log
}

test "in an unedited message, guessing again gives back the first guess" (
  lines: Lines,
  kind: Kind,
) {
  blocks = read_text(text_of(lines))
  for first, block in blocks {
    if block.is_blank() { continue }
    var draft = Draft(blocks)
    overrule(edit draft, Span { first, end: first + 1 }, :treat_as(kind), 72)
    end = first + 1 + draft.blocks.size - blocks.size
    overrule(edit draft, Span { first, end }, :guess_again, 72)
    expect draft.blocks == blocks
  }
}

test "any first word can be an item's marker, and a marker needn't be one" {
  var draft = draft_of("Q: one two‸")
  overrule(edit draft, one, :treat_as(:item), 72)
  expect shown(draft, width: 7) == "Q: one\n   two‸"
  draft = draft_of("42. one two‸")
  overrule(edit draft, one, :treat_as(:prose), 72)
  draft.insert("!")
  expect shown(draft, width: 8) == "42. one\ntwo!‸"
}

test "mending can be undone, and done by hand" {
  var draft = Draft(read_text("> {full}\nnight"))
  overrule(edit draft, one, :unjoin, 72)
  expect shown(draft) == "> {full}\nnight‸"
  expect can_join_above(draft.blocks, 1) and not can_join_above(draft.blocks, 0)
  overrule(edit draft, Span { first: 1, end: 2 }, :join_above, 72)
  expect shown(draft) == "> {full} night‸" and draft.block().is_mended()
}

test "the cursor doesn't move if no line does" {
  marked = each("$ a\n‸  $ b", "$ a  ‸  b\n$ c", "$ a ‸\n$ b")
  var draft = draft_of(marked)
  overrule(edit draft, Span { first: 0, end: 2 }, :treat_as(:tabular), 72)
  expect shown(draft) == marked
}

test "a cursor in a margin stays with the word after it" {
  var draft = draft_of("> ERROR is all\n‸> that it says")
  overrule(edit draft, Span { first: 0, end: 2 }, :treat_as(:prose), 72)
  expect shown(draft) == "> ERROR is all ‸that it says"
}

test "a quoted log is still a quotation after a ruling that it shared with a typed line" {
  var draft = draft_of("$ make‸\n> $ ls")
  draft.insert(" all")
  overrule(edit draft, Span { first: 0, end: 2 }, :treat_as(:tabular), 72)
  expect draft.blocks.map(block => block.is_typed) == [true, false]
  draft.caret = Spot { block: 1, offset: 0 }
  draft.delete_selection()
  expect shown(draft) == "$ make all‸\n> $ ls"
}

test "a ruling on several paragraphs keeps them all" {
  var draft = draft_of("One.\n\nTwo.‸")
  overrule(edit draft, Span { first: 0, end: 3 }, :treat_as(:item), 72)
  expect shown(draft) == "One.\n\nTwo.‸" and draft.blocks.all(block => block.kind == :item)
}

expect not can_join_above(read_text(each("a\n> b", "$ a\nb", "\nb")), 1)
