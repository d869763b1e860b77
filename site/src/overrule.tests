import ./deletion { delete_selection }
import ./drawn { Line, Lines, text_of }
import ./helpers { draft_of, full, kernel_line, passage_to_rule, ruler_width, shown, type_into }
import ./layout { Spot, lay_out }
import ./reader { read_text }
import ./sent { sent_text }
import ./span { spans }

const one = Span { first: 0, end: 1 }

test "a paragraph that's marked as a log goes back to the very lines that were pasted" {
  var draft = Draft(read_text("{full} \nnight,\nand   died.\n\nBye"))
  draft.move_to(0, full.size + 3)
  expect shown(draft).starts_with("{full} ni‸ght, and")
  overrule(edit draft, one, :treat_as(:log), 30)
  expect shown(draft, width: 30) == "{full} \nni‸ght,\nand   died.\n\nBye"
}

test "one that has been edited is kept as it's shown" {
  var draft = draft_of("one two‸")
  draft.insert(" three")
  overrule(edit draft, one, :treat_as(:tabular), 8)
  expect shown(draft) == "one two\nthree‸"
}

test "a log that's marked as prose is joined and wrapped, until it's guessed again" {
  var draft = draft_of("ERROR is all\nthat it says\n\nB‸ye")
  overrule(edit draft, Span { first: 0, end: 2 }, :treat_as(:prose), 72)
  expect shown(draft, width: 18) == "ERROR is all that\nit says\n\nB‸ye"
  overrule(edit draft, one, :guess_again, 72)
  expect shown(draft, width: 5) == "ERROR is all\nthat it says\n\nB‸ye"
}

test "a line that only its neighbors show to be a log is one when it's guessed again" {
  text = each("$ make\nall is well\n$ make", "```\nAll is well.\n```")
  var draft = Draft(read_text(text))
  for ruling in [Ruling.treat_as(:prose), :guess_again] {
    overrule(edit draft, Span { first: 1, end: 2 }, ruling, 72)
  }

  expect draft.blocks[1].kind == :log
}

test "in an unedited message, guessing again gives back the first guess" (
  lines: Lines,
  kind: Kind,
) {
  blocks = read_text(text_of(lines))
  for first, block in blocks {
    if block.is_wordless() { continue }
    var draft = Draft(blocks)
    overrule(edit draft, Span { first, end: first + 1 }, :treat_as(kind), 72)
    end = first + 1 + draft.blocks.size - blocks.size
    overrule(edit draft, Span { first, end }, :guess_again, 72)
    expect draft.blocks == blocks
  }
}

test "any first word can be an item's marker, and a marker needn't be one" {
  var draft = draft_of("Q: one two‸")
  overrule(edit draft, one, :treat_as(:item), 72)
  expect shown(draft, width: 7) == "Q: one\n   two‸"
  draft = draft_of("42. one two‸")
  overrule(edit draft, one, :treat_as(:prose), 72)
  draft.insert("!")
  expect shown(draft, width: 8) == "42. one\ntwo!‸"
}

test "mending can be undone, and done by hand" {
  var draft = Draft(read_text("> {full}\nnight"))
  overrule(edit draft, one, :unjoin, 72)
  expect shown(draft) == "> {full}\nnight‸"
  expect can_join_above(draft.blocks, 1) and not can_join_above(draft.blocks, 0)
  overrule(edit draft, Span { first: 1, end: 2 }, :join_above, 72)
  expect shown(draft) == "> {full} night‸" and draft.block().is_mended()
}

test "the cursor doesn't move if no line does" {
  marked = each("$ a\n‸  $ b", "$ a  ‸  b\n$ c", "$ a ‸\n$ b")
  var draft = draft_of(marked)
  overrule(edit draft, Span { first: 0, end: 2 }, :treat_as(:tabular), 72)
  expect shown(draft) == marked
}

test "a cursor in a margin stays with the word after it" {
  var draft = draft_of("> ERROR is all\n‸> that it says")
  overrule(edit draft, Span { first: 0, end: 2 }, :treat_as(:prose), 72)
  expect shown(draft) == "> ERROR is all ‸that it says"
}

test "a quoted log is still a quotation after a ruling that it shared with a typed line" {
  var draft = draft_of("$ make‸\n> $ ls")
  draft.insert(" all")
  overrule(edit draft, Span { first: 0, end: 2 }, :treat_as(:tabular), 72)
  expect draft.blocks.map(block => block.is_by_writer) == [true, false]
  draft.caret = Spot { block: 1, offset: 0 }
  delete_selection(edit draft)
  expect shown(draft) == "$ make all‸\n> $ ls"
}

test "a ruling on several paragraphs keeps them all" {
  var draft = draft_of("One.\n\nTwo.‸")
  overrule(edit draft, Span { first: 0, end: 3 }, :treat_as(:item), 72)
  expect shown(draft) == "One.\n\nTwo.‸" and draft.blocks.all(block => block.kind == :item)
}

expect not can_join_above(read_text(each("a\n> b", "$ a\nb", "\nb")), 1)

fn typed(keys: Str) -> Draft {
  var draft = Draft([])
  type_into(edit draft, keys)
  draft
}

fn choose(edit draft: Draft, index: Size, ruling: Ruling, width: Int) {
  span = passage_to_rule(draft.blocks, index, ruling) else return
  overrule(edit draft, span, ruling, width)
}

// The lines, their kinds, and what would be sent.
fn outcome(draft: Draft) -> (List<(Text, Kind)>, Text) {
  (
    draft.blocks.map(block => (block.text, block.kind)),
    sent_text(draft.blocks, lay_out(draft.blocks, 72)),
  )
}

data Choice { block: u8, ruling: Ruling, width: u8 }

type Choices = List<Choice> where it.size <= 5
type Paragraphs = List<Line> where it.size <= 3

test "whatever was chosen, at whatever widths, guessing again gives back what was typed" (
  paragraphs: Paragraphs,
  choices: Choices,
  width: u8,
) {
  set_time_limit(120s)
  original = typed(text_of(paragraphs))
  var draft = copy original
  for choice in choices {
    choose(edit draft, choice.block % draft.blocks.size, choice.ruling, ruler_width(choice.width))
  }

  for span in reverse spans(draft.blocks) {
    choose(edit draft, span.first, :guess_again, ruler_width(width))
  }

  expect outcome(draft) == outcome(original)
}

test "a long paragraph gets the kind that typing it gave, and not that of a paste" {
  original = typed(
    each(
      "{full} night, and so did the linker ... ok",
      "{full} night.  error: is all that it said.  {full} week ",
      "cc -O2 -flto -o a/b a/b.c a/c.c a/d.c a/e.c a/f.c a/g.c a/h.c a/i.c a/j.c {full} {full} \{",
      "    retry = 3",
      "> - {full} night",
      "{kernel_line} ",
    )
  )
  var draft = copy original
  width = each(30, 38, 72, 96)
  for ruling in [Ruling.treat_as(each(Kind.all)), :treat_as(each(Kind.all)), :guess_again] {
    choose(edit draft, 0, ruling, width)
  }

  expect outcome(draft) == outcome(original)
}

test "an edited paragraph is guessed again as if it had been typed" {
  var draft = Draft(read_text("> {full}\n> night, and that was that"))
  type_into(edit draft, " ")
  for ruling in [Ruling.treat_as(each(Kind.all)), :guess_again] {
    choose(edit draft, 0, ruling, 30)
  }

  expect outcome(draft) == outcome(typed("> {full} night, and that was that "))
}

test "in a pasted log, guessing again leaves each line as pasted, as edited or as typed" {
  var draft = draft_of("$ make \nall is‸\nKilled ")
  type_into(edit draft, " well ")
  draft.move_to(2, 7)
  type_into(edit draft, "\n$ ls ")
  original = copy draft
  for ruling in [Ruling.treat_as(each(Kind.all)), :guess_again] {
    overrule(edit draft, Span { first: 0, end: draft.blocks.size }, ruling, 72)
  }

  expect outcome(draft) == outcome(original)
  expect outcome(draft).1 == "$ make \nall is well\nKilled \n$ ls"
}

test "a paragraph that was typed below a log leaves it again" {
  var draft = draft_of("$ make\nKilled‸")
  type_into(edit draft, "\nso {full} night")
  original = copy draft
  for ruling in [Ruling.treat_as(:log), :guess_again] { choose(edit draft, 2, ruling, 30) }

  expect outcome(draft) == outcome(original)
}

test "among the rows that were marked as a log, only Enter makes a real break" {
  var draft = typed("one two three four five six")
  choose(edit draft, 0, :treat_as(:log), 10)
  draft.move_to(1, 5)
  (keys, left) = each(("s,\nand", "s,\nand‸ "), ("\n", "\n ‸"))
  type_into(edit draft, keys)
  choose(edit draft, 0, :guess_again, 10)
  expect shown(draft) == "one two three{left}four five six"
}

test "typed paragraphs that were joined are still marked as a log in rows" {
  var draft = typed("one two three\nfour")
  choose(edit draft, 1, :join_above, 8)
  if each(false, true) { choose(edit draft, 0, :unjoin, 8) }
  choose(edit draft, 0, :treat_as(:log), 8)
  expect shown(draft) == "one two\nthree\nfour‸"
}
