// Makes an edit as the browser would, in the wrapped text, and has the checks that the models of
// editing share. Those judge it by a plain reading of the lines.
import ./block { Block }
import ./change { Gesture, apply, change_between }
import ./draft { Draft }
import ./drawn { Said, ink, level_of, said, said_in, words_start }
import ./layout { Spot, lay_out }

pub data Field { width: Int, answers: Bool }

// Replaces the bytes `from..to` of the wrapped text.
pub fn edited(
  draft: Draft,
  field: Field,
  from: Int,
  to: Int,
  text: Str,
  gesture: Gesture,
) -> Draft {
  layout = lay_out(draft.blocks, field.width)
  new_text = layout.text[..from] + text + layout.text[to..]
  change = change_between(layout.text, new_text, selected(draft, field), from + text.size)
  var after = draft
  apply(edit after, layout, change, gesture, field.answers)
  after
}

pub fn selected(draft: Draft, field: Field) -> (Int, Int) {
  layout = lay_out(draft.blocks, field.width)
  (start, end) = draft.selection()
  (layout.position(start), layout.position(end))
}

// The blocks that have taken the place of `first..end`. No other may have changed in any way.
pub fn replacement(before: [Block], first: Int, end: Int, after: [Block]) -> List<Block> {
  below = before.size - end
  expect after.size >= first + below
  expect after[..first] == before[..first]
  expect after[after.size - below..] == before[end..]
  after[first..after.size - below].list()
}

// How many bytes of words lie between the start of the block `first` and a spot.
pub fn ink_up_to(blocks: [Block], first: Int, spot: Spot) -> Int {
  expect spot.block >= first
  ink(said_in(blocks[first..spot.block])) + ink(said(blocks[spot.block].text[..spot.offset]))
}

pub fn expect_cursor_after(draft: Draft, first: Int, passed: [Said]) {
  expect draft.anchor == draft.caret
  expect ink_up_to(draft.blocks, first, draft.caret) == ink(passed)
}

pub fn is_quoted(block: Block) -> Bool { level_of(block.text) > 0 and not block.is_by_writer }

// Editing a line doesn't change whose words they are, or undo a choice that was made in the margin.
pub fn expect_same_standing(was: Block, left: [Block]) {
  for block in left {
    if said(block.text).is_empty() { continue }
    if level_of(block.text) > 0 { expect is_quoted(block) == is_quoted(was) }
    if was.is_chosen { expect block.is_chosen and block.kind == was.kind }
  }
}

// The end of a line, behind that line's margin.
pub fn rest_of(line: Str, offset: Int) -> Text {
  line[..words_start(line)] + line[max(offset, words_start(line))..]
}
