// The two places where Backspace takes more than the browser did, both of them in a margin.
import ./block { Block }
import ./deletion { can_join, delete_selection, keeps_output_apart }
import ./draft { Draft, spares_the_rest }
import ./layout { Spot }
import ./line { depth, is_wordless, quote }
import ./wording { lettering, rejoin_keeps_letters }

// What's selected is the part of the draft that the browser deleted, which was `size` bytes of the
// wrapped text. If the writer `had_selection`, any quote mark in that is deleted on purpose.
pub fn backspace(edit draft: Draft, size: Int, had_selection: Bool) {
  if size == 1 and not had_selection and can_rejoin(draft) { return rejoin(edit draft) }

  // A later row's margin isn't part of the paragraph, so Backspace there deletes the space that the
  // row was broken at.
  if size > 0 and draft.anchor == draft.caret { draft.anchor.offset -= 1 }
  delete_selection(edit draft)
}

// Whether the cursor is directly after a line's last quote mark, or the one space after that, with
// words after it and a line of the same depth above.
fn can_rejoin(draft: Draft) -> Bool {
  (Spot { block: index, offset }, line) = (draft.caret, draft.block().text)
  index > 0
    and not is_wordless(line)
    and depth(line) > 0
    and draft.blocks[index - 1].depth() == depth(line)
    and offset <= quote(line).size
    and depth(line[..offset]) == depth(line)
}

// There it takes the marks with the line break, as if neither line had any, and puts no space in
// their place.
fn rejoin(edit draft: Draft) {
  require can_rejoin(draft)

  // Every letter of the message stays, in order and at its depth.
  claim message_lettering(draft.blocks) == message_lettering(old draft.blocks)

  // It keeps the rules of any deletion, for one that begins at the end of the line above.
  claim spares_the_rest(draft, with_break_selected(old draft))
  claim keeps_output_apart(draft, with_break_selected(old draft))

  (above, offset) = (draft.caret.block - 1, draft.caret.offset)
  (first, last) = (draft.blocks[above], draft.block())
  left: List<Block> = if first.is_wordless() {
    [last]
  } else if can_join(first, last) {
    [draft.rewritten(above, first.text + last.text[offset..])]
  } else {
    [first, last]
  }

  prove draft.blocks == draft.blocks[..above] + [first, last] + draft.blocks[above + 2..]
  proof rejoin_keeps_letters(first.text, last.text, offset)
  prove message_lettering(left) == message_lettering([first, last])
  proof same_letters_between(draft.blocks[..above], left, [first, last], draft.blocks[above + 2..])

  draft.move_to(above, if first.is_wordless() { offset } else { first.text.size })
  draft.splice(above, above + 2, left)
}

spec fn with_break_selected(draft: Draft) -> Draft {
  above = draft.blocks.get(draft.caret.block - 1) else return draft
  Draft { ..draft, anchor: Spot { block: draft.caret.block - 1, offset: above.text.size } }
}

spec fn message_lettering(blocks: [Block]) -> List<(Int, u8)> {
  blocks.flat_map(block => lettering(block.text))
}

proof fn same_letters_between(above: [Block], these: [Block], others: [Block], below: [Block]) {
  require message_lettering(these) == message_lettering(others)
  claim message_lettering(above + these + below) == message_lettering(above + others + below)
}
