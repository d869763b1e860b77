// What Enter does at the cursor.
import ./block { Block }
import ./draft { Draft, spares_the_rest }
import ./line { begins_item, lead_size, margin, margin_size, quote }
import ./series { follows_letter, marker_of, next_marker }

pub fn break_line(edit draft: Draft) {
  proved require draft.anchor == draft.caret
  claim spares_the_rest(draft, old draft)

  (index, offset, block) = (draft.caret.block, draft.caret.offset, copy draft.block())
  line = block.text
  is_item = block.kind == :item and begins_item(line)
  if block.is_wordless() and block.depth() > 0 or is_item and lead_size(line) == line.size {
    // Enter on an empty item ends the list, and on an empty quoted line it ends the quotation.
    ending = if is_item { quote(line) } else { "" }
    draft.blocks[index] = draft.rewritten(index, ending)
    draft.move_to(index, ending.size)
  } else if offset <= margin_size(line) and not block.is_wordless() {
    draft.splice(index, index, [draft.rewritten(index, quote(line).trim_end())])
    draft.move_to(index + 1, offset)
  } else {
    split_block(edit draft, new_lead(draft.blocks, index, offset))
  }
}

// What the line after a break begins with.
fn new_lead(blocks: [Block], index: Size, offset: Size) -> Text {
  claim not result.has('\n')

  block = blocks[index]
  line = block.text
  if block.is_wordless() or not block.kind.wraps { return quote(line) }
  if block.kind != :item or not begins_item(line) or offset < lead_size(line) {
    return margin(line)
  }

  "{margin(line)}{next_marker(marker_of(line), follows_letter(blocks, index))} "
}

// Cuts a block in two at the cursor. Spaces stay with a paragraph's first half, so that deleting
// the break puts it back as it was.
fn split_block(edit draft: Draft, lead: Str) {
  proved require draft.anchor == draft.caret and not lead.has('\n')
  claim spares_the_rest(draft, old draft)

  (index, line) = (draft.caret.block, copy draft.block().text)
  rest = line[draft.caret.offset..]
  tail = if draft.block().kind.wraps { rest.trim_start() } else { rest }
  var halves = [half_of(draft, line[..line.size - tail.size]), half_of(draft, lead + tail)]
  halves[1].is_later_row = false
  draft.splice(index, index + 1, halves)
  draft.move_to(index + 1, lead.size)
}

// The halves of a pasted log's line keep its kind, so that it's still a log if they're joined
// again.
fn half_of(draft: Draft, text: Str) -> Block {
  proved require not text.has('\n')

  (block, half) = (draft.block(), draft.rewritten(draft.caret.block, text))
  if not block.is_intact_output() or half.is_wordless() { return half }
  half.with_kind(block.kind, is_guessed_alone: block.past.is_guessed_alone())
}
