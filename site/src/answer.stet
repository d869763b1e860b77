// Opens a gap in a quotation, for an answer to go in.
import ./block { Block, fixed_lines, message_wording, solid, wording_joins }
import ./draft { Draft, spares_the_rest }
import ./layout { Spot }
import ./line { lead_size, margin_size }
import ./wording { break_keeps_wording, looks_like_item, wording }
import ./wrap { can_break, hang }

// Leaves the cursor on an empty line of the writer's own, with a blank line on each side.
pub fn open_answer(edit draft: Draft) {
  claim says_the_same(draft.blocks, old draft.blocks)
  claim draft.caret.block < draft.blocks.size and draft.blocks[draft.caret.block].text == ""
  claim if old draft.anchor == old draft.caret { spares_the_rest(draft, old draft) }

  index = draft.caret.block
  (before, block, after) = (draft.blocks[..index], draft.blocks[index], draft.blocks[index + 1..])
  (first_half, second_half) = halves(block, draft.caret.offset)
  prove draft.blocks == before + [block] + after
  proof wording_joins(before, [block], after)
  proof wording_joins(before, first_half, [])
  proof wording_joins(second_half, after, [])

  above = ending_in_blank(before + first_half)
  below = starting_with_blank(second_half + after)
  proof wording_joins(above, [Block("")], below)

  caret = Spot { block: above.size, offset: 0 }
  prove solid(above).starts_with(solid(before)) and solid(below).ends_with(solid(after))
  prove (above + [Block("")] + below)[..caret.block] == above
  prove (above + [Block("")] + below)[caret.block + 1..] == below
  draft = Draft { blocks: above + [Block("")] + below, anchor: caret, caret }
}

// A quoted blank line beside the gap would only be clutter, so these put a plain one in its place.
fn ending_in_blank(blocks: [Block]) -> List<Block> {
  claim says_the_same(result, blocks) and solid(result) == solid(blocks)

  last = blocks.last() else return []
  prove blocks == blocks[..blocks.size - 1] + [last]
  if is_spare(last) { blocks[..blocks.size - 1] + [Block("")] } else { blocks + [Block("")] }
}

fn starting_with_blank(blocks: [Block]) -> List<Block> {
  claim says_the_same(result, blocks) and solid(result) == solid(blocks)

  first = blocks.first() else return []
  prove blocks == [first] + blocks[1..]
  if is_spare(first) { [Block("")] + blocks[1..] } else { [Block("")] + blocks }
}

// They have the same words in the same order at the same depths, and the same logs and tables.
spec fn says_the_same(blocks: [Block], others: [Block]) -> Bool {
  message_wording(blocks) == message_wording(others) and fixed_lines(blocks) == fixed_lines(others)
}

fn is_spare(block: Block) -> Bool { block.is_wordless() and block.kind.wraps }

// What goes above the answer, and what goes below it. A log's line is never cut, and nor is a word.
fn halves(block: Block, offset: Size) -> (List<Block>, List<Block>) {
  spec above = result.0
  spec below = result.1
  claim message_wording(above) + message_wording(below) == wording(block.text)
  claim fixed_lines(above) + fixed_lines(below) == fixed_lines([block])

  // The second half of a paragraph never begins like a list item.
  claim if not above.is_empty() {
    every rest in below { not looks_like_item(rest.text) }
  }

  (line, is_item) = (block.text, block.kind == :item)
  if is_spare(block) { return ([], []) }
  if offset <= if is_item { lead_size(line) } else { margin_size(line) } { return ([], [block]) }
  if not block.kind.wraps { return ([block], []) }

  for at in offset..line.size {
    if not can_break(line, at) { continue }
    margin = hang(line, is_item)
    first = block.with_text(line[..at - 1])
    second = Block(margin + line[at..])
    proof break_keeps_wording(line, at - 1, margin, second.text)
    return ([first], [second])
  }

  ([block], [])
}
