// A message with its cursor, and the plainest edits to it.
import ./block { Block, solid }
import ./edit_guess { kind_after_edit }
import ./layout { Spot }
import ./line { is_wordless }

// What's selected lies between `anchor` and `caret`. There's always at least one block.
pub data Draft { blocks: List<Block>, anchor: Spot, caret: Spot }

// The cursor starts at the end.
pub fn Draft.new(take blocks: List<Block>) -> Draft {
  if blocks.is_empty() { blocks.push(Block("")) }
  end = Spot { block: blocks.size - 1, offset: blocks[blocks.size - 1].text.size }
  Draft { blocks, anchor: end, caret: end }
}

pub fn Draft.block(self) -> read Block { @blocks[@caret.block] }

pub fn Draft.selection(self) -> (Spot, Spot) {
  if @anchor < @caret { (@anchor, @caret) } else { (@caret, @anchor) }
}

pub fn Draft.move_to(edit self, block: Size, offset: Size) {
  @caret = Spot { block, offset }
  @anchor = @caret
}

pub fn Draft.splice(edit self, first: Size, end: Size, blocks: [Block]) {
  spec above = (old @blocks)[..first]
  spec below = (old @blocks)[end..]
  claim @blocks == above + blocks + below
  claim every index in first..first + blocks.size { surround(@blocks, index, above, below) }

  @blocks = @blocks[..first] + blocks + @blocks[end..]
  prove every index in first..first + blocks.size { surround(@blocks, index, above, below) } by {
    prove @blocks[index + 1..] == blocks[index - first + 1..] + below
  }
}

// Every paragraph, and every line of a log or a table, that was above or below the selection is
// still on that side of the cursor, in order and just as it was.
pub spec fn spares_the_rest(after: Draft, before: Draft) -> Bool {
  first = min(before.anchor.block, before.caret.block)
  last = max(before.anchor.block, before.caret.block)
  after.anchor == after.caret
    and (last >= before.blocks.size
      or surround(
        after.blocks,
        after.caret.block,
        before.blocks[..first],
        before.blocks[last + 1..],
      ))
}

spec fn surround(blocks: [Block], index: Int, above: [Block], below: [Block]) -> Bool {
  0 <= index < blocks.size
    and solid(blocks[..index]).starts_with(solid(above))
    and solid(blocks[index + 1..]).ends_with(solid(below))
}

// Adds text that has no line breaks at the cursor.
pub fn Draft.insert(edit self, text: Str) {
  proved require not text.has('\n')
  claim if old @anchor == old @caret { spares_the_rest(self, old self) }

  Spot { block: index, offset } = @caret
  line = @blocks[index].text
  @blocks[index] = @rewritten(index, line[..offset] + text + line[offset..])
  @move_to(index, offset + text.size)
}

// The block at `index` as it would be with other text.
pub fn Draft.rewritten(self, index: Size, text: Str) -> Block {
  proved require not text.has('\n')

  block = @blocks[index]
  if text == block.text { return block }
  is_by_writer = block.is_by_writer or block.depth() == 0
  if is_wordless(text) { return Block(text, is_by_writer: is_by_writer) }

  // A line that an edit has given its kind owes that to none of the lines around it.
  kind = kind_after_edit(@blocks, index, text)
  is_guessed_alone = block.past.is_guessed_alone() or kind != block.kind
  var edited = block.with_text(text).with_kind(kind, is_guessed_alone: is_guessed_alone)
  edited.is_by_writer = is_by_writer
  edited.is_dense = block.is_dense and kind == :log
  edited
}
