// A message with its cursor, and the plainest edits to it.
import ./block { Block, Kind, flowing_kind, solid }
import ./clues { clue_in }
import ./fixed { has_columns }
import ./layout { Spot }
import ./line { body, columns, depth, is_bare, margin_size, quote }
import ./wording { lettering, margin_end, rejoin_keeps_letters }

// Once a paragraph is wider than this, no edit makes it spring out into one line.
const widest_to_unwrap = 72

// Each key has the whole line looked at again, so a huge one would take hours to go through by key.
const longest_replay = 1000

// What's selected lies between `anchor` and `caret`. There's always at least one block.
pub data Draft { blocks: List<Block>, anchor: Spot, caret: Spot }

// The cursor starts at the end.
pub fn Draft.new(take blocks: List<Block>) -> Draft {
  if blocks.is_empty() { blocks.push(Block("")) }
  end = Spot { block: blocks.size - 1, offset: blocks[blocks.size - 1].text.size }
  Draft { blocks, anchor: end, caret: end }
}

pub fn Draft.block(self) -> read Block { @blocks[@caret.block] }

pub fn Draft.selection(self) -> (Spot, Spot) {
  if @anchor < @caret { (@anchor, @caret) } else { (@caret, @anchor) }
}

pub fn Draft.move_to(edit self, block: Size, offset: Size) {
  @caret = Spot { block, offset }
  @anchor = @caret
}

pub fn Draft.splice(edit self, first: Size, end: Size, blocks: [Block]) {
  spec above = (old @blocks)[..first]
  spec below = (old @blocks)[end..]
  claim @blocks == above + blocks + below
  claim every index in first..first + blocks.size { surround(@blocks, index, above, below) }

  @blocks = @blocks[..first] + blocks + @blocks[end..]
  prove every index in first..first + blocks.size { surround(@blocks, index, above, below) } by {
    prove @blocks[index + 1..] == blocks[index - first + 1..] + below
  }
}

// Every paragraph, and every line of a log or a table, that was above or below the selection is
// still on that side of the cursor, in order and just as it was.
pub spec fn spares_the_rest(after: Draft, before: Draft) -> Bool {
  first = min(before.anchor.block, before.caret.block)
  last = max(before.anchor.block, before.caret.block)
  after.anchor == after.caret
    and (last >= before.blocks.size
      or surround(
        after.blocks,
        after.caret.block,
        before.blocks[..first],
        before.blocks[last + 1..],
      ))
}

spec fn surround(blocks: [Block], index: Int, above: [Block], below: [Block]) -> Bool {
  0 <= index < blocks.size
    and solid(blocks[..index]).starts_with(solid(above))
    and solid(blocks[index + 1..]).ends_with(solid(below))
}

// Adds text that has no line breaks at the cursor.
pub fn Draft.insert(edit self, text: Str) {
  proved require not text.has('\n')
  claim if old @anchor == old @caret { spares_the_rest(self, old self) }

  Spot { block: index, offset } = @caret
  line = @blocks[index].text
  @blocks[index] = @rewritten(index, line[..offset] + text + line[offset..])
  @move_to(index, offset + text.size)
}

// Deletes what's selected. The words that are left keep their quote depth, unless all that was
// selected is part of a margin. If `is_rejoining`, no space takes the place of quote marks.
pub fn Draft.delete_selection(edit self, is_rejoining: Bool = false) {
  claim spares_the_rest(self, old self)
  claim keeps_output_apart(self, old self)

  (from, to) = @selection()
  if from == to { return }
  (first, last) = (copy @blocks[from.block], copy @blocks[to.block])
  (head, tail) = (first.text[..from.offset], last.text[to.offset..])
  is_one_block = from.block == to.block
  marks = quote(last.text)
  rest = marks + last.text[max(to.offset, marks.size)..]
  takes_marks = from.offset < marks.size < to.offset and not is_bare(tail)

  var left: List<Block> = [], offset = from.offset
  if is_one_block and not takes_marks or tail.is_empty() {
    left = [@rewritten(from.block, head + tail)]
  } else if is_bare(head) {
    left = [@rewritten(to.block, rest)]
    offset = if to.offset < marks.size { to.offset } else { marks.size }
  } else if not is_bare(rest) and not can_join(first, last) {
    left = [@rewritten(from.block, head), @rewritten(to.block, rest)]
  } else if last.depth() > first.depth() and not first.is_quotation() and last.is_by_writer {
    // The writer's extra marks may be words that Enter put at the start of a line, as in ">= 8".
    own = last.text.trim_prefix(quote(first.text))
    left = [@rewritten(from.block, head + own.last_bytes(tail.size))]
  } else if is_rejoining {
    left = [@rewritten(from.block, head + tail)]
  } else {
    left = [@rewritten(from.block, joined(head, last.text, to.offset))]
  }

  @splice(from.block, to.block + 1, left)
  @move_to(from.block, offset)
}

// Whether the cursor is directly after a line's last quote mark, or the one space after that, with
// words after it and a line of the same depth above.
pub fn Draft.can_rejoin(self) -> Bool {
  (index, line) = (@caret.block, @block().text)
  index > 0
    and not is_bare(line)
    and depth(line) > 0
    and @blocks[index - 1].depth() == depth(line)
    and @caret.offset <= quote(line).size
    and depth(line[..@caret.offset]) == depth(line)
}

// What Backspace does there. It takes the marks with the line break, as if neither line had any.
pub fn Draft.rejoin(edit self) {
  require @can_rejoin()

  // Every letter of the message stays, in order and at its depth.
  claim message_lettering(@blocks) == message_lettering(old @blocks)

  above = @caret.block - 1
  spec (were, offset) = (@blocks, @caret.offset)
  spec (first, last) = (were[above], were[above + 1])
  @anchor = Spot { block: above, offset: @blocks[above].text.size }
  @delete_selection(is_rejoining: true)

  spec left = @blocks[above..above + 2 + @blocks.size - were.size]
  prove were == were[..above] + [first, last] + were[above + 2..]
  prove @blocks == were[..above] + left + were[above + 2..]
  proof rejoin_keeps_letters(first.text, last.text, offset)
  prove message_lettering(left) == message_lettering([first, last])
  proof same_letters_between(were[..above], left, [first, last], were[above + 2..])
}

proof fn same_letters_between(above: [Block], these: [Block], others: [Block], below: [Block]) {
  require message_lettering(these) == message_lettering(others)
  claim message_lettering(above + these + below) == message_lettering(above + others + below)
}

spec fn message_lettering(blocks: [Block]) -> List<(Int, u8)> {
  blocks.flat_map(block => lettering(block.text))
}

// If a selection ran between a paragraph and a pasted line of a log or a table, in either order,
// and both have words left, then each has a line to itself.
spec fn keeps_output_apart(after: Draft, before: Draft) -> Bool {
  (from, to) = before.selection()
  first = before.blocks.get(from.block) else return true
  last = before.blocks.get(to.block) else return true
  if from.offset > first.text.size or to.offset > last.text.size { return true }

  (head, tail) = (first.text.bytes[..from.offset], last.text.bytes[to.offset..])
  if are_unlike(first, last) and has_words(head) and has_words(tail) {
    from.block + 1 < after.blocks.size
      and after.blocks.size == before.blocks.size - (to.block - from.block - 1)
      and after.blocks[from.block].text.bytes == head
      and after.blocks[from.block + 1].text.bytes.ends_with(tail)
  }
}

spec fn are_unlike(first: Block, last: Block) -> Bool {
  is_pasted_output(first) and last.kind.wraps or first.kind.wraps and is_pasted_output(last)
}

spec fn has_words(text: [u8]) -> Bool { margin_end(text) < text.size }

pub spec fn is_pasted_output(block: Block) -> Bool {
  block.kind is :log | :tabular and block.source_lines() == [block.text]
}

// One person's words never run on into another's, and a pasted log never runs into a paragraph.
fn can_join(first: Block, last: Block) -> Bool {
  mixes_speakers = first.depth() != last.depth() and (first.is_quotation() or last.is_quotation())
  spoils_log = first.kind.wraps and not last.kind.wraps and last.is_intact()
    or first.is_intact_output() and last.kind.wraps
  not mixes_speakers and not spoils_log
}

// A quotation's marks mustn't end up among the words, so a space takes their place.
fn joined(head: Str, line: Str, from: Size) -> Text {
  if from > margin_size(line) or quote(line).is_empty() { return head + line[from..] }
  if head.ends_with(" ") or is_bare(line) { head + body(line) } else { "{head} {body(line)}" }
}

// The block at `index` as it would be with other text.
pub fn Draft.rewritten(self, index: Size, text: Str) -> Block {
  proved require not text.has('\n')

  block = @blocks[index]
  if text == block.text { return block }
  is_by_writer = block.is_by_writer or block.depth() == 0
  if is_bare(text) { return Block(text, is_by_writer: is_by_writer) }

  // A line that an edit has given its kind owes that to none of the lines around it.
  kind = @kind_after_edit(index, text)
  is_guessed_alone = block.past.is_guessed_alone() or kind != block.kind
  var edited = block.with_text(text).with_kind(kind, is_guessed_alone: is_guessed_alone)
  edited.is_by_writer = is_by_writer
  edited.is_dense = block.is_dense and kind == :log
  edited
}

// A kind is only guessed again if the edit has changed what the line itself looks like. The first
// guess had the lines around it to go on, and so was the better one.
fn Draft.kind_after_edit(self, index: Size, text: Str) -> Kind {
  block = @blocks[index]
  if block.is_chosen { return block.kind }
  if block.kind.wraps and columns(block.text) > widest_to_unwrap { return flowing_kind(text) }

  is_in_run = [index - 1, index + 1].any(near => @blocks.get(near)?.kind == block.kind)
  if not block.kind.wraps and is_in_run and not block.past.is_guessed_alone() { return block.kind }
  if own_kind(text) == own_kind(block.text) { block.kind } else { own_kind(text) }
}

// The kind that typing a line from its start would give it.
pub fn typed_kind(line: Str) -> Kind {
  for end in 0..min(line.size, longest_replay) {
    start = line.first_bytes(end)
    if columns(start) > widest_to_unwrap and own_kind(start).wraps { return flowing_kind(line) }
  }

  own_kind(line)
}

fn own_kind(line: Str) -> Kind {
  if clue_in(line) is some(clue) { return clue.kind }
  if has_columns(line) { :tabular } else { flowing_kind(line) }
}
