// Lays a message out at some width, as the text that's shown, and maps places in the message to
// positions in that text and back.
import ./block { Block, message_wording }
import ./line { columns }
import ./wording { looks_like_item, wording }
import ./wrap { Row, covers, is_well_filled, wrap }

// A place in a message, which doesn't depend on how it's wrapped. It's before the byte at `offset`.
pub data Spot { block: Size, offset: Size }

Spot is Ordered

pub data Wrapped { line: Text, rows: List<Row> }

pub type Layout { pub readonly blocks: List<Wrapped>, pub readonly text: Text }
  claim every block in @blocks { covers(block.rows, block.line) }
  // The text is the rows and nothing else, with a line break between each two.
  claim @blocks.is_empty() or @text.bytes + ['\n'] == all_bytes(@blocks)

spec fn row_bytes(rows: [Row]) -> [u8] { rows.flat_map(row => row.text.bytes + ['\n']) }

spec fn all_bytes(blocks: [Wrapped]) -> [u8] { blocks.flat_map(block => row_bytes(block.rows)) }

pub spec fn row_texts(blocks: [Wrapped]) -> List<Text> {
  blocks.flat_map(block => block.rows.map(row => row.text))
}

pub fn rows_of(block: Block, width: Int) -> List<Row> {
  claim is_laid_out(result, block, width)

  if block.kind.wraps { return wrap(block.text, block.kind == :item, width) }
  [Row { text: block.text, from: 0, to: block.text.size }]
}

// The rules of rewrapping, for one block.
pub spec fn is_laid_out(rows: [Row], block: Block, width: Int) -> Bool {
  covers(rows, block.text)
    and rows.flat_map(row => wording(row.text)) == wording(block.text)
    and every row in rows { not row.text.has('\n') }
    and (block.kind.wraps or rows.size == 1 and rows[0].text == block.text)
    and (not block.kind.wraps
      or every row in rows { is_well_filled(row, block.text, block.kind == :item, width) })
    and every index, row in rows {
      looks_like_item(row.text) == (index == 0 and looks_like_item(block.text))
    }
}

pub fn lay_out(blocks: [Block], width: Int) -> Layout {
  claim result.blocks.size == blocks.size
  claim every index, block in blocks {
    result.blocks[index].line == block.text and is_laid_out(result.blocks[index].rows, block, width)
  }

  // Read line by line, the text that's shown says just what the message does.
  claim blocks.is_empty() or result.text.bytes.parts('\n') == row_texts(result.blocks)
  claim row_texts(result.blocks).flat_map(line => wording(line)) == message_wording(blocks)

  var wrapped = List<Wrapped>(), text = ""
  for at, block in blocks {
    invariant text == all_bytes(wrapped) and wrapped.size == at
    invariant every index in 0..at {
      wrapped[index].line == blocks[index].text
        and is_laid_out(wrapped[index].rows, blocks[index], width)
    }

    invariant text.bytes.parts('\n') == row_texts(wrapped) + [""]
    invariant row_texts(wrapped).flat_map(line => wording(line)) == message_wording(blocks[..at])

    rows = rows_of(block, width)
    proof rows_are_lines(text, row_texts(wrapped), rows)
    proof flat_map_same(
      rows,
      row => wording(row.text),
      rows.map(row => row.text),
      line => wording(line),
    )
    text.add(text_of(rows))
    wrapped.push(Wrapped { line: block.text, rows })
  }

  proof parts_join(text.bytes[..max(text.size - 1, 0)], '\n', [])
  text.truncate(max(text.size - 1, 0))
  Layout { blocks: wrapped, text }
}

proof fn rows_are_lines(text: [u8], lines: [Text], rows: [Row]) {
  require text.parts('\n') == lines + [""], text.size == 0 or text[text.size - 1] == '\n'
  require every row in rows { not row.text.has('\n') }
  claim (text + row_bytes(rows)).parts('\n') == lines + rows.map(row => row.text) + [""]

  last = rows.last() else return
  rest = rows[..rows.size - 1]
  rows_are_lines(text, lines, rest)
  one_more_line(text + row_bytes(rest), lines + rest.map(row => row.text), last.text)
}

proof fn one_more_line(text: [u8], lines: [Text], line: Text) {
  require text.parts('\n') == lines + [""], text.size == 0 or text[text.size - 1] == '\n'
  require not line.has('\n')
  claim (text + line.bytes + ['\n']).parts('\n') == lines + [line, ""]

  if text.size == 0 { return }
  start = text[..text.size - 1]
  parts_join(start, '\n', [])
}

fn text_of(rows: [Row]) -> Text {
  claim result == row_bytes(rows)
  claim rows.is_empty() or result.ends_with("\n")

  var text = ""
  for row in rows { text.add("{row.text}\n") }

  text
}

// Where a block's row begins in the text.
spec fn row_start(blocks: [Wrapped], block: Int, row: Int) -> Int {
  all_bytes(blocks[..block]).size + row_bytes(blocks[block].rows[..row]).size
}

// Where a spot is in the text.
pub fn Layout.position(self, spot: Spot) -> Int {
  require spot.block < @blocks.size and spot.offset <= @blocks[spot.block].line.size

  // At any width, the cursor is before the same byte. Only a space can have become a line break.
  spec line = @blocks[spot.block].line
  claim 0 <= result <= @text.size

  // It's that very byte, and not just another that's equal to it.
  spec rows = @blocks[spot.block].rows
  claim any index, row in rows {
    row.from <= spot.offset <= row.to
      and result == row_start(@blocks, spot.block, index) + row.hang_size() + spot.offset - row.from
  }

  claim if spot.offset < line.size {
    @text[result] == line[spot.offset] or line[spot.offset] == ' ' and @text[result] == '\n'
  } else {
    result == @text.size or @text[result] == '\n'
  }

  var start = 0
  for index in 0..spot.block {
    invariant start == all_bytes(@blocks[..index]).size

    start += size_of(@blocks[index].rows)
  }

  block = @blocks[spot.block]
  prove @blocks == @blocks[..spot.block] + [block] + @blocks[spot.block + 1..]
  prove all_bytes(@blocks)
    == all_bytes(@blocks[..spot.block])
      + row_bytes(block.rows)
      + all_bytes(@blocks[spot.block + 1..])
  start + position_in(block, spot.offset)
}

fn position_in(block: Wrapped, offset: Size) -> Int {
  proved require covers(block.rows, block.line) and offset <= block.line.size
  spec shown = row_bytes(block.rows)
  claim 0 <= result < shown.size
  claim any index, row in block.rows {
    row.from <= offset <= row.to
      and result == row_bytes(block.rows[..index]).size + row.hang_size() + offset - row.from
  }

  claim if offset < block.line.size {
    shown[result] == block.line[offset] or block.line[offset] == ' ' and shown[result] == '\n'
  } else {
    shown[result] == '\n'
  }

  rows = block.rows
  index = row_holding(rows, offset)
  row = rows[index]
  prove rows == rows[..index] + [row] + rows[index + 1..]
  size_of(rows[..index]) + row.hang_size() + offset - row.from
}

fn size_of(rows: [Row]) -> Int {
  claim result == row_bytes(rows).size

  var size = 0
  for row in rows { size += row.text.size + 1 }

  size
}

fn row_holding(rows: [Row], offset: Size) -> Size {
  rows.find_where(row => offset <= row.to) else panic("the rows cover their line")
}

// The spot at a position in the text. One in a later row's margin counts as the start of its words.
pub fn Layout.spot_at(self, position: Int) -> Spot {
  claim result.block < @blocks.size
  claim position < 0 or any index, row in @blocks[result.block].rows {
    column = position - row_start(@blocks, result.block, index)
    0 <= column <= row.text.size and result.offset == row.from + max(column - row.hang_size(), 0)
  }

  var left = position
  for index, block in @blocks {
    invariant left == position - all_bytes(@blocks[..index]).size and (position < 0 or left >= 0)

    for at, row in block.rows {
      invariant left == position - row_start(@blocks, index, at) and (position < 0 or left >= 0)

      if left <= row.text.size {
        return Spot { block: index, offset: row.from + max(left - row.hang_size(), 0) }
      }

      left -= row.text.size + 1
    }
  }

  panic("the position is in the text")
}

// A cursor that's put in the text and read back is where it was, at any width.
pub proof fn spot_reads_back(layout: Layout, spot: Spot) {
  require spot.block < layout.blocks.size and spot.offset <= layout.blocks[spot.block].line.size
  claim if layout.spot_at(layout.position(spot)) returns found { found == spot }

  if layout.spot_at(layout.position(spot)) returns found {
    blocks = layout.blocks
    prove every row, _ in blocks[spot.block].rows {
      every other, _ in blocks[found.block].rows {
        ends_before(blocks, spot.block, row, found.block, other)
          and ends_before(blocks, found.block, other, spot.block, row)
      }
    } by {
      // Whichever row came first would end before the other began, so they're the same row.
      rows_are_in_order(blocks, spot.block, row, found.block, other)

      // Either might be the first.
      rows_are_in_order(blocks, found.block, other, spot.block, row)
    }
  }
}

spec fn ends_before(
  blocks: [Wrapped],
  block: Int,
  row: Int,
  later_block: Int,
  later_row: Int,
) -> Bool {
  if block < later_block or block == later_block and row < later_row {
    row_start(blocks, block, row) + blocks[block].rows[row].text.size
      < row_start(blocks, later_block, later_row)
  }
}

proof fn rows_are_in_order(
  blocks: [Wrapped],
  block: Int,
  row: Int,
  later_block: Int,
  later_row: Int,
) {
  require 0 <= block < blocks.size, 0 <= row < blocks[block].rows.size
  require 0 <= later_block < blocks.size, 0 <= later_row < blocks[later_block].rows.size
  claim ends_before(blocks, block, row, later_block, later_row)
}

// Where a spot is on the screen. Both count from 0.
pub data Place { row: Int, column: Int }

pub fn Layout.place(self, spot: Spot) -> Place {
  rows = @blocks[spot.block].rows
  index = row_holding(rows, spot.offset)
  row = rows[index]
  Place {
    row: @blocks[..spot.block].sum(block => block.rows.size) + index,
    column: columns(row.text[..row.hang_size() + spot.offset - row.from]),
  }
}
