// Takes cuts out of a message, and leaves a trim mark for each.
import ./block { Block }
import ./cuts { Cut }
import ./draft { Draft }
import ./layout { Spot }
import ./sentences { looks_blank }
import ./trim_mark { count_in, counted_mark, is_trim_mark, plain_mark }
import ./wrap { hang }

// The cursor ends after the last mark.
pub fn trimmed(blocks: [Block], cuts: [Cut]) -> Draft {
  var done = List<Block>(), next: Size = 0, caret = Spot { block: 0, offset: 0 }
  for cut in cuts {
    done.extend(blocks[next..cut.from.block])
    if cut.is_inline() {
      caret = Spot { block: done.size, offset: cut.from.offset + plain_mark.size }
      done.push(with_mark_inside(blocks[cut.from.block], cut))
    } else {
      done.append(head_of(blocks[cut.from.block], cut.from.offset))
      mark = mark_for(blocks[cut.from.block..cut.to.block + 1], cut.marks)
      caret = Spot { block: done.size, offset: mark.text.size }
      done.push(mark)
      done.append(rest_of(blocks[cut.to.block], cut.to.offset))
    }

    next = cut.to.block + 1
  }

  done.extend(blocks[next..])
  Draft { blocks: done, anchor: caret, caret }
}

fn with_mark_inside(block: Block, cut: Cut) -> Block {
  block.with_text(block.text[..cut.from.offset] + plain_mark + block.text[cut.to.offset..])
}

fn head_of(block: Block, end: Size) -> List<Block> {
  if end == 0 { [] } else { [block.with_text(block.text[..end].trim_end())] }
}

fn rest_of(block: Block, start: Size) -> List<Block> {
  line = block.text
  if start == line.size { return [] }
  [Block(hang(line, block.kind == :item) + line[start..], is_typed: block.is_typed)]
}

// A mark that has a count is a line of its log or table, like one that was pasted there.
fn mark_for(taken: [Block], marks: Str) -> Block {
  margin = "{marks.trim_end()} "
  count = line_count(taken) else return Block(margin + plain_mark)
  kind = taken.first_where(block => block.is_log_or_table())?.kind else :log
  Block.pasted_as(margin + counted_mark(count), kind, false)
}

// How many lines some blocks stand for. It's none unless all their words are in logs or tables, or
// in marks that have counts.
fn line_count(taken: [Block]) -> Int? {
  var total = 0
  for block in taken { total = try total.checked_add(try lines_in(block)) }

  total
}

fn lines_in(block: Block) -> Int? {
  if is_trim_mark(block.text) { return count_in(block.text) }
  if block.is_log_or_table() or looks_blank(block.text) { 1 } else { none }
}
