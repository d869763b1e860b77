// Works out which quoted words a trim takes.
import ./block { Block }
import ./draft { Draft }
import ./hunks { hunk_margins }
import ./layout { Spot }
import ./line { begins_item, depth, is_margin, lead_size, margin_size, quote }
import ./sections { Span }
import ./sentences { looks_blank }
import ./trim_mark { is_trim_mark }

// All that lies between two spots goes. `from` is at the start of its block unless something of
// that stays, and `to` is likewise at the end of its own. `marks` are the quote marks of the
// shallowest words between them.
pub data Cut { from: Spot, to: Spot, marks: Text }

// Whether it's inside one paragraph or item, and leaves some of that.
pub fn Cut.is_inline(self) -> Bool { @from.block == @to.block and @from.offset > 0 }

// What's to be trimmed: the selection, or if there's none, the passage that the cursor is in.
pub fn reach_of(draft: Draft, passage: Span) -> (Spot, Spot) {
  if draft.anchor != draft.caret { return draft.selection() }
  last = passage.end - 1
  (Spot { block: passage.first, offset: 0 }, Spot { block: last, offset: draft.blocks[last].text.size })
}

// The cuts that a selection makes, from the top.
pub fn cuts_between(blocks: [Block], from: Spot, to: Spot) -> List<Cut> {
  quotes = quote_marks(blocks)
  var cuts = List<Cut>(), open: Cut? = none
  for index in from.block..=to.block {
    block = blocks[index]
    if looks_blank(block.text) { continue }
    marks = quotes[index]
    if marks.is_empty() {
      if open.take() is some(cut) { cuts.push(cut) }
      continue
    }

    start = if index == from.block { from.offset } else { 0 }
    end = if index == to.block { to.offset } else { block.text.size }
    (first, last) = grown(block, start, end) else continue
    part = Cut { from: Spot { block: index, offset: first }, to: Spot { block: index, offset: last }, marks }
    open = if open is some(cut) { joined(blocks, cut, part) } else { part }
  }

  if open is some(cut) { cuts.push(cut) }

  // A mark by itself has no word to take.
  if cuts.all(cut => cut.from.block == cut.to.block and is_trim_mark(blocks[cut.to.block].text)) {
    return []
  }

  cuts.map(cut => with_marks_beside(blocks, quotes, cut))
}

// Each block's quote marks. In a patch's line, any ">" after those of its hunk is code.
fn quote_marks(blocks: [Block]) -> List<Text> {
  margins = hunk_margins(blocks.map(block => block.text))
  List.filled_by(blocks.size, index => match margins[index] {
    some(margin) if blocks[index].kind == :log and depth(margin) < blocks[index].depth() => margin
    else => Text(quote(blocks[index].text))
  })
}

// Takes in the marks that would be directly above and below a cut's own, at its depth. One may be
// all that's left of a paragraph.
fn with_marks_beside(blocks: [Block], quotes: [Text], take cut: Cut) -> Cut {
  if cut.is_inline() { return cut }
  level = depth(cut.marks)
  (first, last) = (blocks[cut.from.block].text, blocks[cut.to.block].text)
  if is_mark_at(first[..cut.from.offset], level) { cut.from.offset = 0 }
  if is_mark_at(quote(last) + last[cut.to.offset..], level) { cut.to.offset = last.size }

  while cut.from.offset == 0
      and cut.from.block > 0
      and is_trim_mark(blocks[cut.from.block - 1].text)
      and depth(quotes[cut.from.block - 1]) == level {
    cut.from.block -= 1
  }

  while cut.to.offset == blocks[cut.to.block].text.size
      and blocks.get(cut.to.block + 1) is some(below)
      and is_trim_mark(below.text)
      and depth(quotes[cut.to.block + 1]) == level {
    cut.to = Spot { block: cut.to.block + 1, offset: below.text.size }
  }

  cut
}

fn is_mark_at(line: Str, level: Int) -> Bool { is_trim_mark(line) and depth(line) == level }

// Where a block's words begin, apart from the marker of an item that has others.
fn words_start(block: Block) -> Size {
  line = block.text
  has_marker = block.kind == :item and begins_item(line) and lead_size(line) < line.size
  if has_marker { lead_size(line) } else { margin_size(line) }
}

// The part of a block that goes if `start..end` is selected. It's none if that touches no word.
fn grown(block: Block, start: Size, end: Size) -> (Size, Size)? {
  (line, lead) = (block.text, words_start(block))
  if line[max(start, lead)..max(end, lead)].is_blank() { return none }
  if not block.kind.wraps or is_trim_mark(line) { return (0, line.size) }

  (first, last) = (word_start(line, start), word_end(line, end))
  if not line[last..].is_blank() { return (max(first, lead), last) }
  (if first <= margin_size(line) { 0 } else { first }, line.size)
}

// Where the first word begins that reaches past `at`.
fn word_start(line: Str, at: Size) -> Size {
  inside = line.size - line[at..].trim_start().size
  (line.bytes[..inside].find_last_where(byte => byte.is_space()) else -1) + 1
}

// Where the last word ends that begins before `at`.
fn word_end(line: Str, at: Size) -> Size {
  inside = line[..at].trim_end().size
  inside + (line.bytes[inside..].find_where(byte => byte.is_space()) else line.size - inside)
}

// A cut that runs on into `part` of a later block.
fn joined(blocks: [Block], cut: Cut, part: Cut) -> Cut {
  end = safe_end(blocks[part.to.block], part.to.offset) else return cut

  // A marker isn't left on a line by itself.
  has_head = cut.from.offset > words_start(blocks[cut.from.block])
  Cut {
    from: if has_head { cut.from } else { Spot { ..cut.from, offset: 0 } },
    to: Spot { ..part.to, offset: end },
    marks: if depth(part.marks) < depth(cut.marks) { part.marks } else { cut.marks },
  }
}

// Where the rest of a block begins, if that's to have a line of its own and a cut would end at
// `end`. It mustn't pass for an item or a deeper quotation, so it's none if no word can go.
fn safe_end(block: Block, end: Size) -> Size? {
  line = block.text
  if end == line.size { return end }
  for at in reverse words_start(block) + 1..=word_start(line, end) {
    if line[at - 1].is_space() and not is_margin(line[at]) and not begins_item(line.bytes[at..]) {
      return at
    }
  }

  none
}
