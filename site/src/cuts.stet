// Works out which quoted words a trim takes.
import ./block { Block }
import ./draft { Draft }
import ./hunks { hunk_margins }
import ./layout { Spot }
import ./line { begins_item, depth, is_margin, lead_size, looks_wordless, margin_size, quote }
import ./span { Span }
import ./trim_mark { is_trim_mark }
import ./wording { looks_like_item, margin_end, quote_depth }

// All that lies between two spots goes. `from` is at the start of its block unless something of
// that stays, and `to` is likewise at the end of its own. `marks` are the quote marks of the
// shallowest words between them.
pub data Cut { from: Spot, to: Spot, marks: Text }

// Whether it's inside one paragraph or item, and leaves some of that.
pub fn Cut.is_inline(self) -> Bool { @from.block == @to.block and @from.offset > 0 }

// The cut has none of the writer's own words and splits no word, nor any line that isn't wrapped.
// If it leaves the rest of a paragraph to begin a line, that looks like no item and no deeper.
pub spec fn is_safe(cut: Cut, blocks: [Block]) -> Bool {
  if not cut.from.block <= cut.to.block < blocks.size { return false }
  (first, last) = (blocks[cut.from.block], blocks[cut.to.block])
  (start, end) = (cut.from.offset, cut.to.offset)
  every index in cut.from.block..=cut.to.block { not is_own(blocks[index]) }
    and is_quote(cut.marks)
    and (start == 0 or first.kind.wraps and first.depth() > 0 and begins_word(first.text, start))
    and (end == last.text.size
      or last.kind.wraps
        and last.depth() > 0
        and margin_end(last.text) < end < last.text.size
        and if cut.is_inline() {
          last.text[end].is_space()
        } else {
          may_begin_line(last.text, end)
        })
    and if cut.is_inline() { start <= end } else { start == 0 or start > margin_end(first.text) }
}

pub spec fn is_own(block: Block) -> Bool {
  quote_depth(block.text) == 0 and not looks_wordless(block.text)
}

pub spec fn is_quote(marks: [u8]) -> Bool {
  marks.has('>') and not marks.has('\n') and every byte in marks { is_margin(byte) }
}

pub spec fn begins_word(line: [u8], at: Int) -> Bool {
  at == margin_end(line) and at < line.size
    or margin_end(line) < at <= line.size and line[at - 1].is_space()
}

pub spec fn may_begin_line(line: [u8], at: Int) -> Bool {
  margin_end(line) < at < line.size
    and line[at - 1].is_space()
    and not is_margin(line[at])
    and not looks_like_item(line[at..])
}

// What's to be trimmed: the selection, or if there's none, the passage that the cursor is in.
pub fn reach_of(draft: Draft, passage: Span) -> (Spot, Spot) {
  if draft.anchor != draft.caret { return draft.selection() }
  last = passage.end - 1
  (
    Spot { block: passage.first, offset: 0 },
    Spot { block: last, offset: draft.blocks[last].text.size },
  )
}

// The cuts that a selection makes, from the top.
pub fn cuts_between(blocks: [Block], from: Spot, to: Spot) -> List<Cut> {
  claim every cut in result { is_safe(cut, blocks) }

  quotes = quote_marks(blocks)
  var cuts = List<Cut>(), open: Cut? = none
  for index in from.block..=to.block {
    invariant every cut in cuts { is_safe(cut, blocks) }
    invariant if open is some(cut) {
      is_safe(cut, blocks)
        and cut.to.block < index
        and every between in cut.to.block..index { not is_own(blocks[between]) }
    }

    block = blocks[index]
    if looks_wordless(block.text) { continue }
    marks = quotes[index]
    if marks.is_empty() {
      if open.take() is some(cut) { cuts.push(cut) }
      continue
    }

    start = if index == from.block { from.offset } else { 0 }
    end = if index == to.block { to.offset } else { block.text.size }
    (first, last) = grown(block, start, end) else continue
    part = Cut {
      from: Spot { block: index, offset: first },
      to: Spot { block: index, offset: last },
      marks,
    }

    open = if open is some(cut) { joined(blocks, cut, part) } else { part }
  }

  if open is some(cut) { cuts.push(cut) }

  // A mark by itself has no word to take.
  if cuts.all(cut => cut.from.block == cut.to.block and is_trim_mark(blocks[cut.to.block].text)) {
    return []
  }

  cuts.map(cut => with_marks_beside(blocks, quotes, cut))
}

// Each block's quote marks. In a patch's line, any ">" after those of its hunk is code.
fn quote_marks(blocks: [Block]) -> List<Text> {
  claim result.size == blocks.size
  claim every index, marks in result {
    marks.is_empty() or is_quote(marks) and blocks[index].depth() > 0
  }

  margins = hunk_margins(blocks.map(block => block.text))
  List.filled_by(blocks.size, index => match margins[index] {
    some(margin) if blocks[index].kind == :log and depth(margin) < blocks[index].depth() =>
      Text(quote(blocks[index].text.first_bytes(margin.size)))
    else => Text(quote(blocks[index].text))
  })
}

// Takes in the marks that would be directly above and below a cut's own, at its depth. One may be
// all that's left of a paragraph.
fn with_marks_beside(blocks: [Block], quotes: [Text], take cut: Cut) -> Cut {
  proved require is_safe(cut, blocks) and quotes.size == blocks.size
  proved require every index, marks in quotes { marks.is_empty() or blocks[index].depth() > 0 }
  claim is_safe(result, blocks)

  if cut.is_inline() { return cut }
  level = depth(cut.marks)
  (first, last) = (blocks[cut.from.block].text, blocks[cut.to.block].text)
  if is_mark_at(first[..cut.from.offset], level) { cut.from.offset = 0 }
  if is_mark_at(quote(last) + last[cut.to.offset..], level) { cut.to.offset = last.size }

  while cut.from.offset == 0
      and cut.from.block > 0
      and is_trim_mark(blocks[cut.from.block - 1].text)
      and depth(quotes[cut.from.block - 1]) == level {
    cut.from.block -= 1
  }

  while cut.to.offset == blocks[cut.to.block].text.size
      and blocks.get(cut.to.block + 1) is some(below)
      and is_trim_mark(below.text)
      and depth(quotes[cut.to.block + 1]) == level {
    cut.to = Spot { block: cut.to.block + 1, offset: below.text.size }
  }

  cut
}

fn is_mark_at(line: Str, level: Int) -> Bool { is_trim_mark(line) and depth(line) == level }

// Where a block's words begin, apart from the marker of an item that has others.
fn words_start(block: Block) -> Size {
  claim result >= margin_end(block.text)
    and (block.is_wordless() or begins_word(block.text, result))

  line = block.text
  has_marker = block.kind == :item and begins_item(line) and lead_size(line) < line.size
  if has_marker { lead_size(line) } else { margin_size(line) }
}

// The part of a block that goes if `start..end` is selected. It's none if that touches no word.
fn grown(block: Block, start: Size, end: Size) -> (Size, Size)? {
  claim if result is some((first, last)) {
    (first, last) == (0, block.text.size)
      or block.kind.wraps
        and (block.depth() == 0 or first > 0)
        and first <= last <= block.text.size
        and begins_word(block.text, first)
        and (last == block.text.size
          or margin_end(block.text) < last and block.text[last].is_space())
  }

  (line, lead) = (block.text, words_start(block))
  if line.bytes[max(start, lead)..max(end, lead)].all(byte => byte.is_space()) { return none }
  if not block.kind.wraps or is_trim_mark(line) { return (0, line.size) }

  (first, last) = (word_start(line, start), word_end(line, end))
  if not line[last..].is_blank() { return (max(first, lead), last) }
  (if first <= margin_size(line) { 0 } else { first }, line.size)
}

// Where the first word begins that reaches past `at`.
fn word_start(line: Str, at: Size) -> Size {
  claim result == 0 or result <= line.size and line[result - 1].is_space()
  claim every inside in at..result { line[inside].is_space() }

  inside = line.size - line[at..].trim_start().size
  (line.bytes[..inside].find_last_where(byte => byte.is_space()) else -1) + 1
}

// Where the last word ends that begins before `at`.
fn word_end(line: Str, at: Size) -> Size {
  claim result == line.size or result < line.size and line[result].is_space()
  claim every inside in result..at { line[inside].is_space() }

  inside = line[..at].trim_end().size
  inside + (line.bytes[inside..].find_where(byte => byte.is_space()) else line.size - inside)
}

// A cut that runs on into `part` of a later block.
fn joined(blocks: [Block], cut: Cut, part: Cut) -> Cut {
  proved require is_safe(cut, blocks) and is_safe(part, blocks) and cut.to.block < part.to.block
  proved require every index in cut.to.block..part.to.block { not is_own(blocks[index]) }
  claim is_safe(result, blocks) and (result == cut or result.to.block == part.to.block)

  end = safe_end(blocks[part.to.block], part.to.offset) else return cut

  // A marker isn't left on a line by itself.
  has_head = cut.from.offset > words_start(blocks[cut.from.block])
  Cut {
    from: if has_head { cut.from } else { Spot { ..cut.from, offset: 0 } },
    to: Spot { ..part.to, offset: end },
    marks: if depth(part.marks) < depth(cut.marks) { part.marks } else { cut.marks },
  }
}

// Where the rest of a block begins, if that's to have a line of its own and a cut would end at
// `end`. It mustn't pass for an item or a deeper quotation, so it's none if no word can go.
fn safe_end(block: Block, end: Size) -> Size? {
  claim if result is some(at) {
    if end == block.text.size { at == end } else { may_begin_line(block.text, at) }
  }

  line = block.text
  if end == line.size { return end }
  for at in reverse words_start(block) + 1..=word_start(line, end) {
    if line[at - 1].is_space() and not is_margin(line[at]) and not begins_item(line.bytes[at..]) {
      return at
    }
  }

  none
}
