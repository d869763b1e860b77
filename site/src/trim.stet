// Takes cuts out of a message, and leaves a trim mark for each.
import ./block { Block, message_wording }
import ./cuts { Cut, begins_word, cuts_between, is_own, is_quote, is_safe, may_begin_line }
import ./draft { Draft }
import ./layout { Spot }
import ./line { looks_wordless }
import ./trim_mark { count_in, counted_mark, is_trim_mark, plain_mark }
import ./wording {
  at_depth, end_spaces_say_nothing, looks_like_item, margin_end, parts_between_words, quote_depth,
  wording, words,
}
import ./wrap { hang }

// Trims what lies between two spots. The cursor ends after the last mark.
pub fn trim_between(edit draft: Draft, from: Spot, to: Spot) {
  spec were = old draft.blocks
  claim is_trimmed(draft.blocks, were, cuts_between(were, from, to))

  // The writer's own lines are just as they were.
  claim draft.blocks.filter(is_own) == were.filter(is_own)

  blocks = copy draft.blocks
  cuts = cuts_between(blocks, from, to)
  var done = List<Block>(), next: Size = 0
  for at, cut in cuts {
    invariant next <= blocks.size and is_trimmed(done, blocks[..next], cuts[..at])
    invariant done.filter(is_own) == blocks[..next].filter(is_own)

    done.extend(blocks[next..cut.from.block])
    next = cut.to.block + 1
    (left, caret) = left_by(cut, blocks)
    draft.move_to(done.size + caret.block, caret.offset)
    done.append(left)
  }

  draft.blocks = done + blocks[next..]
}

// Each cut has been replaced by what it has to leave, and every other block is just as it was.
spec fn is_trimmed(are: [Block], were: [Block], cuts: [Cut]) -> Bool {
  cut = cuts.last() else return are == were
  if not cut.from.block <= cut.to.block < were.size { return false }
  below = were[cut.to.block + 1..]
  end = are.size - below.size
  first = end - left_count(cut, were[cut.to.block])
  0 <= first
    and are[end..] == below
    and is_left_by(are[first..end], cut, were[cut.from.block..cut.to.block + 1])
    and is_trimmed(are[..first], were[..cut.from.block], cuts[..cuts.size - 1])
}

spec fn left_count(cut: Cut, last: Block) -> Int {
  if cut.is_inline() {
    1
  } else {
    1 + Int(cut.from.offset > 0) + Int(cut.to.offset < last.text.size)
  }
}

// The words on each side of a cut are in order and at their depths, with a mark between them. Only
// the start of an item is left looking like one.
spec fn is_left_by(left: [Block], cut: Cut, taken: [Block]) -> Bool {
  if taken.is_empty() { return false }
  (first, last) = (taken[0].text.bytes, taken[taken.size - 1].text.bytes)
  if cut.from.offset > first.size or cut.to.offset > last.size { return false }
  before = wording(first[..cut.from.offset])
  after = at_depth(quote_depth(last), last[cut.to.offset..].word_list())
  at = Int(cut.from.offset > 0)
  wording(first).starts_with(before)
    and wording(last).ends_with(after)
    and every index, block in left {
      not looks_like_item(block.text) or index < at and looks_like_item(first)
    }
    and if cut.is_inline() {
      message_wording(left) == before + at_depth(quote_depth(first), ["[...]"]) + after
    } else {
      at < left.size
        and message_wording(left[..at]) == before
        and stands_for(left[at].text, taken)
        and message_wording(left[at + 1..]) == after
    }
}

// A count is of the lines that went, among which an earlier mark counts as its own count.
spec fn stands_for(line: [u8], taken: [Block]) -> Bool {
  count = taken.sum(block => count_in(block.text) else 1)
  mark = line[margin_end(line)..]
  mark == "[...]"
    or count == 1 and mark == "[... 1 line]"
    or count != 1 and mark == "[... {count} lines]"
}

// What takes the place of a cut's blocks, and where its mark ends in that.
fn left_by(cut: Cut, blocks: [Block]) -> (List<Block>, Spot) {
  proved require is_safe(cut, blocks)
  spec taken = blocks[cut.from.block..cut.to.block + 1]
  claim result.0.size == left_count(cut, blocks[cut.to.block]) and is_left_by(result.0, cut, taken)
  claim every block in result.0 { not is_own(block) }

  (first, last) = (blocks[cut.from.block], blocks[cut.to.block])
  proof parts_between_words(last.text, cut.to.offset)
  proof if cut.from.offset > 0 { parts_between_words(first.text, cut.from.offset) }
  if cut.is_inline() {
    return (
      [with_mark_inside(first, cut)],
      Spot { block: 0, offset: cut.from.offset + plain_mark.size },
    )
  }

  head = head_of(first, cut.from.offset)
  mark = mark_for(blocks[cut.from.block..cut.to.block + 1], cut.marks)
  (head + [mark] + rest_of(last, cut.to.offset), Spot { block: head.size, offset: mark.text.size })
}

fn with_mark_inside(block: Block, cut: Cut) -> Block {
  spec line = block.text.bytes
  spec start = cut.from.offset
  spec end = cut.to.offset
  proved require begins_word(line, start)
    and start <= end <= line.size
    and (end == line.size or line[end].is_space())
  claim quote_depth(result.text) == quote_depth(line)
  claim words(result.text) == words(line[..start]) + ["[...]"] + line[end..].word_list()
  claim looks_like_item(line) or not looks_like_item(result.text)

  proof mark_is_a_word(line, start, end)
  block.with_text(block.text[..cut.from.offset] + plain_mark + block.text[cut.to.offset..])
}

proof fn mark_is_a_word(line: [u8], start: Int, end: Int) {
  require begins_word(line, start),
    start <= end <= line.size,
    end == line.size or line[end].is_space()

  spec marked = line[..start] + "[...]".bytes + line[end..]
  claim words(marked) == words(line[..start]) + ["[...]"] + line[end..].word_list()
  claim quote_depth(marked) == quote_depth(line)

  prove margin_end(marked) == margin_end(line)
  parts_between_words(marked, start + 5)
  parts_between_words(marked[..start + 5], start)
}

fn head_of(block: Block, end: Size) -> List<Block> {
  proved require end == 0 or begins_word(block.text, end) and end > margin_end(block.text)
  claim result.size == Int(end > 0) and message_wording(result) == wording(block.text.bytes[..end])
  claim every head in result {
    quote_depth(head.text) == quote_depth(block.text)
      and (looks_like_item(block.text) or not looks_like_item(head.text))
  }

  if end == 0 { return [] }
  proof end_spaces_say_nothing(block.text.bytes[..end])
  [block.with_text(block.text[..end].trim_end())]
}

fn rest_of(block: Block, start: Size) -> List<Block> {
  proved require start == block.text.size or may_begin_line(block.text, start)
  claim result.size == Int(start < block.text.size)
  claim message_wording(result)
    == at_depth(quote_depth(block.text), block.text.bytes[start..].word_list())
  claim every rest in result {
    quote_depth(rest.text) == quote_depth(block.text) and not looks_like_item(rest.text)
  }

  line = block.text
  if start == line.size { return [] }
  [Block(hang(line, block.kind == :item) + line[start..], is_by_writer: block.is_by_writer)]
}

// A mark that has a count is a line of its log or table, like one that was pasted there.
fn mark_for(taken: [Block], marks: Str) -> Block {
  proved require is_quote(marks)
  claim stands_for(result.text, taken) and quote_depth(result.text) > 0
  claim not looks_like_item(result.text)

  margin = "{marks.trim_end()} "
  count = line_count(taken) else return Block(margin + plain_mark)
  kind = taken.first_where(block => block.is_log_or_table())?.kind else :log
  Block.pasted_as(margin + counted_mark(count), kind: kind)
}

// How many lines some blocks stand for. It's none unless all their words are in logs or tables, or
// in marks that have counts.
fn line_count(taken: [Block]) -> Int? {
  claim if result is some(count) { count == taken.sum(block => count_in(block.text) else 1) }

  var total = 0
  for block in taken { total = try total.checked_add(try lines_in(block)) }

  total
}

fn lines_in(block: Block) -> Int? {
  if is_trim_mark(block.text) { return count_in(block.text) }
  if block.is_log_or_table() or looks_wordless(block.text) { 1 } else { none }
}
