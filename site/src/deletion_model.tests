// A slow model of what Backspace and Delete have to do, and all that they have to leave alone.
import ./block { Block }
import ./change { Gesture }
import ./draft { Draft }
import ./drawn { letters, level_of, marks_end, said, said_in, words_start }
import ./edit_helpers {
  Field, edited, expect_cursor_after, expect_same_standing, is_quoted, replacement, rest_of,
  selected,
}
import ./layout { Spot, lay_out }

// Backspace or Delete. Each takes the selection, or else one character or line break.
pub fn checked_delete(draft: Draft, field: Field, is_backspace: Bool) -> Draft {
  text = lay_out(draft.blocks, field.width).text
  var (from, to) = selected(draft, field)
  var (start, end) = draft.selection()
  line = draft.block().text
  if from == to and is_backspace {
    if from == 0 { return draft }
    if is_at_rejoining_spot(draft) { return checked_rejoin(draft, field, from) }
    from = text.first_bytes(from - 1).size
    start = if end.offset > 0 {
      Spot { ..end, offset: line.first_bytes(end.offset - 1).size }
    } else {
      Spot { block: end.block - 1, offset: draft.blocks[end.block - 1].text.size }
    }
  } else if from == to {
    if to == text.size { return draft }
    size = text[to..].first_chars(1).size
    to += size
    end = if start.offset < line.size {
      Spot { ..start, offset: start.offset + size }
    } else {
      Spot { block: start.block + 1, offset: 0 }
    }
  }

  gesture: Gesture = if is_backspace { :backspace(draft.anchor != draft.caret) } else { :other }
  after = edited(draft, field, from, to, "", gesture)
  expect_deleted(draft, start, end, after)
  after
}

fn is_at_rejoining_spot(draft: Draft) -> Bool {
  (Spot { block: index, offset }, line) = (draft.caret, draft.block().text)
  (head, level) = (line[..offset], level_of(line))
  index > 0
    and level_of(draft.blocks[index - 1].text) == level
    and not said(line).is_empty()
    and offset <= marks_end(line)
    and level_of(head) == level
    and level > 0
}

// Backspace behind a line's quote marks takes those and the line break, if it takes anything.
fn checked_rejoin(before: Draft, field: Field, position: Int) -> Draft {
  after =
    edited(before, field, position - 1, position, "", :backspace(before.anchor != before.caret))
  Spot { block: index, offset } = before.caret
  (first, last) = (before.blocks[index - 1], before.block())
  left = replacement(before.blocks, index - 1, index + 1, after.blocks)
  expect letters(after.blocks) == letters(before.blocks)
  expect_cursor_after(after, index - 1, said(first.text))
  if said(first.text).is_empty() {
    expect left == [last] and after.caret.offset == offset
  } else if would_spoil_log(first, last) {
    expect left == [first, last]
  } else {
    expect left.map(block => block.text) == [first.text + last.text[offset..]]
    expect_same_standing(first, left)
  }

  after
}

fn would_spoil_log(first: Block, last: Block) -> Bool {
  first.kind.wraps and not last.kind.wraps and last.is_intact()
    or last.kind.wraps and first.kind is :log | :tabular and first.source_lines() == [first.text]
}

fn expect_deleted(before: Draft, from: Spot, to: Spot, after: Draft) {
  (first, last) = (before.blocks[from.block], before.blocks[to.block])
  (head, tail) = (first.text[..from.offset], last.text[to.offset..])
  left = replacement(before.blocks, from.block, to.block + 1, after.blocks)
  rest = rest_of(last.text, to.offset)
  is_other_speaker =
    level_of(first.text) != level_of(last.text) and (is_quoted(first) or is_quoted(last))
  expect_cursor_after(after, from.block, said(head))
  if from.block == to.block { expect_same_standing(first, left) }

  if from.block == to.block and not from.offset < marks_end(last.text) < to.offset {
    expect left.map(block => block.text) == [head + tail]
  } else if said(head).is_empty() {
    // Quote marks stay for as long as any of their words do.
    expect said_in(left) == said(rest)
    if to.offset == 0 and not tail.is_empty() { expect left == [last] }
  } else if (is_other_speaker or would_spoil_log(first, last)) and not said(rest).is_empty() {
    expect said_in(left) == said(head) + said(rest)
    if to.offset == 0 { expect left[1] == last }
    if head == first.text { expect left[0] == first }
  } else if level_of(last.text) > level_of(first.text) and not is_other_speaker {
    // Only marks that the first line has too are dropped.
    marks = first.text[..marks_end(first.text)]
    shared = if last.text.starts_with(marks) { marks.size } else { 0 }
    expect left.map(block => block.text) == [head + last.text[max(to.offset, shared)..]]
  } else if level_of(last.text) > 0 and to.offset <= words_start(last.text) {
    expect said_in(left) == said("{head} {last.text[words_start(last.text)..]}")
  } else {
    expect left.map(block => block.text) == [head + tail]
  }
}
