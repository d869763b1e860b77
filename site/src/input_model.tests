// A slow model of what a key, Enter and a paste have to do, and all that they have to leave alone.
import ./block { Block }
import ./change { Gesture }
import ./clip { Clip }
import ./deletion_model { checked_delete }
import ./draft { Draft }
import ./drawn {
  ink, is_bullet, is_mark, just_words, level_of, marks_end, said, said_in, words_start,
}
import ./edit_helpers {
  Field, edited, expect_cursor_after, expect_same_standing, ink_up_to, is_quoted, replacement,
  rest_of, selected,
}
import ./layout { Spot }
import ./line { columns }
import ./reader { read_text }

// A key, Enter or a paste. It has to do the same as its parts would, one after another, and each of
// those is checked: deleting the selection, opening a gap in a quotation, and putting in the text.
pub fn checked_input(draft: Draft, field: Field, text: Str, clip: Clip? = none) -> Draft {
  (from, to) = selected(draft, field)
  if text.is_empty() and from == to { return draft }
  after =
    edited(draft, field, from, to, text, clip.map(copied => Gesture.paste(copied)) else :other)

  var ready = if from < to { checked_delete(draft, field, false) } else { draft }
  is_answer = field.answers and is_quoted(ready.block()) and not text.is_empty()
  if is_answer { ready = checked_gap(ready, field) }

  if clip is some(copied) {
    expect_pasted_back(ready, copied, after)
  } else if text.is_empty() or is_answer and text.is_blank() {
    expect after == ready
  } else if text == "\n" {
    expect_broken(ready, after)
  } else if text.has('\n') or text.char_count() > 1 and said(ready.block().text).is_empty() {
    expect_pasted(ready, read_text(behind_marks(ready, text)), after)
  } else if gets_own_line(ready, read_text(text)) {
    expect_pasted(ready, read_text(text), after)
  } else {
    expect_inserted(ready, text, after)
  }

  after
}

// One long line of output is never pasted among a paragraph's words, nor a quoted mark among any.
fn gets_own_line(draft: Draft, blocks: [Block]) -> Bool {
  [only] = blocks else return false
  is_long_output = only.kind is :log | :tabular and columns(only.text) > 40
  draft.block().kind.wraps and is_long_output or is_mark(only.text) and level_of(only.text) > 0
}

// Blank lines beside a gap may come and go, unless they're part of a log.
fn solid(blocks: [Block]) -> List<Block> {
  blocks.filter(block => not block.kind.wraps or not said(block.text).is_empty())
}

fn checked_gap(before: Draft, field: Field) -> Draft {
  at = selected(before, field).0
  after = edited(before, field, at, at, " ", :other)
  (index, block) = (before.caret.block, before.block())
  expect after.anchor == after.caret and after.block().text == ""
  expect said_in(after.blocks) == said_in(before.blocks)

  halves = replacement(
    solid(before.blocks),
    solid(before.blocks[..index]).size,
    solid(before.blocks[..index + 1]).size,
    solid(after.blocks),
  )
  if not block.kind.wraps { expect halves == [block] }

  words = just_words(block.text)
  begun = said(block.text[..before.caret.offset]).size
  passed = said_in(after.blocks[..after.caret.block]).size - said_in(before.blocks[..index]).size
  if begun == 0 or block.kind == :item and begun == 1 and passed == 0 {
    expect passed == 0
  } else if block.kind.wraps {
    expect_gap_near(block.text, begun, passed)
  } else {
    expect passed == words.size
  }

  after
}

fn would_mislead(word: Str) -> Bool { word.starts_with(">") or is_bullet(word) }

// A gap comes after the words that were `begun`, and after no more than those that can't begin a
// line.
fn expect_gap_near(line: Str, begun: Int, passed: Int) {
  words = just_words(line)
  expect begun <= passed <= words.size
  expect words[begun..passed].all(word => would_mislead(word) or line.contains("\t{word}"))
  expect not would_mislead(words.get(passed) else "")
}

fn expect_inserted(before: Draft, text: Str, after: Draft) {
  (Spot { block: index, offset }, line) = (before.caret, before.block().text)
  left = replacement(before.blocks, index, index + 1, after.blocks)
  expect left.map(block => block.text) == [line[..offset] + text + line[offset..]]
  expect_same_standing(before.block(), left)
  expect after.caret == Spot { block: index, offset: offset + text.size }
  expect after.anchor == after.caret
}

fn expect_broken(before: Draft, after: Draft) {
  (Spot { block: index, offset }, block) = (before.caret, before.block())
  (line, words) = (block.text, just_words(block.text))
  (head, tail) = (line[..offset], line[offset..])
  left = replacement(before.blocks, index, index + 1, after.blocks)
  is_item = block.kind == :item and is_bullet(words.first() else "")
  if is_item and words.size == 1 or words.is_empty() and level_of(line) > 0 {
    // This ends the list or the quotation.
    expect left.size == 1 and said_in(left).is_empty()
    expect level_of(left[0].text) == if is_item { level_of(line) } else { 0 }
    return expect_cursor_after(after, index, [])
  }

  expect left.size == 2 and after.caret.block == index + 1
  expect said(left[0].text) == said(head)
  expect_same_standing(block, left)
  if tail.is_empty() { expect left[0] == block }
  if not block.kind.wraps and not said(head).is_empty() {
    expect left.map(half => half.text) == [Text(head), line[..marks_end(line)] + tail]
  }

  if said(head).is_empty() and not words.is_empty() { expect left[1] == block }

  // Past an item's marker and its gap, the new line begins with a marker of its own.
  is_past_marker = said(head).size > 1
    or said(head).size == 1 and head.trim_end() != head and tail.trim_start() == tail
  if is_item and is_past_marker {
    marker = just_words(left[1].text)[0]
    expect is_bullet(marker)
    expect said(left[1].text) == said("{line[..words_start(line)]}{marker} {tail}")
    expect_cursor_after(after, index, said(head) + said(marker))
  } else {
    expect said(left[1].text) == said(rest_of(line, offset))
    expect_cursor_after(after, index, said(head))
  }
}

// What's pasted after a quote mark, on a line that has no words, is quoted.
fn quotes_paste(draft: Draft) -> Bool {
  line = draft.block().text
  said(line).is_empty() and level_of(line[..draft.caret.offset]) > 0
}

fn behind_marks(draft: Draft, text: Str) -> Text {
  lead = if quotes_paste(draft) { draft.block().text } else { "" }
  text.split('\n').map(each => lead + each).join("\n")
}

// copies.tests checks the kinds that `blocks_for` gives.
fn expect_pasted_back(before: Draft, clip: Clip, after: Draft) {
  (line, blocks) = (before.block().text, clip.blocks_for(before))
  is_among_words = not said(line).is_empty() and not said_in(blocks).is_empty()
  is_apart = gets_own_line(before, clip.blocks)
    and (clip.extent == :whole_lines or gets_own_line(before, read_text(clip.text)))
    and (clip.has_marks or level_of(clip.text) == 0)
  if is_among_words and is_apart {
    expect_pasted(before, blocks, after)
  } else if blocks is [only] and clip.has_marks and is_among_words {
    if level_of(only.text) == level_of(line) and before.caret.offset >= marks_end(line) {
      expect_inserted(before, only.text[marks_end(only.text)..], after)
    } else {
      expect_pasted(before, blocks, after)
    }
  } else if blocks is [only] and (said(only.text).is_empty() or not said(line).is_empty()) {
    expect_inserted(before, only.text, after)
  } else if quotes_paste(before) {
    text = blocks.map(block => block.text).join("\n")
    expect_pasted(before, read_text(behind_marks(before, text)), after)
  } else {
    expect_pasted(before, blocks, after)
  }
}

// The first place in a line that has `count` bytes of words before it.
fn place_after(line: Str, count: Int) -> Int {
  var at = 0
  while ink(said(line.first_bytes(at))) < count and at < line.size { at += 1 }

  at
}

fn expect_pasted(before: Draft, pasted: [Block], after: Draft) {
  (Spot { block: index, offset }, block) = (before.caret, before.block())
  (line, words) = (block.text, said(block.text))
  is_phrase = pasted is [only] and only.kind == :prose and level_of(only.text) == 0
  if is_phrase and block.kind.wraps and not words.is_empty() {
    return expect_inserted(before, pasted[0].text, after)
  }

  left = replacement(before.blocks, index, index + 1, after.blocks)
  above = ink_up_to(after.blocks, index, after.caret) - ink(said_in(pasted))
  cut = place_after(line, above)
  head = said(line[..cut])
  tail = if head.is_empty() {
    words
  } else {
    line[cut..].words().map(word => (words[0].0, Text(word)))
  }

  expect said_in(left) == head + said_in(pasted) + tail
  expect_cursor_after(after, index, head + said_in(pasted))

  // The line is cut at the cursor, unless what's left would then be a quotation or a list item.
  if not head.is_empty() and would_mislead(line[offset..].words().list().first() else "") {
    expect_gap_near(line, said(line[..offset]).size, head.size)
  } else {
    expect head == said(line[..offset])
  }

  // Each pasted line has a line to itself, and a line that the cursor was at one end of is whole.
  lines = pasted.filter(each => each.text != "")
  kept = left.filter(each => each.text != "")
  expect kept[Int(not head.is_empty())..].starts_with(lines)
  if not words.is_empty() and (head.is_empty() or line[offset..].is_blank()) {
    expect left.has(block)
  }
}
