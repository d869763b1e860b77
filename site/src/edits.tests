// What each edit has to do, and all that it has to leave alone. An edit is made as the browser
// would make it, in the wrapped text, and is judged by a plain reading of the lines.
import ./block { Block, Kind }
import ./change { Gesture, apply, change_between }
import ./clip { Clip, clip_selection }
import ./draft { Draft }
import ./drawn {
  Said, ink, is_bullet, is_mark, just_words, level_of, marks_end, said, said_in, words_start,
}
import ./helpers { kernel_line }
import ./layout { Spot, lay_out }
import ./line { columns }
import ./reader { read_text }

pub data Field { width: Int, answers: Bool }

// Replaces the bytes `from..to` of the wrapped text.
fn edited(draft: Draft, field: Field, from: Int, to: Int, text: Str, gesture: Gesture) -> Draft {
  layout = lay_out(draft.blocks, field.width)
  new_text = layout.text[..from] + text + layout.text[to..]
  change = change_between(layout.text, new_text, selected(draft, field), from + text.size)
  var after = draft
  apply(edit after, layout, change, gesture, field.answers)
  after
}

pub fn selected(draft: Draft, field: Field) -> (Int, Int) {
  layout = lay_out(draft.blocks, field.width)
  (start, end) = draft.selection()
  (layout.position(start), layout.position(end))
}

// The blocks that have taken the place of `first..end`. No other may have changed in any way.
pub fn replacement(before: [Block], first: Int, end: Int, after: [Block]) -> List<Block> {
  below = before.size - end
  expect after.size >= first + below
  expect after[..first] == before[..first]
  expect after[after.size - below..] == before[end..]
  after[first..after.size - below].list()
}

// How many bytes of words lie between the start of the block `first` and a spot.
pub fn ink_up_to(blocks: [Block], first: Int, spot: Spot) -> Int {
  expect spot.block >= first
  ink(said_in(blocks[first..spot.block])) + ink(said(blocks[spot.block].text[..spot.offset]))
}

fn expect_cursor_after(draft: Draft, first: Int, passed: [Said]) {
  expect draft.anchor == draft.caret
  expect ink_up_to(draft.blocks, first, draft.caret) == ink(passed)
}

fn is_quoted(block: Block) -> Bool { level_of(block.text) > 0 and not block.is_by_writer }

// Editing a line doesn't change whose words they are, or undo a choice that was made in the margin.
fn expect_same_standing(was: Block, left: [Block]) {
  for block in left {
    if said(block.text).is_empty() { continue }
    if level_of(block.text) > 0 { expect is_quoted(block) == is_quoted(was) }
    if was.is_chosen { expect block.is_chosen and block.kind == was.kind }
  }
}

// The end of a line, behind that line's margin.
fn rest_of(line: Str, offset: Int) -> Text {
  line[..words_start(line)] + line[max(offset, words_start(line))..]
}

// Backspace or Delete. Each takes the selection, or else one character or line break.
pub fn checked_delete(draft: Draft, field: Field, is_backspace: Bool) -> Draft {
  text = lay_out(draft.blocks, field.width).text
  var (from, to) = selected(draft, field)
  var (start, end) = draft.selection()
  line = draft.block().text
  if from == to and is_backspace {
    if from == 0 { return draft }
    if is_at_rejoining_spot(draft) { return checked_rejoin(draft, field, from) }
    from = text.first_bytes(from - 1).size
    start = if end.offset > 0 {
      Spot { ..end, offset: line.first_bytes(end.offset - 1).size }
    } else {
      Spot { block: end.block - 1, offset: draft.blocks[end.block - 1].text.size }
    }
  } else if from == to {
    if to == text.size { return draft }
    size = text[to..].first_chars(1).size
    to += size
    end = if start.offset < line.size {
      Spot { ..start, offset: start.offset + size }
    } else {
      Spot { block: start.block + 1, offset: 0 }
    }
  }

  gesture: Gesture = if is_backspace { :backspace(draft.anchor != draft.caret) } else { :other }
  after = edited(draft, field, from, to, "", gesture)
  expect_deleted(draft, start, end, after)
  after
}

fn is_at_rejoining_spot(draft: Draft) -> Bool {
  (Spot { block: index, offset }, line) = (draft.caret, draft.block().text)
  (head, level) = (line[..offset], level_of(line))
  index > 0
    and level_of(draft.blocks[index - 1].text) == level
    and not said(line).is_empty()
    and offset <= marks_end(line)
    and level_of(head) == level
    and level > 0
}

// Backspace behind a line's quote marks takes those and the line break, if it takes anything.
fn checked_rejoin(before: Draft, field: Field, position: Int) -> Draft {
  after =
    edited(before, field, position - 1, position, "", :backspace(before.anchor != before.caret))
  Spot { block: index, offset } = before.caret
  (first, last) = (before.blocks[index - 1], before.block())
  left = replacement(before.blocks, index - 1, index + 1, after.blocks)
  expect letters(after.blocks) == letters(before.blocks)
  expect_cursor_after(after, index - 1, said(first.text))
  if said(first.text).is_empty() {
    expect left == [last] and after.caret.offset == offset
  } else if would_spoil_log(first, last) {
    expect left == [first, last]
  } else {
    expect left.map(block => block.text) == [first.text + last.text[offset..]]
    expect_same_standing(first, left)
  }

  after
}

fn would_spoil_log(first: Block, last: Block) -> Bool {
  first.kind.wraps and not last.kind.wraps and last.is_intact()
    or last.kind.wraps and first.kind is :log | :tabular and first.source_lines() == [first.text]
}

fn expect_deleted(before: Draft, from: Spot, to: Spot, after: Draft) {
  (first, last) = (before.blocks[from.block], before.blocks[to.block])
  (head, tail) = (first.text[..from.offset], last.text[to.offset..])
  left = replacement(before.blocks, from.block, to.block + 1, after.blocks)
  rest = rest_of(last.text, to.offset)
  is_other_speaker =
    level_of(first.text) != level_of(last.text) and (is_quoted(first) or is_quoted(last))
  expect_cursor_after(after, from.block, said(head))
  if from.block == to.block { expect_same_standing(first, left) }

  if from.block == to.block and not from.offset < marks_end(last.text) < to.offset {
    expect left.map(block => block.text) == [head + tail]
  } else if said(head).is_empty() {
    // Quote marks stay for as long as any of their words do.
    expect said_in(left) == said(rest)
    if to.offset == 0 and not tail.is_empty() { expect left == [last] }
  } else if (is_other_speaker or would_spoil_log(first, last)) and not said(rest).is_empty() {
    expect said_in(left) == said(head) + said(rest)
    if to.offset == 0 { expect left[1] == last }
    if head == first.text { expect left[0] == first }
  } else if level_of(last.text) > level_of(first.text) and not is_other_speaker {
    // Only marks that the first line has too are dropped.
    marks = first.text[..marks_end(first.text)]
    shared = if last.text.starts_with(marks) { marks.size } else { 0 }
    expect left.map(block => block.text) == [head + last.text[max(to.offset, shared)..]]
  } else if level_of(last.text) > 0 and to.offset <= words_start(last.text) {
    expect said_in(left) == said("{head} {last.text[words_start(last.text)..]}")
  } else {
    expect left.map(block => block.text) == [head + tail]
  }
}

// A key, Enter or a paste. It has to do the same as its parts would, one after another, and each of
// those is checked: deleting the selection, opening a gap in a quotation, and putting in the text.
pub fn checked_input(draft: Draft, field: Field, text: Str, clip: Clip? = none) -> Draft {
  (from, to) = selected(draft, field)
  if text.is_empty() and from == to { return draft }
  after =
    edited(draft, field, from, to, text, clip.map(copied => Gesture.paste(copied)) else :other)

  var ready = if from < to { checked_delete(draft, field, false) } else { draft }
  is_answer = field.answers and is_quoted(ready.block()) and not text.is_empty()
  if is_answer { ready = checked_gap(ready, field) }

  if clip is some(copied) {
    expect_pasted_back(ready, copied, after)
  } else if text.is_empty() or is_answer and text.is_blank() {
    expect after == ready
  } else if text == "\n" {
    expect_broken(ready, after)
  } else if text.has('\n') or text.char_count() > 1 and said(ready.block().text).is_empty() {
    expect_pasted(ready, read_text(behind_marks(ready, text)), after)
  } else if gets_own_line(ready, read_text(text)) {
    expect_pasted(ready, read_text(text), after)
  } else {
    expect_inserted(ready, text, after)
  }

  after
}

// One long line of output is never pasted among a paragraph's words, nor a quoted mark among any.
fn gets_own_line(draft: Draft, blocks: [Block]) -> Bool {
  [only] = blocks else return false
  is_long_output = only.kind is :log | :tabular and columns(only.text) > 40
  draft.block().kind.wraps and is_long_output or is_mark(only.text) and level_of(only.text) > 0
}

// Blank lines beside a gap may come and go, unless they're part of a log.
fn solid(blocks: [Block]) -> List<Block> {
  blocks.filter(block => not block.kind.wraps or not said(block.text).is_empty())
}

fn checked_gap(before: Draft, field: Field) -> Draft {
  at = selected(before, field).0
  after = edited(before, field, at, at, " ", :other)
  (index, block) = (before.caret.block, before.block())
  expect after.anchor == after.caret and after.block().text == ""
  expect said_in(after.blocks) == said_in(before.blocks)

  halves = replacement(
    solid(before.blocks),
    solid(before.blocks[..index]).size,
    solid(before.blocks[..index + 1]).size,
    solid(after.blocks),
  )
  if not block.kind.wraps { expect halves == [block] }

  words = just_words(block.text)
  begun = said(block.text[..before.caret.offset]).size
  passed = said_in(after.blocks[..after.caret.block]).size - said_in(before.blocks[..index]).size
  if begun == 0 or block.kind == :item and begun == 1 and passed == 0 {
    expect passed == 0
  } else if block.kind.wraps {
    expect_gap_near(block.text, begun, passed)
  } else {
    expect passed == words.size
  }

  after
}

fn would_mislead(word: Str) -> Bool { word.starts_with(">") or is_bullet(word) }

// A gap comes after the words that were `begun`, and after no more than those that can't begin a
// line.
fn expect_gap_near(line: Str, begun: Int, passed: Int) {
  words = just_words(line)
  expect begun <= passed <= words.size
  expect words[begun..passed].all(word => would_mislead(word) or line.contains("\t{word}"))
  expect not would_mislead(words.get(passed) else "")
}

fn expect_inserted(before: Draft, text: Str, after: Draft) {
  (Spot { block: index, offset }, line) = (before.caret, before.block().text)
  left = replacement(before.blocks, index, index + 1, after.blocks)
  expect left.map(block => block.text) == [line[..offset] + text + line[offset..]]
  expect_same_standing(before.block(), left)
  expect after.caret == Spot { block: index, offset: offset + text.size }
  expect after.anchor == after.caret
}

fn expect_broken(before: Draft, after: Draft) {
  (Spot { block: index, offset }, block) = (before.caret, before.block())
  (line, words) = (block.text, just_words(block.text))
  (head, tail) = (line[..offset], line[offset..])
  left = replacement(before.blocks, index, index + 1, after.blocks)
  is_item = block.kind == :item and is_bullet(words.first() else "")
  if is_item and words.size == 1 or words.is_empty() and level_of(line) > 0 {
    // This ends the list or the quotation.
    expect left.size == 1 and said_in(left).is_empty()
    expect level_of(left[0].text) == if is_item { level_of(line) } else { 0 }
    return expect_cursor_after(after, index, [])
  }

  expect left.size == 2 and after.caret.block == index + 1
  expect said(left[0].text) == said(head)
  expect_same_standing(block, left)
  if tail.is_empty() { expect left[0] == block }
  if not block.kind.wraps and not said(head).is_empty() {
    expect left.map(half => half.text) == [Text(head), line[..marks_end(line)] + tail]
  }

  if said(head).is_empty() and not words.is_empty() { expect left[1] == block }

  // Past an item's marker and its gap, the new line begins with a marker of its own.
  is_past_marker = said(head).size > 1
    or said(head).size == 1 and head.trim_end() != head and tail.trim_start() == tail
  if is_item and is_past_marker {
    marker = just_words(left[1].text)[0]
    expect is_bullet(marker)
    expect said(left[1].text) == said("{line[..words_start(line)]}{marker} {tail}")
    expect_cursor_after(after, index, said(head) + said(marker))
  } else {
    expect said(left[1].text) == said(rest_of(line, offset))
    expect_cursor_after(after, index, said(head))
  }
}

// What's pasted after a quote mark, on a line that has no words, is quoted.
fn quotes_paste(draft: Draft) -> Bool {
  line = draft.block().text
  said(line).is_empty() and level_of(line[..draft.caret.offset]) > 0
}

fn behind_marks(draft: Draft, text: Str) -> Text {
  lead = if quotes_paste(draft) { draft.block().text } else { "" }
  text.split('\n').map(each => lead + each).join("\n")
}

// copies.tests checks the kinds that `blocks_for` gives.
fn expect_pasted_back(before: Draft, clip: Clip, after: Draft) {
  (line, blocks) = (before.block().text, clip.blocks_for(before))
  is_among_words = not said(line).is_empty() and not said_in(blocks).is_empty()
  is_apart = gets_own_line(before, clip.blocks)
    and (clip.extent == :whole_lines or gets_own_line(before, read_text(clip.text)))
    and (clip.has_marks or level_of(clip.text) == 0)
  if is_among_words and is_apart {
    expect_pasted(before, blocks, after)
  } else if blocks is [only] and clip.has_marks and is_among_words {
    if level_of(only.text) == level_of(line) and before.caret.offset >= marks_end(line) {
      expect_inserted(before, only.text[marks_end(only.text)..], after)
    } else {
      expect_pasted(before, blocks, after)
    }
  } else if blocks is [only] and (said(only.text).is_empty() or not said(line).is_empty()) {
    expect_inserted(before, only.text, after)
  } else if quotes_paste(before) {
    text = blocks.map(block => block.text).join("\n")
    expect_pasted(before, read_text(behind_marks(before, text)), after)
  } else {
    expect_pasted(before, blocks, after)
  }
}

// The first place in a line that has `count` bytes of words before it.
fn place_after(line: Str, count: Int) -> Int {
  var at = 0
  while ink(said(line.first_bytes(at))) < count and at < line.size { at += 1 }

  at
}

fn expect_pasted(before: Draft, pasted: [Block], after: Draft) {
  (Spot { block: index, offset }, block) = (before.caret, before.block())
  (line, words) = (block.text, said(block.text))
  is_phrase = pasted is [only] and only.kind == :prose and level_of(only.text) == 0
  if is_phrase and block.kind.wraps and not words.is_empty() {
    return expect_inserted(before, pasted[0].text, after)
  }

  left = replacement(before.blocks, index, index + 1, after.blocks)
  above = ink_up_to(after.blocks, index, after.caret) - ink(said_in(pasted))
  cut = place_after(line, above)
  head = said(line[..cut])
  tail = if head.is_empty() {
    words
  } else {
    line[cut..].words().map(word => (words[0].0, Text(word)))
  }

  expect said_in(left) == head + said_in(pasted) + tail
  expect_cursor_after(after, index, head + said_in(pasted))

  // The line is cut at the cursor, unless what's left would then be a quotation or a list item.
  if not head.is_empty() and would_mislead(line[offset..].words().list().first() else "") {
    expect_gap_near(line, said(line[..offset]).size, head.size)
  } else {
    expect head == said(line[..offset])
  }

  // Each pasted line has a line to itself, and a line that the cursor was at one end of is whole.
  lines = pasted.filter(each => each.text != "")
  kept = left.filter(each => each.text != "")
  expect kept[Int(not head.is_empty())..].starts_with(lines)
  if not words.is_empty() and (head.is_empty() or line[offset..].is_blank()) {
    expect left.has(block)
  }
}

// It has two speakers, two depths, a list, a log, and words that can't begin a row.
const message = """
  Hi > 2) é
  > - a 137. b c
  > > d > e
  > > Of
  >
  >  $ f  > g
  $ h

  1. i j
  """

fn small_message() -> List<Block> {
  var blocks = read_text(message)
  is_chosen = each(false, true)
  for edit block in blocks { block.is_chosen = is_chosen }

  blocks
}

pub fn at_each_spot(blocks: [Block]) -> List<Spot> {
  var spots = List<Spot>()
  for index, block in blocks {
    for offset in 0..=block.text.size {
      if block.text.first_bytes(offset).size == offset { spots.push(Spot { block: index, offset }) }
    }
  }

  spots
}

test "deleting any selection leaves the rest of the words as they were" {
  (blocks, field) = (small_message(), Field { width: each(8, 72), answers: true })
  is_backspace = each(true, false)
  spots = at_each_spot(blocks)
  for index, anchor in spots {
    for caret in spots[index..] {
      _ = checked_delete(Draft { blocks, anchor, caret }, field, is_backspace)
    }
  }
}

test "a key, Enter or a paste, at any spot, leaves the rest of the words as they were" {
  text = each(
    "x",
    " ",
    ">",
    "\n",
    "two words",
    "$ make\n  Killed",
    "\n> Hi\n",
    "- a\n- b",
    "- a\n  b",
    "> a\n> b",
    "> [...]",
    "03:12:44 arm-03 kernel: Out of memory 137",
  )
  (blocks, field) = (small_message(), Field { width: 8, answers: each(true, false) })
  for caret in at_each_spot(blocks) {
    _ = checked_input(Draft { blocks, anchor: caret, caret }, field, text)
  }
}

test "a long line of a log or a table is a row, from wherever it's pasted into a paragraph" {
  line = each(
    "$ make -j8 -k all check install DESTDIR=/tmp/stage",
    "  at farm.Worker.renewLeaseOrDie(Worker.java:41)",
    "> > [4127/9000] Linking CXX executable bin/worker",
    "| 構築構築構築構築 | 失敗失敗失敗失敗失敗 |",
    "arm-03\t\t\tdown\t\t137",
  )
  var source = Draft(read_text(line))
  source.anchor.offset = 0
  clip: Clip? = if each(false, true) { clip_selection(source, line) } else { none }
  (blocks, field) = (small_message(), Field { width: 8, answers: each(true, false) })
  for caret in at_each_spot(blocks) {
    if not blocks[caret.block].kind.wraps or blocks[caret.block].is_wordless() { continue }
    after = checked_input(Draft { blocks, anchor: caret, caret }, field, line, clip: clip)
    expect lay_out(after.blocks, field.width).text.lines().has(line)
  }
}

// Each character of the words, at its depth. A space may take the place of a deleted quote mark.
fn letters(blocks: [Block]) -> List<(Int, Char)> {
  said_in(blocks).flat_map(((level, word)) => word.chars.map(char => (level, char)))
}

test "in the writer's own lines, deleting what Enter put in loses nothing that was there" {
  var blocks = small_message()
  for edit block in blocks { block.is_by_writer = true }

  field = Field { width: 8, answers: true }
  for caret in at_each_spot(blocks) {
    // In a margin, Enter leaves the line whole or ends a quotation.
    if said(blocks[caret.block].text[..caret.offset]).is_empty() { continue }
    var draft = checked_input(Draft { blocks, anchor: caret, caret }, field, "\n")
    draft.anchor = Spot { ..caret, offset: draft.blocks[caret.block].text.size }
    expect letters(checked_delete(draft, field, true).blocks) == letters(blocks)
  }
}

test "Enter inside a line of a log or a table, and then Backspace, gives that line back" {
  line = each(
    kernel_line,
    "| arm-03 | down |",
    "Checking that the linker has room on each of the builders that are in the rack ... ok",
  )
  blocks = read_text("{each("", line)}\n{line}\nThat is the third time this week.")
  expect not blocks[1].kind.wraps

  field = Field { width: 72, answers: true }
  for offset in 0..=line.size {
    caret = Spot { block: 1, offset }
    parted = checked_input(Draft { blocks, anchor: caret, caret }, field, "\n")
    expect checked_delete(parted, field, true).blocks.map(block => (block.text, block.kind))
      == blocks.map(block => (block.text, block.kind))
  }
}

const quote_marks: List<Text> = ["> ", ">", "> > ", ">>"]

test "Enter inside a quoted line, and then Backspace, gives that line back" {
  marks = each(quote_marks)
  line = marks + each("It is réd.  Could you look?", "$ make  all", "| arm-03 | down |")
  blocks = read_text("{each("", "> Hi.", "{marks}$ ls\n{marks}")}\n{line}\n\n> Bye.")
  index = blocks.size - 3

  field = Field { width: each(12, 72), answers: false }
  for caret in at_each_spot(blocks) {
    if caret.block != index or not marks.size < caret.offset < line.size { continue }
    parted = checked_input(Draft { blocks, anchor: caret, caret }, field, "\n")
    expect checked_delete(parted, field, true).blocks.map(block => (block.text, block.kind))
      == blocks.map(block => (block.text, block.kind))
  }
}

// The lines and their kinds, and the cursor, after Backspace at the start of the second's words.
fn backspaced(marks: Str, above: Str, line: Str) -> (List<(Text, Kind)>, Spot) {
  caret = Spot { block: 1, offset: marks.size }
  before = Draft { blocks: read_text("{marks}{above}\n{marks}{line}"), anchor: caret, caret }
  after = checked_delete(before, Field { width: 72, answers: true }, true)
  (
    after.blocks.map(block => (Text(block.text[marks.size..]), block.kind)),
    Spot { ..after.caret, offset: after.caret.offset - marks.size },
  )
}

test "Backspace joins two quoted lines just as it would if neither were quoted" {
  lines: List<Text> = ["One.", "Two. ", "- a", "$ make", "| a | b |", "-- "]
  (above, line) = (each(lines + [""]), each(lines))
  expect backspaced(each(quote_marks), above, line) == backspaced("", above, line)
}

test "whole rows keep their words and depths when they're cut, and pasted back or elsewhere" {
  (blocks, field) = (small_message(), Field { width: 8, answers: each(true, false) })
  layout = lay_out(blocks, field.width)
  text = layout.text
  for from in 0..text.size {
    if from > 0 and text[from - 1] != '\n' { continue }
    for to in from + 1..=text.size {
      if to < text.size and text[to] != '\n' and text[to - 1] != '\n' { continue }
      draft = Draft { blocks, anchor: layout.spot_at(from), caret: layout.spot_at(to) }
      clip = clip_selection(draft, text[from..to])
      elsewhere = edited(Draft([]), field, 0, 0, clip.text, :paste(clip))
      expect said_in(elsewhere.blocks) == said(clip.text)

      // That cut would join an item to a paragraph, and a paste then goes in after its marker.
      if draft.anchor.offset > 0 and draft.caret.offset == 0 and draft.block().kind == :item {
        continue
      }

      cut = edited(draft, field, from, to, "", :other)
      at = selected(cut, field).0
      expect said_in(edited(cut, field, at, at, clip.text, :paste(clip)).blocks) == said(text)
    }
  }
}
