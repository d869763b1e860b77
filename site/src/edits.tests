// Tries each edit at every place in a small message, against the models of deleting and of input.
import ./block { Block, Kind }
import ./clip { Clip, clip_selection }
import ./deletion_model { checked_delete }
import ./draft { Draft }
import ./drawn { letters, said, said_in }
import ./edit_helpers { Field, edited, selected }
import ./helpers { at_each_spot, kernel_line }
import ./input_model { checked_input }
import ./layout { Spot, lay_out }
import ./reader { read_text }

// It has two speakers, two depths, a list, a log, and words that can't begin a row.
const message = """
  Hi > 2) é
  > - a 137. b c
  > > d > e
  > > Of
  >
  >  $ f  > g
  $ h

  1. i j
  """

fn small_message() -> List<Block> {
  var blocks = read_text(message)
  is_chosen = each(false, true)
  for edit block in blocks { block.is_chosen = is_chosen }

  blocks
}

test "deleting any selection leaves the rest of the words as they were" {
  (blocks, field) = (small_message(), Field { width: each(8, 72), answers: true })
  is_backspace = each(true, false)
  spots = at_each_spot(blocks)
  for index, anchor in spots {
    for caret in spots[index..] {
      _ = checked_delete(Draft { blocks, anchor, caret }, field, is_backspace)
    }
  }
}

test "a key, Enter or a paste, at any spot, leaves the rest of the words as they were" {
  text = each(
    "x",
    " ",
    ">",
    "\n",
    "two words",
    "$ make\n  Killed",
    "\n> Hi\n",
    "- a\n- b",
    "- a\n  b",
    "> a\n> b",
    "> [...]",
    "03:12:44 arm-03 kernel: Out of memory 137",
  )
  (blocks, field) = (small_message(), Field { width: 8, answers: each(true, false) })
  for caret in at_each_spot(blocks) {
    _ = checked_input(Draft { blocks, anchor: caret, caret }, field, text)
  }
}

test "a long line of a log or a table is a row, from wherever it's pasted into a paragraph" {
  line = each(
    "$ make -j8 -k all check install DESTDIR=/tmp/stage",
    "  at farm.Worker.renewLeaseOrDie(Worker.java:41)",
    "> > [4127/9000] Linking CXX executable bin/worker",
    "| 構築構築構築構築 | 失敗失敗失敗失敗失敗 |",
    "arm-03\t\t\tdown\t\t137",
  )
  var source = Draft(read_text(line))
  source.anchor.offset = 0
  clip: Clip? = if each(false, true) { clip_selection(source, line) } else { none }
  (blocks, field) = (small_message(), Field { width: 8, answers: each(true, false) })
  for caret in at_each_spot(blocks) {
    if not blocks[caret.block].kind.wraps or blocks[caret.block].is_wordless() { continue }
    after = checked_input(Draft { blocks, anchor: caret, caret }, field, line, clip: clip)
    expect lay_out(after.blocks, field.width).text.lines().has(line)
  }
}

test "in the writer's own lines, deleting what Enter put in loses nothing that was there" {
  var blocks = small_message()
  for edit block in blocks { block.is_by_writer = true }

  field = Field { width: 8, answers: true }
  for caret in at_each_spot(blocks) {
    // In a margin, Enter leaves the line whole or ends a quotation.
    if said(blocks[caret.block].text[..caret.offset]).is_empty() { continue }
    var draft = checked_input(Draft { blocks, anchor: caret, caret }, field, "\n")
    draft.anchor = Spot { ..caret, offset: draft.blocks[caret.block].text.size }
    expect letters(checked_delete(draft, field, true).blocks) == letters(blocks)
  }
}

test "Enter inside a line of a log or a table, and then Backspace, gives that line back" {
  line = each(
    kernel_line,
    "| arm-03 | down |",
    "Checking that the linker has room on each of the builders that are in the rack ... ok",
  )
  blocks = read_text("{each("", line)}\n{line}\nThat is the third time this week.")
  expect not blocks[1].kind.wraps

  field = Field { width: 72, answers: true }
  for offset in 0..=line.size {
    caret = Spot { block: 1, offset }
    parted = checked_input(Draft { blocks, anchor: caret, caret }, field, "\n")
    expect checked_delete(parted, field, true).blocks.map(block => (block.text, block.kind))
      == blocks.map(block => (block.text, block.kind))
  }
}

const quote_marks: List<Text> = ["> ", ">", "> > ", ">>"]

test "Enter inside a quoted line, and then Backspace, gives that line back" {
  marks = each(quote_marks)
  line = marks + each("It is réd.  Could you look?", "$ make  all", "| arm-03 | down |")
  blocks = read_text("{each("", "> Hi.", "{marks}$ ls\n{marks}")}\n{line}\n\n> Bye.")
  index = blocks.size - 3

  field = Field { width: each(12, 72), answers: false }
  for caret in at_each_spot(blocks) {
    if caret.block != index or not marks.size < caret.offset < line.size { continue }
    parted = checked_input(Draft { blocks, anchor: caret, caret }, field, "\n")
    expect checked_delete(parted, field, true).blocks.map(block => (block.text, block.kind))
      == blocks.map(block => (block.text, block.kind))
  }
}

// The lines and their kinds, and the cursor, after Backspace at the start of the second's words.
fn backspaced(marks: Str, above: Str, line: Str) -> (List<(Text, Kind)>, Spot) {
  caret = Spot { block: 1, offset: marks.size }
  before = Draft { blocks: read_text("{marks}{above}\n{marks}{line}"), anchor: caret, caret }
  after = checked_delete(before, Field { width: 72, answers: true }, true)
  (
    after.blocks.map(block => (Text(block.text[marks.size..]), block.kind)),
    Spot { ..after.caret, offset: after.caret.offset - marks.size },
  )
}

test "Backspace joins two quoted lines just as it would if neither were quoted" {
  lines: List<Text> = ["One.", "Two. ", "- a", "$ make", "| a | b |", "-- "]
  (above, line) = (each(lines + [""]), each(lines))
  expect backspaced(each(quote_marks), above, line) == backspaced("", above, line)
}

test "whole rows keep their words and depths when they're cut, and pasted back or elsewhere" {
  (blocks, field) = (small_message(), Field { width: 8, answers: each(true, false) })
  layout = lay_out(blocks, field.width)
  text = layout.text
  for from in 0..text.size {
    if from > 0 and text[from - 1] != '\n' { continue }
    for to in from + 1..=text.size {
      if to < text.size and text[to] != '\n' and text[to - 1] != '\n' { continue }
      draft = Draft { blocks, anchor: layout.spot_at(from), caret: layout.spot_at(to) }
      clip = clip_selection(draft, text[from..to])
      elsewhere = edited(Draft([]), field, 0, 0, clip.text, :paste(clip))
      expect said_in(elsewhere.blocks) == said(clip.text)

      // That cut would join an item to a paragraph, and a paste then goes in after its marker.
      if draft.anchor.offset > 0 and draft.caret.offset == 0 and draft.block().kind == :item {
        continue
      }

      cut = edited(draft, field, from, to, "", :other)
      at = selected(cut, field).0
      expect said_in(edited(cut, field, at, at, clip.text, :paste(clip)).blocks) == said(text)
    }
  }
}
