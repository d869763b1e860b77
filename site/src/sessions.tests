// Generated sessions. Each step is checked for what it does, and then so are the whole screen and
// what would be sent.
import ./block { Block }
import ./clip { clip_selection }
import ./deletion_model { checked_delete }
import ./draft { Draft }
import ./drawn {
  Lines, ink, is_bullet, just_words, level_of, said, said_in, text_of, vocabulary, words_start,
}
import ./edit_helpers { Field, ink_up_to, replacement, selected }
import ./helpers { passage_to_rule, ruler_width }
import ./input_model { checked_input }
import ./layout { Layout, Spot, lay_out }
import ./overrule { Ruling, overrule }
import ./quoting { Direction, requote_selection }
import ./reader { read_text }
import ./samples
import ./sections { section }
import ./sent { sent_text }
import ./span { Span, spans }
import ./trims { checked_trim }

// A column below 0 counts from the end of its row.
data Click { row: u8, column: i8 }

data Drag { rows_down: u8, column: i8 }

type Step =
  | key(u8)
  | word(u8)
  | enter
  | backspace
  | delete
  | paste(Lines)
  | duplicate(Click)
  | toggle_answers
  | resize(u8)
  | rule(Ruling, is_one_line: Bool)
  | requote(Direction)
  | trim

// Most steps come after a click or a drag, or they'd all be at the end of the message.
data Move { click: Click?, drag: Drag?, step: Step }

type Session = List<Move> where it.size <= 25

const keys: List<Text> = ["x", " ", ">", "-", ".", "é", "2", "$", "\t"]

fn spot_of(layout: Layout, row: Int, column: Int) -> Spot {
  rows = layout.text.split_text("\n")
  text = rows[row % rows.size]
  offset = text.first_bytes(column.floor_mod(text.size + 1)).size
  layout.spot_at(rows[..row % rows.size].sum(above => above.size + 1) + offset)
}

fn expect_cursor_kept(before: Draft, after: Draft) {
  expect ink_up_to(after.blocks, 0, after.caret) == ink_up_to(before.blocks, 0, before.caret)
  expect ink_up_to(after.blocks, 0, after.anchor) == ink_up_to(before.blocks, 0, before.anchor)
}

fn checked_requote(before: Draft, direction: Direction) -> Draft {
  var after = before
  requote_selection(edit after, direction)
  expect_cursor_kept(before, after)

  (from, to) = before.selection()
  expect after.blocks.size == before.blocks.size
  for index, block in before.blocks {
    now = after.blocks[index]
    if index == from.block or from.block < index and Spot { block: index, offset: 0 } < to {
      level = max(level_of(block.text) + if direction == :deeper { 1 } else { -1 }, 0)
      expect level_of(now.text) == level and just_words(now.text) == just_words(block.text)
      expect now.kind == block.kind or block.text == ""

      // What the writer has quoted is then answered like anyone else's words.
      if level_of(block.text) == 0 and block.text != "" { expect now.is_quotation() == (level > 0) }
    } else {
      expect now == block
    }
  }

  after
}

// The lines that a block came as. One that has been edited has only its text.
fn came_as(block: Block) -> Text {
  if block.is_intact() { block.source_lines().join("\n") } else { block.text }
}

fn is_at_ink(draft: Draft) -> Bool {
  (line, offset) = (draft.block().text, draft.caret.offset)
  words_start(line) <= offset < line.size and not line[offset].is_space()
}

fn checked_ruling(before: Draft, span: Span, ruling: Ruling, width: Int) -> Draft {
  var after = before
  overrule(edit after, span, ruling, width)
  expect_cursor_kept(before, after)

  first = span.first - Int(ruling == :join_above)
  were = before.blocks[first..span.end]
  are = replacement(before.blocks, first, span.end, after.blocks)
  if are.map(block => block.text) == were.map(block => block.text) {
    expect after.caret == before.caret and after.anchor == before.anchor
  }

  // A cursor that's just before a word's character is still just before it.
  if is_at_ink(before) { expect is_at_ink(after) }

  // Whether a block is the writer's own goes by where its first word came from.
  was_by_writer = were.flat_map(block => said(block.text).map(_ => block.is_by_writer))
  for index, block in are {
    if not block.is_wordless() {
      expect block.is_by_writer == was_by_writer[said_in(are[..index]).size]
    }
  }

  came = were.map(came_as).join("\n")
  expect said(are.map(came_as).join("\n")) == said(came)
  match ruling {
    :treat_as(kind) if kind.wraps and were[0].kind.wraps => expect said_in(are) == said_in(were)
    :treat_as(_) | :unjoin => expect said_in(are) == said(came)
    :join_above =>
      expect said_in(are) == just_words(came).map(word => (level_of(were[0].text), word))
    :guess_again => expect said_in(are) == said(came) or are.any(block => block.is_mended())
  }

  if ruling is :treat_as(kind) and not kind.wraps {
    expect are.all(block => block.kind == kind)
    if not were.any(
      block => block.kind.wraps
        and (not block.is_intact() or block.sources().any(source => source.origin == :written))
    ) {
      expect are.map(block => block.text).join("\n") == came
    }
  }

  after
}

// A choice from the margin, for the cursor's passage or just its line.
fn ruled(draft: Draft, ruling: Ruling, is_one_line: Bool, width: Int) -> Draft {
  index = draft.caret.block
  passage = passage_to_rule(draft.blocks, index, ruling) else return draft
  span = if is_one_line { Span { first: index, end: index + 1 } } else { passage }
  checked_ruling(draft, span, ruling, width)
}

// The screen has the message's words and depths, its logs as they are, no item that the message
// doesn't, and the cursor where the message has it.
fn expect_shown(draft: Draft, width: Int) {
  layout = lay_out(draft.blocks, width)
  expect said(layout.text) == said_in(draft.blocks)
  expect ink(said(layout.text[..layout.position(draft.caret)]))
    == ink_up_to(draft.blocks, 0, draft.caret)

  lines = layout.text.split_text("\n")
  var top = 0
  for index, block in draft.blocks {
    rows = lines[top..top + layout.blocks[index].rows.size]
    top += rows.size
    if not block.kind.wraps { expect rows == [block.text] }
    expect rows[1..].all(row => not is_bullet(just_words(row)[0]))
    expect just_words(came_as(block)) == just_words(block.text)
  }

  painted = spans(draft.blocks).flat_map(span => section(draft.blocks, layout, span).rows)
  expect painted.map(row => row.pieces.map(piece => piece.text).join(""))
    == lines.map(line => Text(line))
}

// A slow model of how one of a block's rows is sent.
fn as_sent(row: Str, block: Block) -> Text {
  if block.kind is :log | :tabular and block.is_intact() { return row }
  keeps_one_space = just_words(block.text) == ["--"]
    and row.contains("-- ")
    and (block.kind == :signature or not block.is_chosen)
  var line = Text(row)
  while line.ends_with(" ") or line.ends_with("\t") { line.truncate(line.size - 1) }

  if keeps_one_space { "{line} " } else { line }
}

fn expect_sent(draft: Draft, width: Int) {
  layout = lay_out(draft.blocks, width)
  var lines = List<Text>()
  for index, block in draft.blocks {
    for row in layout.blocks[index].rows { lines.push(as_sent(row.text, block)) }
  }

  sent = sent_text(draft.blocks, layout)
  expect sent == lines.join("\n")
  expect sent.split_text("\n").map(line => said(line))
    == layout.text.split_text("\n").map(line => said(line))
}

fn play(blocks: [Block], moves: [Move]) {
  var draft = Draft(blocks), field = Field { width: 72, answers: true }
  for Move { click, drag, step } in moves {
    layout = lay_out(draft.blocks, field.width)
    if click is some(Click { row, column }) {
      spot = spot_of(layout, row, column)
      draft.move_to(spot.block, spot.offset)
      if drag is some(to) {
        draft.caret = spot_of(layout, Int(row) + to.rows_down % 4, to.column)
      }
    }

    match step {
      :key(key) => draft = checked_input(draft, field, keys[key % keys.size])
      :word(word) => draft = checked_input(draft, field, vocabulary[word % vocabulary.size] + " ")
      :enter => draft = checked_input(draft, field, "\n")
      :backspace | :delete => draft = checked_delete(draft, field, step == :backspace)
      :paste(lines) => draft = checked_input(draft, field, text_of(lines))
      :duplicate(target) => {
        (from, to) = selected(draft, field)
        if from == to { continue }
        clip = clip_selection(draft, layout.text[from..to])
        spot = spot_of(layout, target.row, target.column)
        draft.move_to(spot.block, spot.offset)
        draft = checked_input(draft, field, clip.text, clip: clip)
      }
      :toggle_answers => field.answers = not field.answers
      :resize(columns) => field.width = ruler_width(columns)
      :requote(direction) => draft = checked_requote(draft, direction)
      :trim => draft = checked_trim(draft)
      :rule(ruling, is_one_line) => draft = ruled(draft, ruling, is_one_line, field.width)
    }

    expect_shown(draft, field.width)
    expect_sent(draft, field.width)
  }
}

test "each step of a session in the example does its job, and leaves the rest alone" (
  moves: Session,
) {
  set_time_limit(120s)
  play(read_text(samples.thread), moves)
}

test "so does each step of one in a generated message" (lines: Lines, moves: Session) {
  set_time_limit(120s)
  play(read_text(text_of(lines)), moves)
}
