// Generated messages and sessions, checked against the brief's rules by code that shares nothing
// with the editor's.
import ./change { Change, apply }
import ./clip { clip_selection }
import ./draft { Draft }
import ./layout { lay_out }
import ./overrule { Ruling, can_join_above, overrule }
import ./quoting { Direction, requote_selection }
import ./reader { read_text }
import ./samples
import ./sections { section, spans }

const margins: List<Text> = ["", "", "> ", "> > ", ">>", "  ", ">   ", "\t"]

const vocabulary: List<Text> = [
  "the",
  "linker",
  "ran",
  "out",
  "of",
  "memory",
  "Again.",
  "why?",
  "naïve",
  "構築",
  "-",
  "137.",
  "2)",
  ">",
  ">=8",
  "$",
  "|",
  "--",
  "03:12:44",
  "ERROR",
  "",
  "\t",
  "https://ci.example/nightly/4127/log",
  "on all of the arm64 builders that we have had since last year",
]

const margin_bytes = ascii_set("> \t")

// The sizes are bounded only to keep these tests quick.
data Line { margin: u8, words: List<u8> } where words.size <= 30

type Lines = List<Line> where it.size <= 12

fn text_of(lines: [Line]) -> Text {
  lines
    .map(
      line => margins[line.margin % margins.size]
        + line.words.map(word => vocabulary[word % vocabulary.size]).join(" ")
    )
    .join("\n")
}

// Each word of a text, with the number of quote marks that its line begins with.
fn said(text: Str) -> List<(Int, Text)> {
  var found = List<(Int, Text)>()
  for line in text.split('\n') {
    rest = line.trim_start_chars(margin_bytes)
    for word in rest.words() { found.push((line.count(">") - rest.count(">"), word)) }
  }

  found
}

fn just_words(text: Str) -> List<Text> { said(text).map(((_, word)) => word) }

fn item_count(text: Str) -> Int {
  text.lines().count(line => just_words(line).first() is some("-" | "137." | "2)"))
}

test "pasted text comes out with the same words, and only scraps change depth" (
  lines: Lines,
  width: u8,
) {
  text = text_of(lines)
  blocks = read_text(text)
  shown = lay_out(blocks, Int(width) % 67 + 30).text
  expect just_words(shown) == just_words(text)
  if not blocks.any(block => block.is_mended()) { expect said(shown) == said(text) }
  expect item_count(shown) <= item_count(text)
  for block in blocks {
    if not block.kind.wraps {
      expect text.split_text("\n").has(block.text) and shown.split_text("\n").has(block.text)
    }
  }
}

// With a full line above each few short ones, many of these have scraps, and some have several.
data Tail { level: u8, word: u8 }

type Tails = List<Tail> where it.size <= 3
type Thread = List<Tails> where it.size <= 6

test "a word has changed its depth just if it's highlighted" (thread: Thread, width: u8) {
  var text = ""
  for tails in thread {
    text.add("> > > {vocabulary[vocabulary.size - 1]}\n")
    for tail in tails {
      text.add("{"> ".repeat(tail.level % 5)}{vocabulary[tail.word % vocabulary.size]}\n")
    }
  }

  blocks = read_text(text)
  layout = lay_out(blocks, Int(width) % 67 + 30)
  expect just_words(layout.text) == just_words(text)

  // This is the screen with a "~" after each highlighted word.
  var marked = ""
  for row in spans(blocks).flat_map(span => section(blocks, layout, span).rows) {
    for piece in row.pieces {
      marked.add(
        if piece.ink == :mended {
          piece.text.words().map(word => "{word}~").join(" ")
        } else {
          piece.text
        }
      )
    }

    marked.add("\n")
  }

  pasted = said(text)
  for index, (level, word) in said(marked) {
    expect word.ends_with("~") == (level != pasted[index].0)
  }
}

type Step =
  | key(word: u8)
  | enter
  | backspace
  | paste(Lines)
  | duplicate
  | select(from: u16, size: u8)
  | resize(u8)
  | rule(Ruling)
  | requote(Direction)

type Session = List<Step> where it.size <= 25

// How many bytes of words come before the cursor, on the screen.
fn ink_before_cursor(draft: Draft, width: Int) -> Int {
  layout = lay_out(draft.blocks, width)
  just_words(layout.text[..layout.position(draft.caret)]).sum(word => word.size)
}

fn take_step(edit draft: Draft, edit width: Int, step: Step) {
  layout = lay_out(draft.blocks, width)
  (start, end) = draft.selection()
  (from, to) = (layout.position(start), layout.position(end))
  ink = ink_before_cursor(draft, width)
  match step {
    :key(word) => apply(
      edit draft,
      layout,
      Change { from, to, text: vocabulary[word % vocabulary.size] + " " },
      false,
      true,
    )
    :enter => apply(edit draft, layout, Change { from, to, text: "\n" }, false, true)
    :paste(lines) =>
      apply(edit draft, layout, Change { from, to, text: text_of(lines) }, false, true)
    :duplicate => {
      clip = clip_selection(draft, layout.text[from..to])
      if from < to {
        apply(edit draft, layout, Change { from: to, to, text: clip.text }, false, true, clip: clip)
      }
    }
    :backspace => {
      back = if from < to { from } else { layout.text.first_bytes(max(from - 1, 0)).size }
      apply(edit draft, layout, Change { from: back, to, text: "" }, true, true)
    }
    :select(at, size) => {
      anchor = Int(at) * 37 % (layout.text.size + 1)
      draft.anchor = layout.spot_at(layout.text.first_bytes(anchor).size)
      draft.caret = layout.spot_at(layout.text.first_bytes(anchor + size).size)
    }
    :resize(columns) => width = Int(columns) % 67 + 30
    :requote(direction) => requote_selection(edit draft, direction)
    :rule(ruling) => {
      span =
        spans(draft.blocks).first_where(each => each.has(draft.caret.block)) else panic("no span")
      is_offered = ruling != :join_above or can_join_above(draft.blocks, span.first)
      if is_offered and not draft.block().is_blank() { overrule(edit draft, span, ruling, width) }
    }
  }

  if step is :resize(_) | :requote(_) | :rule(_) {
    expect just_words(lay_out(draft.blocks, width).text) == just_words(layout.text)
    expect ink_before_cursor(draft, width) == ink
  }
}

test "through any session, rewrapping and overruling keep the words and the cursor" (
  steps: Session,
) {
  set_time_limit(120s)
  var draft = Draft(read_text(samples.thread)), width = 72
  for step in steps { take_step(edit draft, edit width, step) }

  layout = lay_out(draft.blocks, width)
  rows = spans(draft.blocks).flat_map(span => section(draft.blocks, layout, span).rows)
  expect rows.map(row => row.pieces.map(piece => piece.text).join(""))
    == layout.text.split('\n').map(line => Text(line))
}

test "an answer that's typed anywhere in a thread is the only thing that changes" {
  blocks = read_text(samples.thread)
  layout = lay_out(blocks, 72)
  at = each(34..=layout.text.size)
  var draft = Draft(blocks)
  apply(edit draft, layout, Change { from: at, to: at, text: "~" }, false, true)
  after = said(lay_out(draft.blocks, 72).text)
  expect after.filter(((_, word)) => word == "~") == [(0, "~")]
  expect after.filter(((_, word)) => word != "~") == said(layout.text)
}
