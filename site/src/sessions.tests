// Generated sessions.
import ./change { Change, apply }
import ./clip { clip_selection }
import ./draft { Draft }
import ./drawn { Lines, just_words, text_of, vocabulary }
import ./layout { lay_out }
import ./overrule { Ruling, can_join_above, overrule }
import ./quoting { Direction, requote_selection }
import ./reader { read_text }
import ./samples
import ./sections { section, spans }

type Step =
  | key(word: u8)
  | enter
  | backspace
  | paste(Lines)
  | duplicate
  | select(from: u16, size: u8)
  | resize(u8)
  | rule(Ruling)
  | requote(Direction)

type Session = List<Step> where it.size <= 25

// How many bytes of words come before the cursor, on the screen.
fn ink_before_cursor(draft: Draft, width: Int) -> Int {
  layout = lay_out(draft.blocks, width)
  just_words(layout.text[..layout.position(draft.caret)]).sum(word => word.size)
}

fn take_step(edit draft: Draft, edit width: Int, step: Step) {
  layout = lay_out(draft.blocks, width)
  (start, end) = draft.selection()
  (from, to) = (layout.position(start), layout.position(end))
  ink = ink_before_cursor(draft, width)
  match step {
    :key(word) => apply(
      edit draft,
      layout,
      Change { from, to, text: vocabulary[word % vocabulary.size] + " " },
      false,
      true,
    )
    :enter => apply(edit draft, layout, Change { from, to, text: "\n" }, false, true)
    :paste(lines) =>
      apply(edit draft, layout, Change { from, to, text: text_of(lines) }, false, true)
    :duplicate => {
      clip = clip_selection(draft, layout.text[from..to])
      if from < to {
        apply(edit draft, layout, Change { from: to, to, text: clip.text }, false, true, clip: clip)
      }
    }
    :backspace => {
      back = if from < to { from } else { layout.text.first_bytes(max(from - 1, 0)).size }
      apply(edit draft, layout, Change { from: back, to, text: "" }, true, true)
    }
    :select(at, size) => {
      anchor = Int(at) * 37 % (layout.text.size + 1)
      draft.anchor = layout.spot_at(layout.text.first_bytes(anchor).size)
      draft.caret = layout.spot_at(layout.text.first_bytes(anchor + size).size)
    }
    :resize(columns) => width = Int(columns) % 67 + 30
    :requote(direction) => requote_selection(edit draft, direction)
    :rule(ruling) => {
      span =
        spans(draft.blocks).first_where(each => each.has(draft.caret.block)) else panic("no span")
      is_offered = ruling != :join_above or can_join_above(draft.blocks, span.first)
      if is_offered and not draft.block().is_blank() { overrule(edit draft, span, ruling, width) }
    }
  }

  if step is :resize(_) | :requote(_) | :rule(_) {
    expect just_words(lay_out(draft.blocks, width).text) == just_words(layout.text)
    expect ink_before_cursor(draft, width) == ink
  }
}

test "through any session, rewrapping and overruling keep the words and the cursor" (
  steps: Session,
) {
  set_time_limit(120s)
  var draft = Draft(read_text(samples.thread)), width = 72
  for step in steps { take_step(edit draft, edit width, step) }

  layout = lay_out(draft.blocks, width)
  rows = spans(draft.blocks).flat_map(span => section(draft.blocks, layout, span).rows)
  expect rows.map(row => row.pieces.map(piece => piece.text).join(""))
    == layout.text.split('\n').map(line => Text(line))
}
