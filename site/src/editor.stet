// The message that's being written, and all that can be done to it.
import storage
import extra/undo
import widgets/toasts
import ./change { Gesture, apply, change_between }
import ./clip { Clip, clip_selection }
import ./cuts { cuts_between, reach_of }
import ./draft { Draft }
import ./layout { Spot, lay_out }
import ./overrule { Ruling, overrule }
import ./quoting { Direction, requote_selection }
import ./reader { read_text }
import ./reply { reply_to }
import ./samples
import ./saved { Saved, Width }
import ./span { Span, spans }
import ./trim { trim_between }

live saved = storage.slot<Saved?>("message", none, on.outside_change: adopt_saved())

pub var draft = Draft(@saved.value?.blocks else read_text(samples.thread))
pub var width: Width = @saved.value?.width else first_width()

// Whether typing in a quotation splits it. If not, it edits the quotation.
pub var answers = true

pub var history = undo.History<Draft>.new(max_steps: 300)

// Keys that do the same thing, each where the last left off, are undone together.
data Burst { input_type: Text, caret: Spot }

var burst: Burst? = none
var last_copied: Clip? = none

// This goes up whenever the field's selection has to be set from the draft's.
pub var revision = 0

// Whether the latest change was at the cursor, so that the sheet should scroll to show that.
pub var is_at_cursor = false

// These are apart from the draft, so that moving the cursor doesn't lay the message out again.
pub live blocks = @draft.blocks
pub live laid_out = lay_out(@blocks, @width)
pub live passages = spans(@blocks)

pub live cursor_span = @passages.first_where(span => span.has(@draft.caret.block))
  else panic("every block is in a passage")

// The reach is a value of its own, so that moving the cursor in a long log doesn't read it again.
live reach = reach_of(@draft, @cursor_span)
pub live can_trim = not cuts_between(@blocks, @reach.0, @reach.1).is_empty()

pub live is_empty = @laid_out.text.is_blank()
pub live cursor_place = @laid_out.place(@draft.caret)

// Mail is usually 72 columns wide, but a phone can't show that many.
fn first_width() -> Width {
  if Window.size().0 < 700 { 38 } else { 72 }
}

pub fn set_width(columns: Width) {
  @width = columns
  settle()
  @is_at_cursor = false
}

// The person has moved the selection to these positions in the text.
pub fn select(anchor: Int, caret: Int) {
  @draft.anchor = @laid_out.spot_at(anchor)
  @draft.caret = @laid_out.spot_at(caret)
}

pub fn note_copy(from: Int, to: Int) {
  if from < to {
    @last_copied = clip_selection(@draft, @laid_out.text[from..to])
  }
}

// The person has edited the field, which now holds `text`. `input_type` is the browser's name for
// what they did.
pub fn take_input(text: Str, selection: (Int, Int), cursor: Size, input_type: Str) {
  change = change_between(@laid_out.text, text, selection, cursor)
  is_key = input_type is "insertText" | "deleteContentBackward" | "deleteContentForward"
  goes_on = is_key
    and @draft.anchor == @draft.caret
    and @burst == Burst { input_type, caret: @draft.caret }

  var next = @draft
  apply(edit next, @laid_out, change, gesture_of(input_type, selection), @answers)
  is_changed = next.blocks != @draft.blocks
  commit(next, is_new_step: not goes_on)

  // Each word is a step of its own.
  if is_changed and not change.text.ends_with(" ") {
    @burst = Burst { input_type, caret: @draft.caret }
  }
}

fn gesture_of(input_type: Str, selection: (Int, Int)) -> Gesture {
  if input_type.ends_with("Backward") { return :backspace(selection.0 < selection.1) }
  if input_type == "insertFromPaste" and @last_copied is some(clip) { :paste(clip) } else { :other }
}

pub fn rule(span: Span, ruling: Ruling) {
  var next = @draft
  overrule(edit next, span, ruling, @width)
  commit(next)
  @is_at_cursor = false
}

pub fn requote(direction: Direction) {
  var next = @draft
  requote_selection(edit next, direction)
  commit(next)
}

// The cursor starts at the top, where the reading does.
pub fn start_with(text: Str) {
  var next = Draft(read_text(text))
  next.move_to(0, 0)
  commit(next)
}

pub fn reply() {
  made = reply_to(@draft.blocks)
  if made.notice() is some(notice) { toasts.show(notice) }
  commit(made.draft)
}

pub fn trim_quotation() {
  var next = @draft
  trim_between(edit next, @reach.0, @reach.1)
  commit(next)
}

pub fn set_answers(is_on: Bool) { @answers = is_on }

fn commit(take next: Draft, is_new_step: Bool = true) {
  if is_new_step and next.blocks != @draft.blocks { @history.record(@draft) }
  @draft = next
  settle()
}

fn settle() {
  @burst = none
  @revision += 1
  @is_at_cursor = true
  @saved.set(Saved { blocks: @draft.blocks, width: @width })
}

// Another tab has saved. If it changed the message, Undo would erase its work, so that starts
// afresh.
fn adopt_saved() {
  newer = @saved.value else return
  if newer.blocks != @draft.blocks {
    @draft = Draft(newer.blocks)
    @history.clear()
  }

  @width = newer.width
  @is_at_cursor = false
  @burst = none
  @revision += 1
}

pub fn go_back() {
  @history.undo(edit @draft)
  settle()
}

pub fn go_forward() {
  @history.redo(edit @draft)
  settle()
}
