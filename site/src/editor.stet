// The message that's being written, and all that can be done to it.
import ./change { apply, change_between }
import ./draft { Draft }
import ./layout { lay_out }
import ./reader { read_text }
import ./samples
import ./sections { spans }

pub const narrowest = 30
pub const widest = 96

pub type Width = Int where narrowest <= it <= widest

pub var draft = Draft(read_text(samples.thread))
pub var width: Width = 72

// This goes up whenever the field's selection has to be set from the draft's.
pub var revision = 0

// These are apart from the draft, so that moving the cursor doesn't lay the message out again.
pub live blocks = @draft.blocks
pub live laid_out = lay_out(@blocks, @width)
pub live section_spans = spans(@blocks)
pub live cursor_place = @laid_out.place(@draft.caret)

pub fn set_width(columns: Width) {
  @width = columns
  @revision += 1
}

// The person has moved the selection to these positions in the text.
pub fn select(anchor: Int, caret: Int) {
  @draft.anchor = @laid_out.spot_at(anchor)
  @draft.caret = @laid_out.spot_at(caret)
}

// The person has edited the field, which now holds `text`. `input_type` is the browser's name for
// what they did.
pub fn take_input(text: Str, selection_start: Size, cursor: Size, input_type: Str) {
  layout = copy @laid_out
  change = change_between(layout.text, text, selection_start, cursor)
  apply(edit @draft, layout, change, input_type.ends_with("Backward"), true)
  @revision += 1
}
