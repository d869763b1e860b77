// Takes a key, Enter or a paste at the cursor, after making room for it.
import ./answer { open_answer }
import ./clip { Clip }
import ./deletion { delete_selection }
import ./draft { Draft, spares_the_rest }
import ./enter { break_line }
import ./paste { put_in }

// Puts `text` in place of the selection. If `answers` is true, it never goes inside a quotation.
pub fn enter_text(edit draft: Draft, text: Str, answers: Bool) {
  claim spares_the_rest(draft, old draft)

  delete_selection(edit draft)
  if text.is_empty() { return }
  if answers and draft.block().is_quotation() {
    open_answer(edit draft)

    // A space or Enter only asks for the gap.
    if text.is_blank() { return }
  }

  if text == "\n" { break_line(edit draft) } else { put_in(edit draft, :foreign(text)) }
}

// The same for blocks that were copied from the editor itself, and so seldom need guessing at.
pub fn enter_clip(edit draft: Draft, clip: Clip, answers: Bool) {
  require not clip.blocks.is_empty()
  claim spares_the_rest(draft, old draft)

  delete_selection(edit draft)
  if answers and draft.block().is_quotation() { open_answer(edit draft) }
  put_in(edit draft, :copied(clip))
}
