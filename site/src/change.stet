// The browser edits the wrapped text. This works out what it did, and does that to the message.
import ./clip { Clip }
import ./draft { Draft }
import ./layout { Layout }
import ./typing { enter_clip, enter_text }

// The bytes `from..to` were replaced by `text`.
pub data Change { from: Int, to: Int, text: Text }

// Comparing the texts isn't enough, since an "l" typed into "hello" might be any of three. So the
// change is taken to end at the new cursor. If the old selection ended there too, it was replaced.
pub fn change_between(before: Str, after: Str, selection: (Int, Int), cursor: Size) -> Change {
  claim before.bytes[..result.from] + result.text.bytes + before.bytes[result.to..] == after.bytes

  kept_end = before.common_suffix(after[after.first_bytes(cursor).size..]).size
  (old_part, new_part) = (before[..before.size - kept_end], after[..after.size - kept_end])
  latest = if selection.1 == old_part.size { selection.0 } else { old_part.size }
  from = old_part.first_bytes(latest).common_prefix(new_part).size
  Change { from, to: old_part.size, text: new_part[from..] }
}

// `layout` is the draft's, from before the change. For a paste, `clip` is what was last copied
// here.
pub fn apply(
  edit draft: Draft,
  layout: Layout,
  change: Change,
  is_backspace: Bool,
  answers: Bool,
  clip: Clip? = none,
  had_selection: Bool = false,
) {
  draft.anchor = layout.spot_at(change.from)
  draft.caret = layout.spot_at(change.to)

  // A quote mark that was selected is deleted on purpose.
  takes_one_byte = is_backspace and not had_selection and change.to == change.from + 1
  if takes_one_byte and draft.can_rejoin() { return draft.rejoin() }

  // A later row's margin isn't part of the paragraph, so Backspace there deletes the space that the
  // row was broken at.
  if is_backspace and change.from < change.to and draft.anchor == draft.caret {
    draft.anchor.offset -= 1
  }

  if clip is some(copied) and copied.text == change.text {
    enter_clip(edit draft, copied, answers)
  } else {
    enter_text(edit draft, change.text, answers)
  }
}
