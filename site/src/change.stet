// The browser edits the wrapped text. This works out what it did, and does that to the message.
import ./backspace { backspace }
import ./clip { Clip }
import ./draft { Draft }
import ./layout { Layout }
import ./typing { enter_clip, enter_text }

// The bytes `from..to` were replaced by `text`.
pub data Change { from: Int, to: Int, text: Text }

// Comparing the texts isn't enough, since an "l" typed into "hello" might be any of three. So the
// change is taken to end at the new cursor. If the old selection ended there too, it was replaced.
pub fn change_between(before: Str, after: Str, selection: (Int, Int), cursor: Size) -> Change {
  claim before.bytes[..result.from] + result.text.bytes + before.bytes[result.to..] == after.bytes

  kept_end = before.common_suffix(after[after.first_bytes(cursor).size..]).size
  (old_part, new_part) = (before[..before.size - kept_end], after[..after.size - kept_end])
  latest = if selection.1 == old_part.size { selection.0 } else { old_part.size }
  from = old_part.first_bytes(latest).common_prefix(new_part).size
  Change { from, to: old_part.size, text: new_part[from..] }
}

// How the writer made a change, where that matters.
pub type Gesture =
  | backspace(had_selection: Bool)
  // The clip is what was last copied here, which may not be what's on the clipboard now.
  | paste(Clip)
  | other

// `layout` is the draft's, from before the change.
pub fn apply(edit draft: Draft, layout: Layout, change: Change, gesture: Gesture, answers: Bool) {
  draft.anchor = layout.spot_at(change.from)
  draft.caret = layout.spot_at(change.to)
  match gesture {
    :backspace(had_selection) if change.text.is_empty() =>
      backspace(edit draft, change.to - change.from, had_selection)
    :paste(clip) if clip.text == change.text => enter_clip(edit draft, clip, answers)
    else => enter_text(edit draft, change.text, answers)
  }
}
