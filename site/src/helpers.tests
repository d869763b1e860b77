import ./draft { Draft }
import ./layout { lay_out }
import ./reader { read_text }
import ./span { spans }

pub const kernel_line =
  "03:12:44 arm-03 kernel: Out of memory: Killed process 88213 (ld.lld) total-vm:99887766kB"

// Makes a draft whose cursor is at "‸", or whose selection lies between two of them. Each line of
// `marked` has to be a block of its own.
pub fn draft_of(marked: Str) -> Draft {
  parts = marked.split_text("‸")
  text = parts.join("")
  blocks = read_text(text)
  layout = lay_out(blocks, 1000)
  expect layout.text == text
  anchor = layout.spot_at(parts[0].size)
  Draft { blocks, anchor, caret: layout.spot_at(text.size - parts[parts.size - 1].size) }
}

// A draft's text, with "‸" at its cursor.
pub fn shown(draft: Draft, width: Int = 1000) -> Text {
  layout = lay_out(draft.blocks, width)
  at = layout.position(draft.caret)
  "{layout.text[..at]}‸{layout.text[at..]}"
}

// What shows once `text` has been pasted into an empty message.
pub fn rewrapped(text: Str, width: Int = 72) -> Text { lay_out(read_text(text), width).text }

// The margin marks that it gets, from the top.
pub fn marks_of(text: Str) -> Text {
  blocks = read_text(text)
  firsts = spans(blocks).map(span => blocks[span.first]).filter(block => not block.is_wordless())
  firsts.map(block => if block.is_mended() { "mended" } else { block.kind.name }).join(" ")
}
