import ./block { Block }
import ./draft { Draft }
import ./layout { Spot, lay_out }
import ./overrule { Ruling, can_join_above }
import ./reader { read_text }
import ./saved { narrowest, widest }
import ./span { Span, spans }
import ./typing { enter_text }

pub const kernel_line =
  "03:12:44 arm-03 kernel: Out of memory: Killed process 88213 (ld.lld) total-vm:99887766kB"

// It's so long that a mail program may have ended it for want of room, and it stops in
// mid-sentence.
pub const full = "The linker ran out of memory on all of the arm64 builders last"

// Makes a generated number into one of the widths that the ruler offers.
pub fn ruler_width(pick: u8) -> Int { narrowest + Int(pick) % (widest - narrowest + 1) }

// Makes a draft whose cursor is at "‸", or whose selection lies between two of them. Each line of
// `marked` has to be a block of its own.
pub fn draft_of(marked: Str) -> Draft {
  parts = marked.split_text("‸")
  text = parts.join("")
  blocks = read_text(text)
  layout = lay_out(blocks, 1000)
  expect layout.text == text
  anchor = layout.spot_at(parts[0].size)
  Draft { blocks, anchor, caret: layout.spot_at(text.size - parts[parts.size - 1].size) }
}

// A draft's text, with "‸" at its cursor.
pub fn shown(draft: Draft, width: Int = 1000) -> Text {
  layout = lay_out(draft.blocks, width)
  at = layout.position(draft.caret)
  "{layout.text[..at]}‸{layout.text[at..]}"
}

pub fn at_each_spot(blocks: [Block]) -> List<Spot> {
  var spots = List<Spot>()
  for index, block in blocks {
    for offset in 0..=block.text.size {
      if block.text.first_bytes(offset).size == offset { spots.push(Spot { block: index, offset }) }
    }
  }

  spots
}

// Presses each key in turn. If `answers` is true, Split quotes is on.
pub fn type_into(edit draft: Draft, keys: Str, answers: Bool = false) {
  for key in keys.chars { enter_text(edit draft, "{key}", answers) }
}

// The passage that the margin's menu rules on from a block, or none if it can't make that ruling
// there. Unlike the menu, this lets through a ruling that would have nothing to take back.
pub fn passage_to_rule(blocks: [Block], index: Size, ruling: Ruling) -> Span? {
  if blocks[index].is_wordless() or ruling == :join_above and not can_join_above(blocks, index) {
    return none
  }

  spans(blocks).first_where(span => span.has(index)) else panic("every block is in a passage")
}

// The text of each block that `text` is read as.
pub fn texts(text: Str) -> List<Text> { read_text(text).map(block => block.text) }

// What shows once `text` has been pasted into an empty message.
pub fn rewrapped(text: Str, width: Int = 72) -> Text { lay_out(read_text(text), width).text }

// The margin marks that it gets, from the top.
pub fn marks_of(text: Str) -> Text {
  blocks = read_text(text)
  firsts = spans(blocks).map(span => blocks[span.first]).filter(block => not block.is_wordless())
  firsts.map(block => if block.is_mended() { "mended" } else { block.kind.name }).join(" ")
}
