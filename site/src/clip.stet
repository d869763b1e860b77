// The clipboard holds rows, with their line breaks and quote marks. So that a phrase which is cut
// and pasted back doesn't bring those along, the editor remembers the blocks behind what was
// copied.
import ./block { Block }
import ./draft { Draft }
import ./line { quote }

pub data Clip { text: Text, blocks: List<Block> }

// `text` is what the browser copies, which is the selected part of the wrapped text.
pub fn clip_selection(draft: Draft, text: Str) -> Clip {
  (from, to) = draft.selection()
  var blocks = List<Block>()
  for index in from.block..=to.block {
    line = draft.blocks[index].text
    start = if index == from.block { from.offset } else { 0 }
    end = if index == to.block { to.offset } else { line.size }

    // A phrase alone is just words, but part of a longer passage is still a quotation.
    marks = if from.block < to.block and start >= quote(line).size { quote(line) } else { "" }
    blocks.push(draft.rewritten(index, marks + line[start..end]))
  }

  Clip { text, blocks }
}
