// The clipboard holds rows, with their line breaks and quote marks. So that a phrase which is cut
// and pasted back doesn't bring those along, the editor remembers the blocks behind what was
// copied.
import ./block { Block }
import ./draft { Draft }
import ./line { depth, is_bare, quote }

// It `has_marks` if the selection took in the quote marks before its first word. If not, a ">" at
// its start is a word. It `is_partial` if it left out some words of the lines that it touched.
pub data Clip { text: Text, blocks: List<Block>, has_marks: Bool, is_partial: Bool }

// `text` is what the browser copies, which is the selected part of the wrapped text.
pub fn clip_selection(draft: Draft, text: Str) -> Clip {
  (from, to) = draft.selection()
  first = draft.blocks[from.block].text
  is_at_word = from.offset >= quote(first).size and depth(first[from.offset..]) > 0
  has_marks = depth(text) > 0 and not is_at_word
  is_partial =
    not is_bare(first[..from.offset]) or not draft.blocks[to.block].text[to.offset..].is_blank()

  var blocks = List<Block>()
  for index in from.block..=to.block {
    line = draft.blocks[index].text
    start = if index == from.block { from.offset } else { 0 }
    end = if index == to.block { to.offset } else { line.size }

    // A phrase alone is just words. With its marks, or in a longer passage, it's still a quotation.
    is_quoted = has_marks or from.block < to.block
    marks = if is_quoted and start >= quote(line).size { quote(line) } else { "" }
    blocks.push(draft.rewritten(index, marks + line[start..end]))
  }

  Clip { text, blocks, has_marks, is_partial }
}
