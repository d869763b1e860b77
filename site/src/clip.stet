// The clipboard holds rows, with their line breaks and quote marks. So that a phrase which is cut
// and pasted back doesn't bring those along, the editor remembers the blocks behind what was
// copied.
import ./block { Block, Kind }
import ./clues { clue_in }
import ./draft { Draft }
import ./gather { Guess }
import ./line { depth, is_wordless, quote }
import ./reader { guess_roles }

// How much was copied of the lines that a selection touched.
pub type Extent =
  // All of their words.
  | whole_lines
  // Some of the words on one line of a log or a table, and no others.
  | within_output_line
  // Any other part of them.
  | other_part

// It `has_marks` if the selection took in the quote marks before its first word. If not, a ">" at
// its start is a word.
pub data Clip { text: Text, blocks: List<Block>, has_marks: Bool, extent: Extent }

// `text` is what the browser copies, which is the selected part of the wrapped text.
pub fn clip_selection(draft: Draft, text: Str) -> Clip {
  (from, to) = draft.selection()
  first = draft.blocks[from.block].text
  is_at_word = from.offset >= quote(first).size and depth(first[from.offset..]) > 0
  has_marks = depth(text) > 0 and not is_at_word

  var blocks = List<Block>()
  for index in from.block..=to.block {
    line = draft.blocks[index].text
    start = if index == from.block { from.offset } else { 0 }
    end = if index == to.block { to.offset } else { line.size }

    // A phrase alone is just words. With its marks, or in a longer passage, it's still a quotation.
    is_quoted = has_marks or from.block < to.block
    marks = if is_quoted and start >= quote(line).size { quote(line) } else { "" }
    blocks.push(draft.rewritten(index, marks + line[start..end]))
  }

  Clip { text, blocks, has_marks, extent: extent_of(draft, blocks) }
}

// `copies` are the selected parts of the draft's blocks.
fn extent_of(draft: Draft, copies: [Block]) -> Extent {
  (from, to) = draft.selection()
  leaves_head = not is_wordless(draft.blocks[from.block].text[..from.offset])
  leaves_tail = not draft.blocks[to.block].text[to.offset..].is_blank()
  if not leaves_head and not leaves_tail { return :whole_lines }

  first = copies.find_where(block => not block.is_wordless()) else return :other_part
  index = from.block + first
  is_cut = index == from.block and leaves_head or index == to.block and leaves_tail
  has_no_more = copies[first + 1..].all(block => block.is_wordless())
  if is_cut and has_no_more and draft.blocks[index].is_log_or_table() {
    :within_output_line
  } else {
    :other_part
  }
}

// What's pasted at the draft's cursor. Words that owed their kind to something that wasn't copied
// are guessed afresh.
pub fn Clip.blocks_for(self, draft: Draft) -> List<Block> {
  // Only kinds change, so a copy keeps its lines, its words and their depth.
  claim result.size == @blocks.size
  claim every index, block in @blocks { result[index].text == block.text }

  is_stray = if @extent == :within_output_line and draft.block().is_wordless() {
    @blocks.map(block => not block.is_wordless())
  } else {
    signature_strays(@blocks, draft)
  }

  if not is_stray.has(true) { return @blocks }
  guesses = guess_roles(@blocks.map(block => block.text))
  List.filled_by(@blocks.size, index => if is_stray[index] {
    guessed_as(@blocks[index], guesses[index])
  } else {
    @blocks[index]
  })
}

fn guessed_as(block: Block, guess: Guess) -> Block {
  kind: Kind = if guess.role is :begins(begun) { begun } else { :prose }

  // One character from another program goes in as a key does.
  var guessed = block.with_kind(kind, is_guessed_alone: block.text.char_count() == 1)
  guessed.is_chosen = false
  guessed.is_dense = guess.is_dense
  guessed
}

// Whether each block is a line of a signature that has no "--" above it, among `blocks` or where
// they're pasted.
fn signature_strays(blocks: [Block], draft: Draft) -> List<Bool> {
  // After some words, a line break at the start leaves no blank line.
  is_after_words = not is_wordless(draft.block().text[..draft.caret.offset])
  first = Int(is_after_words and blocks.first()?.text == "")

  var found = List<Bool>()
  for index, block in blocks {
    found.push(
      if block.kind != :signature {
        false
      } else if index > 0 and is_signature_at(blocks[index - 1], block.depth()) {
        found[index - 1]
      } else {
        not is_just_dashes(block) and not (index == first and is_in_signature(draft, block.depth()))
      }
    )
  }

  found
}

// The empty line below a whole signature isn't in it, since that's where the writer goes on.
fn is_in_signature(draft: Draft, level: Int) -> Bool {
  (index, block) = (draft.caret.block, draft.block())
  if not is_wordless(block.text[..draft.caret.offset]) { return is_signature_at(block, level) }
  above = draft.blocks.get(index - 1) else return false
  goes_on = draft.blocks.get(index + Int(block.is_wordless())) is some(below)
    and is_signature_at(below, level)
    and not is_just_dashes(below)
  is_signature_at(above, level) and (goes_on or is_just_dashes(above))
}

fn is_signature_at(block: Block, level: Int) -> Bool {
  block.kind == :signature and block.depth() == level
}

fn is_just_dashes(block: Block) -> Bool { clue_in(block.text) == :dashes }
