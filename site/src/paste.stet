// Where a paste goes: among the words at the cursor, or on lines of its own.
import ./block { Block }
import ./breaks { lines_of }
import ./clip { Clip }
import ./draft { Draft, spares_the_rest }
import ./line { begins_item, columns, depth, is_wordless, margin_size, quote, unquoted }
import ./reader { read_lines, read_text }
import ./trim_mark { is_trim_mark }
import ./wrap { can_break, hang }

// A command or a message that's no wider than this can be part of a sentence.
const widest_among_words = 40

// It's from another program, or was copied here. A key counts as a foreign paste of one character.
pub type Paste = foreign(Text) | copied(Clip)

type Placement =
  | among_words(Text)
  // The cursor's line has no words, and gives way to these.
  | in_place_of_line(List<Block>)
  // The cursor's line is parted, and these go between its halves.
  | on_own_lines(List<Block>)

pub fn put_in(edit draft: Draft, paste: Paste) {
  proved require draft.anchor == draft.caret
  proved require if paste is :copied(clip) { not clip.blocks.is_empty() }
  claim spares_the_rest(draft, old draft)

  match placement(draft, paste) {
    :among_words(text) => draft.insert(text)
    :in_place_of_line(blocks) => replace_line(edit draft, blocks)
    :on_own_lines(blocks) => paste_between(edit draft, blocks)
  }
}

// The first of these rules that fits decides.
fn placement(draft: Draft, paste: Paste) -> Placement {
  (here, text) = (draft.block(), paste.text())

  // One line goes in as if it were typed, unless that would spoil it. But where there are no words
  // yet, it's given a kind if it can be.
  if not text.has('\n')
      and (not here.is_wordless() or paste.is_too_slight_for_a_kind())
      and not paste.needs_own_line(here) {
    if not paste.has_marks() or is_wordless(text) { return :among_words(text) }

    // Quoted words go in among others only at their own depth, and leave their marks behind.
    if depth(text) == here.depth() and draft.caret.offset >= quote(here.text).size {
      return :among_words(unquoted(text))
    }
  }

  // What's pasted after a ">" that has no words is pasted as a quotation.
  if here.is_wordless() and here.text[..draft.caret.offset].has('>') {
    return :in_place_of_line(read_lines(lines_of(text).map(line => here.text + line)))
  }

  blocks = paste.blocks(draft)
  if here.is_wordless() and here.depth() == 0 { return :in_place_of_line(blocks) }

  // One paragraph of unquoted prose becomes part of another, however many lines it came in.
  is_plain_paragraph = blocks is [only] and only.kind == :prose and only.depth() == 0
  if is_plain_paragraph and here.kind.wraps and not here.is_wordless() {
    return :among_words(blocks[0].text)
  }

  :on_own_lines(blocks)
}

// A copy's paragraphs are one line each here, however they were wrapped.
fn Paste.text(self) -> Text {
  match self {
    :foreign(text) => text
    :copied(clip) => clip.blocks.map(block => block.text).join("\n")
  }
}

fn Paste.blocks(self, draft: Draft) -> List<Block> {
  match self {
    :foreign(text) => read_text(text)
    :copied(clip) => clip.blocks_for(draft)
  }
}

fn Paste.has_marks(self) -> Bool { self is :copied(clip) and clip.has_marks }

fn Paste.is_too_slight_for_a_kind(self) -> Bool {
  match self {
    :foreign(text) => text.char_count() <= 1
    :copied(clip) => clip.blocks.all(block => block.is_wordless())
  }
}

fn Paste.needs_own_line(self, here: Block) -> Bool {
  match self {
    :foreign(text) => would_spoil(here, read_text(text))
    // Part of a log's line may be just a path or a few words, so it has to look like a log by
    // itself. And a ">" that's one of its words mustn't come to begin a line.
    :copied(clip) => would_spoil(here, clip.blocks)
      and (clip.extent == :whole_lines or would_spoil(here, read_text(clip.text)))
      and (clip.has_marks or depth(clip.text) == 0)
  }
}

// Whether `pasted` is one long line of a log or a table, which would be wrapped among the words
// `here`, or a quoted trim mark, which would lose its depth there.
fn would_spoil(here: Block, pasted: [Block]) -> Bool {
  [only] = pasted else return false
  here.kind.wraps and only.is_log_or_table() and columns(only.text) > widest_among_words
    or only.depth() > 0 and is_trim_mark(only.text)
}

fn replace_line(edit draft: Draft, blocks: [Block]) {
  proved require draft.anchor == draft.caret and not blocks.is_empty()
  claim spares_the_rest(draft, old draft)

  index = draft.caret.block
  draft.splice(index, index + 1, blocks)
  draft.move_to(index + blocks.size - 1, blocks[blocks.size - 1].text.size)
}

// Pasted lines get lines of their own, so that a log's first and last don't run into a paragraph.
fn paste_between(edit draft: Draft, take blocks: List<Block>) {
  proved require draft.anchor == draft.caret and draft.caret.block < draft.blocks.size
  proved require not blocks.is_empty()
  claim spares_the_rest(draft, old draft)

  (index, block) = (draft.caret.block, copy draft.block())
  offset = safe_cut(block.text, draft.caret.offset)
  (head, tail) = (block.text[..offset], block.text[offset..])
  var above = List<Block>(), below = List<Block>()
  if is_wordless(head) {
    below.push(block)
  } else if tail.is_blank() {
    above.push(block)
  } else {
    above.push(draft.rewritten(index, head))
    below.push(draft.rewritten(index, hang(block.text, block.kind == :item) + tail.trim_start()))
  }

  // A line break at either end of what's pasted is the one that it would have been given anyway.
  if not above.is_empty() and blocks[0].text.is_empty() { _ = blocks.remove(0) }
  ends_line = not below.is_empty() and blocks.last()?.text == ""
  if ends_line { blocks.truncate(blocks.size - 1) }

  end = index + above.size + blocks.size
  draft.splice(index, index + 1, above + blocks + below)
  if ends_line {
    draft.move_to(end, 0)
  } else {
    draft.move_to(end - 1, draft.blocks[end - 1].text.size)
  }
}

// Where to cut a line for a paste at `offset`. If what's left would pass for a quotation or a list
// item, the cut moves on past those words, as an answer's does.
fn safe_cut(line: Str, offset: Size) -> Size {
  rest = line[offset..].trim_start()
  if offset <= margin_size(line) or not rest.starts_with(">") and not begins_item(rest) {
    return offset
  }

  for at in offset + 1..line.size {
    if can_break(line, at) { return at - 1 }
  }

  line.size
}
