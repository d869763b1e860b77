// What typing, Enter and pasting do at the cursor.
import ./answer { open_answer }
import ./block { Block }
import ./breaks { lines_of }
import ./clip { Clip }
import ./draft { Draft, spares_the_rest }
import ./line {
  begins_item, columns, depth, is_bare, lead_size, margin, margin_size, quote, unquoted,
}
import ./reader { read_lines, read_text }
import ./series { follows_letter, marker_of, next_marker }
import ./trim_mark { is_trim_mark }
import ./wrap { can_break, hang }

// A command or a message that's no wider than this can be part of a sentence.
const widest_among_words = 40

// Puts `text` in place of the selection. If `answers` is true, it never goes inside a quotation.
pub fn enter_text(edit draft: Draft, text: Str, answers: Bool) {
  claim spares_the_rest(draft, old draft)

  draft.delete_selection()
  if text.is_empty() { return }
  if answers and draft.block().is_quotation() {
    open_answer(edit draft)

    // A space or Enter only asks for the gap.
    if text.is_blank() { return }
  }

  if text == "\n" {
    break_line(edit draft)
  } else if text.has('\n')
      or text.char_count() > 1 and draft.block().is_blank()
      or needs_own_line(draft, read_text(text)) {
    paste_text(edit draft, text)
  } else {
    draft.insert(text)
  }
}

// The same for blocks that were copied from the editor itself, and so seldom need guessing at.
pub fn enter_clip(edit draft: Draft, clip: Clip, answers: Bool) {
  require not clip.blocks.is_empty()
  claim spares_the_rest(draft, old draft)

  draft.delete_selection()
  if answers and draft.block().is_quotation() { open_answer(edit draft) }
  blocks = clip.blocks_for(draft)
  if blocks is [only]
      and (only.is_blank() or not draft.block().is_blank())
      and not clip_needs_own_line(draft, clip) {
    if clip.has_marks and not only.is_blank() {
      paste_quotation(edit draft, only)
    } else {
      draft.insert(only.text)
    }
  } else if is_after_bare_marks(draft) {
    paste_text(edit draft, blocks.map(block => block.text).join("\n"))
  } else {
    paste(edit draft, blocks)
  }
}

// Whether `pasted` is one long line of a log or a table, which would be wrapped at the cursor, or a
// quoted trim mark, which would lose its depth there.
fn needs_own_line(draft: Draft, pasted: [Block]) -> Bool {
  [only] = pasted else return false
  draft.block().kind.wraps and only.is_log_or_table() and columns(only.text) > widest_among_words
    or only.depth() > 0 and is_trim_mark(only.text)
}

// Part of a log's line may be just a path or a few words, so it has to look like a log by itself.
// And a ">" that's one of its words mustn't come to begin a line.
fn clip_needs_own_line(draft: Draft, clip: Clip) -> Bool {
  is_phrase = clip.is_partial and not needs_own_line(draft, read_text(clip.text))
  would_deepen = depth(clip.text) > 0 and not clip.has_marks
  needs_own_line(draft, clip.blocks) and not is_phrase and not would_deepen
}

// Quoted words go in among others only at their own depth, and leave their marks behind.
fn paste_quotation(edit draft: Draft, quoted: Block) {
  proved require draft.anchor == draft.caret
  claim spares_the_rest(draft, old draft)

  block = draft.block()
  if block.depth() == quoted.depth() and draft.caret.offset >= quote(block.text).size {
    draft.insert(unquoted(quoted.text))
  } else {
    paste(edit draft, [quoted])
  }
}

fn break_line(edit draft: Draft) {
  proved require draft.anchor == draft.caret
  claim spares_the_rest(draft, old draft)

  (index, offset, block) = (draft.caret.block, draft.caret.offset, copy draft.block())
  line = block.text
  is_item = block.kind == :item and begins_item(line)
  if block.is_blank() and block.depth() > 0 or is_item and lead_size(line) == line.size {
    // Enter on an empty item ends the list, and on an empty quoted line it ends the quotation.
    ending = if is_item { quote(line) } else { "" }
    draft.blocks[index] = draft.rewritten(index, ending)
    draft.move_to(index, ending.size)
  } else if offset <= margin_size(line) and not block.is_blank() {
    draft.splice(index, index, [draft.rewritten(index, quote(line).trim_end())])
    draft.move_to(index + 1, offset)
  } else {
    split_block(edit draft, new_lead(draft.blocks, index, offset))
  }
}

// What the line after a break begins with.
fn new_lead(blocks: [Block], index: Size, offset: Size) -> Text {
  claim not result.has('\n')

  block = blocks[index]
  line = block.text
  if block.is_blank() or not block.kind.wraps { return quote(line) }
  if block.kind != :item or not begins_item(line) or offset < lead_size(line) {
    return margin(line)
  }

  "{margin(line)}{next_marker(marker_of(line), follows_letter(blocks, index))} "
}

// Cuts a block in two at the cursor. Spaces stay with a paragraph's first half, so that deleting
// the break puts it back as it was.
fn split_block(edit draft: Draft, lead: Str) {
  proved require draft.anchor == draft.caret and not lead.has('\n')
  claim spares_the_rest(draft, old draft)

  (index, line) = (draft.caret.block, copy draft.block().text)
  rest = line[draft.caret.offset..]
  tail = if draft.block().kind.wraps { rest.trim_start() } else { rest }
  var halves = [half_of(draft, line[..line.size - tail.size]), half_of(draft, lead + tail)]
  halves[1].is_later_row = false
  draft.splice(index, index + 1, halves)
  draft.move_to(index + 1, lead.size)
}

// The halves of a pasted log's line keep its kind, so that it's still a log if they're joined
// again.
fn half_of(draft: Draft, text: Str) -> Block {
  proved require not text.has('\n')

  (block, half) = (draft.block(), draft.rewritten(draft.caret.block, text))
  if not block.is_intact_output() or half.is_blank() { return half }
  half.with_kind(block.kind, is_guessed_alone: block.past.is_guessed_alone())
}

fn paste_text(edit draft: Draft, text: Str) {
  proved require draft.anchor == draft.caret
  claim spares_the_rest(draft, old draft)

  lead = if is_after_bare_marks(draft) { copy draft.block().text } else { "" }
  paste(edit draft, read_lines(lines_of(text).map(line => lead + line)))
}

// What's pasted after a ">" that has no words is pasted as a quotation.
fn is_after_bare_marks(draft: Draft) -> Bool {
  draft.block().is_blank() and draft.block().text[..draft.caret.offset].has('>')
}

fn paste(edit draft: Draft, blocks: [Block]) {
  proved require draft.anchor == draft.caret and not blocks.is_empty()
  claim spares_the_rest(draft, old draft)

  (index, block) = (draft.caret.block, copy draft.block())
  is_phrase = blocks is [only] and only.kind == :prose and only.depth() == 0
  if block.is_blank() and block.depth() == 0 or is_after_bare_marks(draft) {
    draft.splice(index, index + 1, blocks)
    draft.move_to(index + blocks.size - 1, blocks[blocks.size - 1].text.size)
  } else if is_phrase and block.kind.wraps and not block.is_blank() {
    draft.insert(blocks[0].text)
  } else {
    paste_between(edit draft, blocks)
  }
}

// Pasted lines get lines of their own, so that a log's first and last don't run into a paragraph.
fn paste_between(edit draft: Draft, take blocks: List<Block>) {
  proved require draft.anchor == draft.caret and draft.caret.block < draft.blocks.size
  proved require not blocks.is_empty()
  claim spares_the_rest(draft, old draft)

  (index, block) = (draft.caret.block, copy draft.block())
  offset = safe_cut(block.text, draft.caret.offset)
  (head, tail) = (block.text[..offset], block.text[offset..])
  var above = List<Block>(), below = List<Block>()
  if is_bare(head) {
    below.push(block)
  } else if tail.is_blank() {
    above.push(block)
  } else {
    above.push(draft.rewritten(index, head))
    below.push(draft.rewritten(index, hang(block.text, block.kind == :item) + tail.trim_start()))
  }

  // A line break at either end of what's pasted is the one that it would have been given anyway.
  if not above.is_empty() and blocks[0].text.is_empty() { _ = blocks.remove(0) }
  ends_line = not below.is_empty() and blocks.last()?.text == ""
  if ends_line { blocks.truncate(blocks.size - 1) }

  end = index + above.size + blocks.size
  draft.splice(index, index + 1, above + blocks + below)
  if ends_line {
    draft.move_to(end, 0)
  } else {
    draft.move_to(end - 1, draft.blocks[end - 1].text.size)
  }
}

// Where to cut a line for a paste at `offset`. If what's left would pass for a quotation or a list
// item, the cut moves on past those words, as an answer's does.
fn safe_cut(line: Str, offset: Size) -> Size {
  rest = line[offset..].trim_start()
  if offset <= margin_size(line) or not rest.starts_with(">") and not begins_item(rest) {
    return offset
  }

  for at in offset + 1..line.size {
    if can_break(line, at) { return at - 1 }
  }

  line.size
}
