// Deletes a selection, and decides what becomes of the words on each side of it.
import ./block { Block, is_pasted_output }
import ./draft { Draft, spares_the_rest }
import ./line { body, is_wordless, margin_size, quote }
import ./wording { margin_end }

// What's done with the head of a selection's first block, and the tail of its last.
type Seam =
  // The tail follows the head directly.
  | closed
  // The head has no words, so only the tail stays, behind its own quote marks.
  | tail_only
  // They mustn't be joined, so each keeps a line.
  | kept_apart
  // The tail is the writer's, and brings the marks that it has beyond the head's. They may be words
  // that Enter put at the start of a line, as in ">= 8".
  | with_extra_marks
  // A quotation's marks mustn't end up among the words, so a space takes their place.
  | spaced

// The words that are left keep their quote depth, unless all that was selected is part of a margin.
pub fn delete_selection(edit draft: Draft) {
  claim spares_the_rest(draft, old draft)
  claim keeps_output_apart(draft, old draft)

  (from, to) = draft.selection()
  if from == to { return }
  (first, last) = (copy draft.blocks[from.block], copy draft.blocks[to.block])
  (head, tail) = (first.text[..from.offset], last.text[to.offset..])
  seam = seam_of(draft)
  left: List<Block> = match seam {
    :closed => [draft.rewritten(from.block, head + tail)]
    :tail_only => [draft.rewritten(to.block, behind_marks(last.text, to.offset))]
    :kept_apart => [
      draft.rewritten(from.block, head),
      draft.rewritten(to.block, behind_marks(last.text, to.offset)),
    ]
    :with_extra_marks => {
      unshared = last.text.trim_prefix(quote(first.text))
      [draft.rewritten(from.block, head + unshared.last_bytes(tail.size))]
    }
    :spaced => [draft.rewritten(from.block, spaced(head, body(last.text)))]
  }

  offset = if seam == :tail_only { min(to.offset, quote(last.text).size) } else { from.offset }
  draft.splice(from.block, to.block + 1, left)
  draft.move_to(from.block, offset)
}

fn seam_of(draft: Draft) -> Seam {
  (from, to) = draft.selection()
  (first, last) = (draft.blocks[from.block], draft.blocks[to.block])
  (head, tail) = (first.text[..from.offset], last.text[to.offset..])
  marks = quote(last.text)
  takes_marks = from.offset < marks.size < to.offset and not is_wordless(tail)
  if from.block == to.block and not takes_marks or tail.is_empty() { return :closed }
  if is_wordless(head) { return :tail_only }
  if not is_wordless(tail) and not can_join(first, last) { return :kept_apart }
  if last.depth() > first.depth() and not first.is_quotation() and last.is_by_writer {
    return :with_extra_marks
  }

  if marks.is_empty() or to.offset > margin_size(last.text) { :closed } else { :spaced }
}

// One person's words never run on into another's, and a pasted log never runs into a paragraph.
pub fn can_join(first: Block, last: Block) -> Bool {
  mixes_speakers = first.depth() != last.depth() and (first.is_quotation() or last.is_quotation())
  spoils_log = first.kind.wraps and not last.kind.wraps and last.is_intact()
    or first.is_intact_output() and last.kind.wraps
  not mixes_speakers and not spoils_log
}

// A line's quote marks, and what it has from `offset` on.
fn behind_marks(line: Str, offset: Size) -> Text {
  marks = quote(line)
  marks + line[max(offset, marks.size)..]
}

fn spaced(head: Str, words: Str) -> Text {
  if head.ends_with(" ") or words.is_empty() { head + words } else { "{head} {words}" }
}

// If a selection ran between a paragraph and a pasted line of a log or a table, in either order,
// and both have words left, then each has a line to itself.
pub spec fn keeps_output_apart(after: Draft, before: Draft) -> Bool {
  (from, to) = before.selection()
  first = before.blocks.get(from.block) else return true
  last = before.blocks.get(to.block) else return true
  if from.offset > first.text.size or to.offset > last.text.size { return true }

  (head, tail) = (first.text.bytes[..from.offset], last.text.bytes[to.offset..])
  if are_unlike(first, last) and has_words(head) and has_words(tail) {
    from.block + 1 < after.blocks.size
      and after.blocks.size == before.blocks.size - (to.block - from.block - 1)
      and after.blocks[from.block].text.bytes == head
      and after.blocks[from.block + 1].text.bytes.ends_with(tail)
  }
}

spec fn are_unlike(first: Block, last: Block) -> Bool {
  is_pasted_output(first) and last.kind.wraps or first.kind.wraps and is_pasted_output(last)
}

spec fn has_words(text: [u8]) -> Bool { margin_end(text) < text.size }
