// Adds and removes a level of quotation, when the writer asks for that.
import ./block { Block }
import ./draft { Draft }
import ./hunks { hunk_margins, opens_hunk }
import ./layout { Spot }
import ./line { depth, quote, unquoted }
import ./past { Source }
import ./span { Span, spans }
import ./wording { margin_adds_marks, quote_depth, words }

pub type Direction = deeper | shallower

// The blocks that the selection touches. It doesn't touch one that it only reaches the start of.
pub fn selected_span(draft: Draft) -> Span {
  (from, to) = draft.selection()
  Span {
    first: from.block,
    end: if to.offset == 0 and from.block < to.block { to.block } else { to.block + 1 },
  }
}

pub fn requote_selection(edit draft: Draft, direction: Direction) {
  // Each block that's touched keeps its words and moves by one level, and no other changes.
  spec touched = selected_span(old draft)
  claim draft.blocks.size == (old draft).blocks.size
  claim every index, was in (old draft).blocks {
    if touched.has(index) {
      is_requoted(draft.blocks[index], was, direction)
    } else {
      draft.blocks[index] == was
    }
  }

  // On an empty line it's the same as typing the mark, which begins a quotation to write or paste.
  if direction == :deeper and draft.anchor == draft.caret and draft.block().text.is_empty() {
    return draft.insert("> ")
  }

  span = selected_span(draft)
  is_gapless = gapless_lines(draft.blocks)
  for index in span.first..span.end {
    block = requoted(draft.blocks[index], direction, keeps_space: is_gapless[index])
    growth = block.text.size - draft.blocks[index].text.size
    draft.anchor = shifted(draft.anchor, index, growth)
    draft.caret = shifted(draft.caret, index, growth)
    draft.blocks[index] = block
  }
}

// Whether each block is a line of a log or a table that was quoted just once, with a bare ">". A
// space after that mark is then the line's own.
fn gapless_lines(blocks: [Block]) -> List<Bool> {
  margins = hunk_margins(blocks.map(block => block.text))
  var found = List<Bool>()
  for span in spans(blocks) {
    has_gapless = blocks[span.first..span.end].any(block => is_one_bare_mark(quote(block.text)))
    for index in span.first..span.end {
      line = blocks[index].text
      found.push(
        blocks[index].is_log_or_table() and match margins[index] {
          some(margin) => is_one_bare_mark(margin)
          none if opens_hunk(unquoted(line)) => is_one_bare_mark(quote(line))
          none => has_gapless and depth(line) == 1
        }
      )
    }
  }

  found
}

fn is_one_bare_mark(marks: Str) -> Bool { depth(marks) == 1 and marks.ends_with(">") }

// The whole message as a quotation, with the cursor below it.
pub fn quote_all(blocks: [Block]) -> Draft {
  claim every index, was in blocks {
    was.text.is_blank()
      or index < result.blocks.size and is_requoted(result.blocks[index], was, :deeper)
  }

  end = (blocks.find_last_where(block => not block.text.is_blank()) else -1) + 1
  quoted = blocks[..end].map(block => requoted(block, :deeper))
  Draft(quoted + [Block(""), Block("")])
}

pub spec fn is_requoted(block: Block, was: Block, direction: Direction) -> Bool {
  words(block.text) == words(was.text)
    and quote_depth(block.text) == requoted_depth(quote_depth(was.text), direction)
    and (block.kind == was.kind or was.text == "")
}

fn requoted(block: Block, direction: Direction, keeps_space: Bool = false) -> Block {
  claim is_requoted(result, block, direction)

  var moved = block.with_text(
    requoted_line(block.text, direction, keeps_space: keeps_space),
    sources: block.sources().map(source => Source {
      ..source,
      line: requoted_line(source.line, direction, keeps_space: keeps_space),
    }),
  )
  moved.is_by_writer = block.is_by_writer and block.depth() > 0
  moved
}

fn requoted_line(line: Str, direction: Direction, keeps_space: Bool = false) -> Text {
  claim words(result) == words(line) and (line.has('\n') or not result.has('\n'))
  claim quote_depth(result) == requoted_depth(quote_depth(line), direction)

  if direction == :deeper {
    return if line.is_empty() { ">" } else { "> {line}" }
  }

  if depth(line) == 0 { return line }
  after_mark = line.cut('>').1 else panic("a line with some depth has a quote mark")
  rest = if keeps_space { after_mark } else { after_mark.trim_prefix(" ") }
  proof margin_adds_marks(line.bytes[..line.size - rest.size], rest)
  rest
}

spec fn requoted_depth(level: Int, direction: Direction) -> Int {
  if direction == :deeper { level + 1 } else { max(level - 1, 0) }
}

fn shifted(spot: Spot, index: Size, growth: Int) -> Spot {
  if spot.block == index { Spot { ..spot, offset: max(spot.offset + growth, 0) } } else { spot }
}
