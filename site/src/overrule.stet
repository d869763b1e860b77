// What the margin marks do. Each choice makes some blocks again from the lines that they came from.
import ./block { Block, Kind }
import ./carry { carried }
import ./draft { Draft }
import ./gather { Guess, Role }
import ./guess_again { guessed_again }
import ./line { begins_item, indent }
import ./overrule_rules { obeys, parts_are_real_lines, same_lines_say_the_same }
import ./parts { given_back, regather, shown_parts, whole_parts }
import ./span { Span }
import ./trim_mark { is_trim_mark }

pub type Ruling = treat_as(Kind) | guess_again | unjoin | join_above

pub fn overrule(edit draft: Draft, span: Span, ruling: Ruling, width: Int) {
  // No block changes but the span's, and the one that it joins.
  spec were = old draft.blocks
  spec first = span.first - Int(ruling == :join_above)
  spec below = were.size - span.end
  claim first + below <= draft.blocks.size
  claim draft.blocks[..first] == were[..first]
  claim draft.blocks[draft.blocks.size - below..] == were[span.end..]
  claim obeys(draft.blocks[first..draft.blocks.size - below], were[first..span.end], ruling)

  whole = if ruling == :join_above { Span { first: span.first - 1, end: span.end } } else { span }
  old_blocks = draft.blocks[whole.first..whole.end].list()
  blocks = remade(draft.blocks, whole, ruling, width)
  draft.anchor = carried(draft.anchor, whole, old_blocks, blocks)
  draft.caret = carried(draft.caret, whole, old_blocks, blocks)
  draft.splice(whole.first, whole.end, blocks)
}

// A paragraph can join a deeper one, which is how to mend a scrap that wasn't noticed.
pub fn can_join_above(blocks: [Block], index: Size) -> Bool {
  index > 0
    and blocks[index - 1..index + 1].all(block => block.kind.wraps and not block.is_wordless())
    and blocks[index].depth() <= blocks[index - 1].depth()
}

fn remade(message: [Block], span: Span, ruling: Ruling, width: Int) -> List<Block> {
  claim obeys(result, message[span.first..span.end], ruling)

  blocks = message[span.first..span.end]
  match ruling {
    :treat_as(kind) if not kind.wraps => kept_as_is(blocks, kind, width)
    :treat_as(kind) if blocks.all(block => block.kind.wraps) => switched(blocks, kind)
    :treat_as(kind) => reflowed(blocks, kind)
    :guess_again => guessed_again(message, span)
    :unjoin => unjoined(blocks)
    :join_above => joined(blocks)
  }
}

fn chosen(take block: Block) -> Block {
  block.is_chosen = true
  block
}

// A log, a table or a signature has the lines that were pasted, or else the rows that are shown.
fn kept_as_is(blocks: [Block], kind: Kind, width: Int) -> List<Block> {
  proved require not kind.wraps
  claim obeys(result, blocks, :treat_as(kind))

  parts = shown_parts(blocks, width)
  kept = parts.map(part => chosen(part.with_kind(kind)))
  proof same_lines_say_the_same(kept, parts)
  kept
}

// Between prose and an item, only the kind changes.
fn switched(blocks: [Block], kind: Kind) -> List<Block> {
  proved require kind.wraps and blocks.all(block => block.kind.wraps)
  claim obeys(result, blocks, :treat_as(kind))

  marked = blocks.map(block => chosen(block.with_kind(kind)))
  proof same_lines_say_the_same(marked, blocks)
  marked
}

// Lines that were kept as they are become paragraphs or items.
fn reflowed(blocks: [Block], kind: Kind) -> List<Block> {
  proved require kind.wraps and not blocks.all(block => block.kind.wraps)
  claim obeys(result, blocks, :treat_as(kind))

  parts = whole_parts(blocks)
  guesses = List.filled_by(parts.size, index => Guess {
    line: parts[index].text,
    role: role_as(kind, parts[..index], parts[index].text),
  })

  paragraphs = regather(parts, guesses)
  marked = paragraphs.map(block => chosen(block))
  proof same_lines_say_the_same(marked, paragraphs)
  marked
}

fn role_as(kind: Kind, above: [Block], line: Str) -> Role {
  if above.is_empty() { return :begins(kind) }
  is_next_item = kind == :item and indent(line) <= indent(above[0].text)
  if is_next_item or begins_item(line) { return :begins(:item) }
  if is_trim_mark(line) or is_trim_mark(above[above.size - 1].text) {
    :begins(:prose)
  } else {
    :continues
  }
}

// "Put the line breaks back" and "Don't mend it". The first line keeps the kind.
fn unjoined(blocks: [Block]) -> List<Block> {
  claim obeys(result, blocks, :unjoin)

  parts = whole_parts(blocks)
  lines = List.filled_by(
    parts.size,
    index => given_back(if index == 0 { parts[0].with_kind(blocks[0].kind) } else { parts[index] }),
  )

  proof same_lines_say_the_same(lines, parts)
  proof parts_are_real_lines(parts)
  lines
}

// "Join it to the paragraph above" and "Mend it into the quotation above".
fn joined(blocks: [Block]) -> List<Block> {
  claim obeys(result, blocks, :join_above)

  parts = whole_parts(blocks)
  guesses = List.filled_by(parts.size, index => Guess {
    line: parts[index].text,
    role: if index == 0 { :begins(blocks[0].kind) } else { :mends },
  })

  regather(parts, guesses)
}
