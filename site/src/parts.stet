// Takes blocks apart for overruling, and puts them together again. A part is a block of one line. A
// pasted line is as it came. A written one is whole, since where it wraps is no line break, unless
// it's to be kept as it's shown.
import ./block { Block, first_wording, first_wording_of, is_part, message_wording, message_words }
import ./gather { Guess, gather }
import ./line { begins_item, body }
import ./overrule_rules { says_its_source_lines }
import ./past { Source }
import ./wording { rows_rejoin, wording, wording_has_words, words }
import ./wrap { wrap }

// The lines that some blocks would be if each join were taken back, and nothing were wrapped.
pub spec fn real_lines(blocks: [Block]) -> List<Text> {
  blocks.flat_map(block => real_lines_of(block))
}

pub spec fn real_lines_of(block: Block) -> List<Text> {
  if block.is_intact() { block.source_lines() } else { [block.text] }
}

// Whether a block has lines to go back to, and none of them was a paragraph that's now in rows.
pub spec fn goes_back(block: Block) -> Bool {
  block.is_intact()
    and not (block.kind.wraps and block.sources().any(source => source.origin == :written))
}

// They have the blocks' words, at the depths that they came at.
pub spec fn are_parts_of(parts: [Block], blocks: [Block]) -> Bool {
  every part in parts { is_part(part) }
    and message_wording(parts) == first_wording(blocks)
    and message_words(parts) == message_words(blocks)
}

// Rows that were marked as a log are one line again.
pub fn whole_parts(blocks: [Block]) -> List<Block> {
  claim are_parts_of(result, blocks) and result.size <= real_lines(blocks).size
  claim if blocks.size == 1 or blocks.all(block => block.kind.wraps) {
    result.map(part => part.text) == real_lines(blocks)
  }

  claim if blocks is [only] and not only.is_intact() {
    result.all(part => part.origin() != :pasted)
  }

  var parts = List<Block>()
  for at, block in blocks {
    invariant are_parts_of(parts, blocks[..at]) and parts.size <= real_lines(blocks[..at]).size
    invariant if at <= 1 or blocks.all(each => each.kind.wraps) {
      parts.map(part => part.text) == real_lines(blocks[..at])
    }

    add_whole(edit parts, block)
  }

  parts
}

fn add_whole(edit parts: List<Block>, block: Block) {
  proved require every part in parts { is_part(part) }
  claim every part in parts { is_part(part) }
  claim message_wording(parts) == message_wording(old parts) + first_wording_of(block)
  claim message_words(parts) == message_words(old parts) + words(block.text)
  claim parts.size <= (old parts).size + real_lines_of(block).size
  claim if block.kind.wraps or (old parts).is_empty() {
    parts.map(part => part.text) == (old parts).map(part => part.text) + real_lines_of(block)
  }

  claim if (old parts).is_empty() and not block.is_intact() {
    parts.all(part => part.origin() != :pasted)
  }

  own = parts_of(block)
  if own is [row]
      and block.is_later_row
      and not block.kind.wraps
      and parts.last() is some(above)
      and goes_on(above, row) {
    proof rows_rejoin(above.text, row.text)
    longer = above.part(Source { line: "{above.text} {body(row.text)}", origin: :written })
    prove parts == parts[..parts.size - 1] + [above]
    parts.truncate(parts.size - 1)
    parts.push(longer)
  } else {
    parts.append(own)
  }
}

// An edit may have put some other line above a row.
fn goes_on(above: Block, row: Block) -> Bool {
  above.origin() == :written
    and above.depth() == row.depth()
    and not above.is_wordless()
    and not row.is_wordless()
}

// A paragraph that was typed or edited is the rows that it has at `width`.
pub fn shown_parts(blocks: [Block], width: Int) -> List<Block> {
  claim are_parts_of(result, blocks)
  claim if blocks.all(goes_back) {
    result.map(part => part.text) == blocks.flat_map(block => block.source_lines())
  }

  var parts = List<Block>()
  for block in blocks { parts.append(shown_parts_of(block, width)) }

  parts
}

fn shown_parts_of(block: Block, width: Int) -> List<Block> {
  claim are_parts_of(result, [block])
  claim if goes_back(block) { result.map(part => part.text) == block.source_lines() }

  own = parts_of(block)
  var parts = List<Block>()
  for index, part in own {
    invariant message_wording(parts) == message_wording(own[..index])
    invariant message_words(parts) == message_words(own[..index])

    if part.origin() == :written and block.kind.wraps {
      is_item = if index == 0 { block.kind == :item } else { begins_item(part.text) }
      parts.append(rows_from(part, is_item, width))
    } else {
      parts.push(as_row(part, block.is_later_row))
    }
  }

  parts
}

fn rows_from(part: Block, is_item: Bool, width: Int) -> List<Block> {
  claim every row in result { is_part(row) }
  claim message_wording(result) == wording(part.text)
  claim message_words(result) == words(part.text)

  rows = wrap(part.text, is_item, width)
  parts =
    rows.map(row => as_row(part.part(Source { line: row.text, origin: :written }), row.from > 0))
  spec lines = rows.map(row => row.text)
  proof flat_map_same(rows, row => wording(row.text), lines, line => wording(line))
  proof wording_has_words(lines, part.text)
  proof flat_map_same(parts, row => wording(row.text), lines, line => wording(line))
  proof flat_map_same(parts, row => words(row.text), lines, line => words(line))
  parts
}

fn as_row(take part: Block, is_later_row: Bool) -> Block {
  part.is_later_row = is_later_row
  part
}

fn parts_of(block: Block) -> List<Block> {
  claim result.map(part => part.text) == real_lines_of(block) and are_parts_of(result, [block])
  claim if goes_back(block) and block.kind.wraps { result.all(part => part.origin() != :written) }
  claim if not block.is_intact() { result.all(part => part.origin() != :pasted) }

  if not block.is_intact() {
    return [block.part(Source { line: block.text, origin: block.origin() })]
  }

  parts = block.sources().map(source => block.part(source))
  spec lines = block.source_lines()
  proof flat_map_same(parts, part => wording(part.text), lines, line => wording(line))
  proof flat_map_same(parts, part => words(part.text), lines, line => words(line))
  parts
}

// Joins parts as a paste would its lines, by a guess at each.
pub fn regather(parts: [Block], guesses: [Guess]) -> List<Block> {
  proved require every part in parts { is_part(part) }
  proved require parts.map(part => part.text) == guesses.map(guess => guess.line)
  claim message_words(result) == message_words(parts)
  claim first_wording(result) == message_wording(parts)
  claim real_lines(result) == parts.map(part => part.text)
  claim if guesses.all(guess => guess.role != :mends) {
    message_wording(result) == message_wording(parts)
  }

  blocks = gather(parts, guesses)
  spec lines = parts.map(part => part.text)
  proof says_its_source_lines(blocks)
  proof flat_map_same(guesses, guess => wording(guess.line), lines, line => wording(line))
  proof flat_map_same(parts, part => wording(part.text), lines, line => wording(line))
  blocks
}

// A typed or edited line that stands by itself again is as it was before any choice.
pub fn given_back(block: Block) -> Block {
  if block.sources().size == 1 and block.origin() != :pasted {
    block.with_text(block.text)
  } else {
    block
  }
}
