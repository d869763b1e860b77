// What the margin marks do. Each of these makes some blocks again from the lines that they came
// from, and keeps the cursor beside its character.
import ./block { Block, Kind }
import ./draft { Draft }
import ./gather { Guess, Role, gather }
import ./hunks { hunk_lines }
import ./layout { Spot, rows_of }
import ./line { begins_item, indent, margin_size }
import ./reader { first_guesses, guess_roles }
import ./sections { Span }

pub type Ruling = treat_as(Kind) | guess_again | unjoin | join_above

pub fn overrule(edit draft: Draft, span: Span, ruling: Ruling, width: Int) {
  whole = if ruling == :join_above { Span { first: span.first - 1, end: span.end } } else { span }
  old_blocks = draft.blocks[whole.first..whole.end].list()
  var blocks = remade(draft.blocks, whole, ruling, width)

  // A run of log lines may be partly the writer's own, and partly a quotation.
  was_typed = old_blocks.flat_map(block => source_lines(block, width).map(_ => block.is_typed))
  var line = 0
  for edit block in blocks {
    block.is_typed = was_typed[line]
    block.is_chosen = ruling is :treat_as(_)
    line += block.pasted.size
  }

  draft.anchor = carried(draft.anchor, whole, old_blocks, blocks)
  draft.caret = carried(draft.caret, whole, old_blocks, blocks)
  draft.splice(whole.first, whole.end, blocks)
}

// A paragraph can join a deeper one, which is how to mend a scrap that wasn't noticed.
pub fn can_join_above(blocks: [Block], index: Size) -> Bool {
  index > 0
    and blocks[index - 1..index + 1].all(block => block.kind.wraps and not block.is_blank())
    and blocks[index].depth() <= blocks[index - 1].depth()
}

// A block's lines as they were pasted, or as they're shown if it has been edited since.
pub fn source_lines(block: Block, width: Int) -> List<Text> {
  claim every line in result { not line.has('\n') }

  if block.pasted.is_empty() { rows_of(block, width).map(row => row.text) } else { block.pasted }
}

fn remade(message: [Block], span: Span, ruling: Ruling, width: Int) -> List<Block> {
  first = message[span.first]
  lines = message[span.first..span.end].flat_map(block => source_lines(block, width))
  var guesses = List<Guess>()
  for index, line in lines {
    role: Role = match ruling {
      :guess_again => return gather(guessed_again(message, span, lines))
      :treat_as(kind) if kind.wraps and first.kind.wraps => {
        var block = first
        block.kind = kind
        return [block]
      }
      :treat_as(kind) => role_as(kind, lines[..index], line)
      :unjoin => :begins(if index == 0 { first.kind } else { :prose })
      :join_above => if index == 0 { :begins(first.kind) } else { :mends }
    }

    guesses.push(Guess { line, role })
  }

  gather(guesses)
}

// A span may be just part of a stretch or a hunk, so those are looked for among the lines that were
// pasted around it. What was typed or edited is no part of either.
fn guessed_again(message: [Block], span: Span, lines: [Text]) -> List<Guess> {
  claim result.map(guess => guess.line) == lines

  var guesses = first_guesses(lines)
  if not message[span.first..span.end].all(is_as_pasted) { return guesses }

  start = pasted_lines(message[..span.first]).size
  around = pasted_lines(message)
  is_in_hunk = hunk_lines(around)
  for index, guess in guess_roles(around)[start..start + lines.size] {
    if guess.is_dense or is_in_hunk[start + index] {
      guesses[index] = Guess { ..guess, line: lines[index] }
    }
  }

  guesses
}

fn is_as_pasted(block: Block) -> Bool { not block.is_typed and not block.pasted.is_empty() }

// An empty line stands in for each block that's no longer as it was pasted.
fn pasted_lines(blocks: [Block]) -> List<Text> {
  blocks.flat_map(block => if is_as_pasted(block) { block.pasted } else { [""] })
}

fn role_as(kind: Kind, above: [Text], line: Str) -> Role {
  if not kind.wraps or above.is_empty() { return :begins(kind) }
  is_next_item = kind == :item and indent(line) <= indent(above[0])
  if is_next_item or begins_item(line) { :begins(:item) } else { :continues }
}

// Where a spot is once `old_blocks` have become `blocks`. They have the same words, so it's found
// by counting the bytes of those, which here are called ink.
fn carried(spot: Spot, span: Span, old_blocks: [Block], blocks: [Block]) -> Spot {
  if spot.block < span.first { return spot }
  if spot.block >= span.end {
    return Spot { ..spot, block: spot.block + blocks.size - old_blocks.size }
  }

  if blocks.map(block => block.text) == old_blocks.map(block => block.text) { return spot }

  local = Spot { ..spot, block: spot.block - span.first }
  old_ink = ink(old_blocks)
  passed = old_ink.count(place => place < local)

  // A cursor in a gap stays with the word before it, and one in a margin with the word after it.
  is_in_margin = local.offset < margin_size(old_blocks[local.block].text)
  is_before_ink =
    passed == 0 or old_ink.get(passed) is some(next) and (next == local or is_in_margin)
  found = ink(blocks)[if is_before_ink { passed } else { passed - 1 }]
  Spot { block: span.first + found.block, offset: found.offset + Int(not is_before_ink) }
}

fn ink(blocks: [Block]) -> List<Spot> {
  var spots = List<Spot>()
  for index, block in blocks {
    for offset in margin_size(block.text)..block.text.size {
      if not block.text[offset].is_space() { spots.push(Spot { block: index, offset }) }
    }
  }

  spots
}
