// What the margin marks do. Each of these makes some blocks again from the lines that they came
// from, and keeps the cursor beside its character.
import ./block {
  Block, Kind, first_wording, fixed_lines, flowing_kind, message_wording, message_words,
}
import ./draft { Draft, typed_kind }
import ./gather { Guess, Role, gather, is_fixed, shown_lines, shown_wording }
import ./layout { Spot }
import ./line { begins_item, indent, margin_size }
import ./parts { goes_back, real_lines, shown_parts, whole_parts }
import ./reader { first_guesses, guess_roles, mends_only_scraps }
import ./scraps { could_be_scrap }
import ./sections { Span }
import ./trim_mark { is_trim_mark }
import ./wording { quote_depth, wording, words }

pub type Ruling = treat_as(Kind) | guess_again | unjoin | join_above

pub fn overrule(edit draft: Draft, span: Span, ruling: Ruling, width: Int) {
  // No block changes but the span's, and the one that it joins.
  spec were = old draft.blocks
  spec first = span.first - Int(ruling == :join_above)
  spec below = were.size - span.end
  claim first + below <= draft.blocks.size
  claim draft.blocks[..first] == were[..first]
  claim draft.blocks[draft.blocks.size - below..] == were[span.end..]
  claim obeys(draft.blocks[first..draft.blocks.size - below], were[first..span.end], ruling)

  whole = if ruling == :join_above { Span { first: span.first - 1, end: span.end } } else { span }
  old_blocks = draft.blocks[whole.first..whole.end].list()
  blocks = remade(draft.blocks, whole, ruling, width)
  draft.anchor = carried(draft.anchor, whole, old_blocks, blocks)
  draft.caret = carried(draft.caret, whole, old_blocks, blocks)
  draft.splice(whole.first, whole.end, blocks)
}

// The rules of overruling, for the blocks that there `were` and those that there `are`.
spec fn obeys(are: [Block], were: [Block], ruling: Ruling) -> Bool {
  is_kept_as_is = ruling is :treat_as(kind) and not kind.wraps

  // The words and their order are the same, and so is the depth that each came at.
  message_words(are) == message_words(were)
    and first_wording(are) == first_wording(were)
    and match ruling {
      // Prose that becomes an item, or the other way round, keeps any mend.
      :treat_as(kind) if kind.wraps and were.all(block => block.kind.wraps) =>
        message_wording(are) == message_wording(were)
      // Any other choice of a kind, or taking a mend back, shows each word at the depth it came at.
      :treat_as(_) | :unjoin => message_wording(are) == first_wording(were)
      :guess_again => are.all(has_only_scraps_mended)
      // A line keeps its depth, or else is mended into the line above.
      :join_above => mends_upward(are)
    }
    // What's marked as a log or a table goes back to the very lines that were pasted.
    and if is_kept_as_is and were.all(goes_back) {
      fixed_lines(are) == were.flat_map(block => block.source_lines())
    }
    // No other choice makes a line break, either to show or to put back later.
    and if not is_kept_as_is { adds_no_break(are, were) }
    // A typed or edited paragraph is guessed again whole, and doesn't come to count as pasted.
    and if ruling == :guess_again and were is [only] and not only.is_intact() {
      are.size == 1 and are[0].text == only.text and not are[0].is_intact()
    }
}

spec fn adds_no_break(are: [Block], were: [Block]) -> Bool {
  real_lines(are).size <= real_lines(were).size
    and if were.all(block => block.kind.wraps) { real_lines(are) == real_lines(were) }
}

// A line keeps its depth, unless it's a scrap that has been mended.
spec fn has_only_scraps_mended(block: Block) -> Bool {
  every line in block.source_lines() {
    quote_depth(line) == quote_depth(block.text)
      or quote_depth(line) < quote_depth(block.text) and could_be_scrap(line)
  }
}

spec fn mends_upward(blocks: [Block]) -> Bool {
  shown = shown_lines(blocks)
  message_wording(blocks) == shown.flat_map(shown_wording) and every index, (level, line) in shown {
    level == quote_depth(line)
      or level > quote_depth(line) and index > 0 and level == shown[index - 1].0
  }
}

// A paragraph can join a deeper one, which is how to mend a scrap that wasn't noticed.
pub fn can_join_above(blocks: [Block], index: Size) -> Bool {
  index > 0
    and blocks[index - 1..index + 1].all(block => block.kind.wraps and not block.is_blank())
    and blocks[index].depth() <= blocks[index - 1].depth()
}

fn remade(message: [Block], span: Span, ruling: Ruling, width: Int) -> List<Block> {
  claim obeys(result, message[span.first..span.end], ruling)

  old_blocks = message[span.first..span.end]
  if ruling is :treat_as(kind) and kind.wraps and old_blocks.all(block => block.kind.wraps) {
    chosen = old_blocks.map(block => relabeled(block, kind))
    proof labels_say_nothing(chosen, old_blocks)
    return chosen
  }

  is_kept_as_is = ruling is :treat_as(kind) and not kind.wraps
  parts = if is_kept_as_is { shown_parts(old_blocks, width) } else { whole_parts(old_blocks) }
  guesses = guesses_for(message, span, ruling, parts)
  gathered = gather(parts, guesses)
  spec lines = parts.map(part => part.text)
  blocks = gathered.map(block => labeled(block, ruling))
  proof labels_say_nothing(blocks, gathered)
  proof says_its_pasted_lines(gathered)
  proof one_line_makes_one_block(gathered)
  proof flat_map_same(guesses, guess => wording(guess.line), lines, line => wording(line))
  proof flat_map_same(parts, part => wording(part.text), lines, line => wording(line))
  proof flat_map_same(parts, part => words(part.text), lines, line => words(line))
  proof scraps_block_by_block(gathered)
  prove if is_kept_as_is { fixed_lines(gathered) == lines }
  blocks
}

fn labeled(take block: Block, ruling: Ruling) -> Block {
  block.is_chosen = ruling is :treat_as(_)

  // A line of the writer's that's given back is as it was before any choice.
  if ruling is :guess_again | :unjoin and block.origin() != :pasted and block.sources().size == 1 {
    return block.with_text(block.text)
  }

  block
}

fn relabeled(block: Block, kind: Kind) -> Block {
  var chosen = block.with_kind(kind)
  chosen.is_chosen = true
  chosen
}

fn guesses_for(message: [Block], span: Span, ruling: Ruling, parts: [Block]) -> List<Guess> {
  claim result.map(guess => guess.line) == parts.map(part => part.text)
  claim if ruling is :treat_as(_) | :unjoin { result.all(guess => guess.role != :mends) }
  claim if ruling == :guess_again {
    every guess in result { guess.role != :mends or could_be_scrap(guess.line) }
  }

  claim if ruling is :treat_as(kind) and not kind.wraps { result.all(is_fixed) }

  (first, lines) = (message[span.first], parts.map(part => part.text))
  var guesses = List<Guess>()
  for index, line in lines {
    role: Role = match ruling {
      :guess_again => return guessed_again(message, span, parts)
      :treat_as(kind) => role_as(kind, lines[..index], line)
      :unjoin => :begins(if index == 0 { first.kind } else { :prose })
      :join_above => if index == 0 { :begins(first.kind) } else { :mends }
    }

    guesses.push(Guess { line, role })
  }

  guesses
}

// A span may be just part of a log, so it's guessed among the lines that were pasted around it,
// unless some of it was typed or edited.
fn guessed_again(message: [Block], span: Span, parts: [Block]) -> List<Guess> {
  claim result.map(guess => guess.line) == parts.map(part => part.text)
  claim every guess in result { guess.role != :mends or could_be_scrap(guess.line) }

  lines = parts.map(part => part.text)
  if parts.any(part => part.origin() != :pasted) {
    is_paragraph = parts.size == 1 and message[span.first].kind.wraps
    return with_typed_kinds(
      first_guesses(lines),
      parts.map(part => is_paragraph or part.origin() == :written),
    )
  }

  above = pasted_lines(message[..span.first])
  guesses = guess_roles(above + lines + pasted_lines(message[span.end..]))
  guesses[above.size..above.size + lines.size].list()
}

// A line that was typed gets the kind that typing gives it, and is joined to no other.
fn with_typed_kinds(take guesses: List<Guess>, is_written: [Bool]) -> List<Guess> {
  claim result.size == (old guesses).size
  claim every index, guess in old guesses {
    result[index].line == guess.line
      and (result[index].role == guess.role or result[index].role is :begins(_))
  }

  for index in 0..guesses.size {
    edit guess = guesses[index]
    if is_written[index] {
      guess.role = :begins(typed_kind(guess.line))
    } else if index > 0 and is_written[index - 1] and guess.role is not :begins(_) {
      guess.role = :begins(flowing_kind(guess.line))
    }
  }

  guesses
}

// An empty line stands in for each block that's no longer as it was pasted.
fn pasted_lines(blocks: [Block]) -> List<Text> {
  blocks.flat_map(block => if block.is_as_pasted() { block.source_lines() } else { [""] })
}

fn role_as(kind: Kind, above: [Text], line: Str) -> Role {
  if not kind.wraps or above.is_empty() { return :begins(kind) }
  is_next_item = kind == :item and indent(line) <= indent(above[0])
  if is_next_item or begins_item(line) { return :begins(:item) }
  if is_trim_mark(line) or is_trim_mark(above[above.size - 1]) {
    :begins(:prose)
  } else {
    :continues
  }
}

// Where a spot is once `old_blocks` have become `blocks`. They have the same words, so it's found
// by counting the bytes of those, which here are called ink.
fn carried(spot: Spot, span: Span, old_blocks: [Block], blocks: [Block]) -> Spot {
  if spot.block < span.first { return spot }
  if spot.block >= span.end {
    return Spot { ..spot, block: spot.block + blocks.size - old_blocks.size }
  }

  if blocks.map(block => block.text) == old_blocks.map(block => block.text) { return spot }

  local = Spot { ..spot, block: spot.block - span.first }
  old_ink = ink(old_blocks)
  passed = old_ink.count(place => place < local)

  // A cursor in a gap stays with the word before it, and one in a margin with the word after it.
  is_in_margin = local.offset < margin_size(old_blocks[local.block].text)
  is_before_ink =
    passed == 0 or old_ink.get(passed) is some(next) and (next == local or is_in_margin)
  found = ink(blocks)[if is_before_ink { passed } else { passed - 1 }]
  Spot { block: span.first + found.block, offset: found.offset + Int(not is_before_ink) }
}

fn ink(blocks: [Block]) -> List<Spot> {
  var spots = List<Spot>()
  for index, block in blocks {
    for offset in margin_size(block.text)..block.text.size {
      if not block.text[offset].is_space() { spots.push(Spot { block: index, offset }) }
    }
  }

  spots
}

spec fn have_same_lines(blocks: [Block], others: [Block]) -> Bool {
  blocks.size == others.size and every index, block in blocks {
    block.text == others[index].text
      and (block.source_lines() == others[index].source_lines()
        or not block.is_intact() and others[index].source_lines() == [block.text])
  }
}

proof fn labels_say_nothing(blocks: [Block], others: [Block]) {
  require have_same_lines(blocks, others)
  claim message_words(blocks) == message_words(others)
  claim message_wording(blocks) == message_wording(others)
  claim first_wording(blocks) == first_wording(others)
  claim real_lines(blocks) == real_lines(others)
  claim if every index, block in blocks { block.source_lines() == others[index].source_lines() } {
    shown_lines(blocks) == shown_lines(others)
  }
}

proof fn says_its_pasted_lines(blocks: [Block]) {
  require every block in blocks { block.sources().size > 0 }

  spec lines = blocks.flat_map(block => block.source_lines())
  claim message_words(blocks) == lines.flat_map(line => words(line))
  claim first_wording(blocks) == lines.flat_map(line => wording(line))
  claim real_lines(blocks) == lines
}

proof fn one_line_makes_one_block(blocks: [Block]) {
  require every block in blocks { block.sources().size > 0 }

  spec lines = blocks.flat_map(block => block.source_lines())
  claim if lines.size == 1 { blocks.size == 1 and blocks[0].source_lines() == lines }
}

proof fn scraps_block_by_block(blocks: [Block]) {
  claim if mends_only_scraps(blocks) { blocks.all(has_only_scraps_mended) }

  prove every block in blocks {
    every line in block.source_lines() { shown_lines(blocks).has((quote_depth(block.text), line)) }
  }
}
