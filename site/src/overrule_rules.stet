// What every choice in the margin has to keep, and the lemmas about it. Nothing here runs in the
// page.
import ./block { Block, first_wording, fixed_lines, is_part, message_wording, message_words }
import ./gather { shown_lines, shown_wording }
import ./overrule { Ruling }
import ./parts { goes_back, real_lines }
import ./reader { mends_only_scraps }
import ./scraps { could_be_scrap }
import ./wording { quote_depth, wording, words }

// The rules of overruling, for the blocks that there `were` and those that there `are`.
pub spec fn obeys(are: [Block], were: [Block], ruling: Ruling) -> Bool {
  is_kept_as_is = ruling is :treat_as(kind) and not kind.wraps

  // The words and their order are the same, and so is the depth that each came at.
  message_words(are) == message_words(were)
    and first_wording(are) == first_wording(were)
    and match ruling {
      // Prose that becomes an item, or the other way round, keeps any mend.
      :treat_as(kind) if kind.wraps and were.all(block => block.kind.wraps) =>
        message_wording(are) == message_wording(were)
      // Any other choice of a kind, or taking a mend back, shows each word at the depth it came at.
      :treat_as(_) | :unjoin => message_wording(are) == first_wording(were)
      :guess_again => are.all(has_only_scraps_mended)
      // A line keeps its depth, or else is mended into the line above.
      :join_above => mends_upward(are)
    }
    // What's marked as a log or a table goes back to the very lines that were pasted.
    and if is_kept_as_is and were.all(goes_back) {
      fixed_lines(are) == were.flat_map(block => block.source_lines())
    }
    // No other choice makes a line break, either to show or to put back later.
    and if not is_kept_as_is { adds_no_break(are, were) }
    // A typed or edited paragraph is guessed again whole, and doesn't come to count as pasted.
    and if ruling == :guess_again and were is [only] and not only.is_intact() {
      are.size == 1 and are[0].text == only.text and not are[0].is_intact()
    }
}

spec fn adds_no_break(are: [Block], were: [Block]) -> Bool {
  real_lines(are).size <= real_lines(were).size
    and if were.all(block => block.kind.wraps) { real_lines(are) == real_lines(were) }
}

// A line keeps its depth, unless it's a scrap that has been mended.
spec fn has_only_scraps_mended(block: Block) -> Bool {
  every line in block.source_lines() {
    quote_depth(line) == quote_depth(block.text)
      or quote_depth(line) < quote_depth(block.text) and could_be_scrap(line)
  }
}

spec fn mends_upward(blocks: [Block]) -> Bool {
  shown = shown_lines(blocks)
  message_wording(blocks) == shown.flat_map(shown_wording) and every index, (level, line) in shown {
    level == quote_depth(line)
      or level > quote_depth(line) and index > 0 and level == shown[index - 1].0
  }
}

spec fn have_same_lines(blocks: [Block], others: [Block]) -> Bool {
  blocks.size == others.size and every index, block in blocks {
    block.text == others[index].text
      and (block.source_lines() == others[index].source_lines()
        or not block.is_intact() and others[index].source_lines() == [block.text])
  }
}

pub proof fn same_lines_say_the_same(blocks: [Block], others: [Block]) {
  require have_same_lines(blocks, others)
  claim message_words(blocks) == message_words(others)
  claim message_wording(blocks) == message_wording(others)
  claim first_wording(blocks) == first_wording(others)
  claim real_lines(blocks) == real_lines(others)
  claim if every index, block in blocks { block.source_lines() == others[index].source_lines() } {
    shown_lines(blocks) == shown_lines(others)
  }
}

pub proof fn says_its_source_lines(blocks: [Block]) {
  require every block in blocks { block.sources().size > 0 }

  spec lines = blocks.flat_map(block => block.source_lines())
  claim message_words(blocks) == lines.flat_map(line => words(line))
  claim first_wording(blocks) == lines.flat_map(line => wording(line))
  claim real_lines(blocks) == lines
}

pub proof fn parts_are_real_lines(parts: [Block]) {
  require every part in parts { is_part(part) }
  claim first_wording(parts) == message_wording(parts)
  claim real_lines(parts) == parts.map(part => part.text)
}

pub proof fn one_line_makes_one_block(blocks: [Block]) {
  require every block in blocks { block.sources().size > 0 }

  spec lines = blocks.flat_map(block => block.source_lines())
  claim if lines.size == 1 { blocks.size == 1 and blocks[0].source_lines() == lines }
}

// The blocks that there `were` have been `guessed` at, and given back as those that there `are`.
pub proof fn guessing_again_obeys(are: [Block], guessed: [Block], were: [Block]) {
  require have_same_lines(are, guessed) and mends_only_scraps(guessed)
  require message_words(guessed) == message_words(were)
  require first_wording(guessed) == first_wording(were) and adds_no_break(guessed, were)
  require if were is [only] and not only.is_intact() {
    are.size == 1 and are[0].text == only.text and not are[0].is_intact()
  }

  claim obeys(are, were, :guess_again)

  same_lines_say_the_same(are, guessed)
  scraps_block_by_block(guessed)
}

proof fn scraps_block_by_block(blocks: [Block]) {
  claim if mends_only_scraps(blocks) { blocks.all(has_only_scraps_mended) }

  prove every block in blocks {
    every line in block.source_lines() { shown_lines(blocks).has((quote_depth(block.text), line)) }
  }
}
