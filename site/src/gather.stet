// Makes blocks of pasted lines. The guesses come from elsewhere and may be wrong, so what's claimed
// here holds whatever they are.
import ./block { Block, Kind, fixed_lines, message_wording }
import ./line { body, depth, is_bare }
import ./wording { at_depth, join_keeps_words, quote_depth, wording, words }

// A line that `mends` continues a quotation, though earlier wrapping has cost it some quote marks.
pub type Role = begins(Kind) | continues | mends

pub data Guess { line: Text, role: Role, is_dense: Bool = false }

pub fn gather(guesses: [Guess]) -> List<Block> {
  proved require every guess in guesses { not guess.line.has('\n') }

  // Every line goes into one block, in order, and no word is lost, added or moved.
  claim result.flat_map(block => block.pasted) == guesses.map(guess => guess.line)
  claim every block in result { is_faithful(block) }

  // Only mending changes a word's depth.
  claim if guesses.all(guess => guess.role != :mends) {
    message_wording(result) == guesses.flat_map(guess => wording(guess.line))
  }

  // That goes for each line by itself, whatever is mended around it.
  claim keeps_depths(shown_lines(result), guesses)
  claim message_wording(result) == shown_lines(result).flat_map(shown_wording)

  // Each line of a log or a table is a block of its own, byte for byte.
  claim fixed_lines(result) == guesses.filter(is_fixed).map(guess => guess.line)

  var blocks = List<Block>()
  for at, guess in guesses {
    invariant keeps_depths(shown_lines(blocks), guesses[..at])
    invariant message_wording(blocks) == shown_lines(blocks).flat_map(shown_wording)

    add(edit blocks, guess)
  }

  blocks
}

fn add(edit blocks: List<Block>, guess: Guess) {
  proved require not guess.line.has('\n') and every block in blocks { is_faithful(block) }
  claim every block in blocks { is_faithful(block) }
  claim blocks.flat_map(block => block.pasted)
    == (old blocks).flat_map(block => block.pasted) + [guess.line]
  claim if guess.role != :mends {
    message_wording(blocks) == message_wording(old blocks) + wording(guess.line)
  }

  claim shown_lines(blocks) == shown_lines(old blocks) + [(last_depth(blocks), guess.line)]
  claim message_wording(blocks)
    == message_wording(old blocks) + at_depth(last_depth(blocks), words(guess.line))
  claim last_depth(blocks) == quote_depth(guess.line)
    or guess.role == :mends
      and last_depth(blocks) > quote_depth(guess.line)
      and shown_lines(old blocks).last() is some((level, _))
      and level == last_depth(blocks)

  claim fixed_lines(blocks)
    == fixed_lines(old blocks) + if is_fixed(guess) { [guess.line] } else { [] }

  if blocks.last() is some(last) and can_join(last, guess) {
    longer = joined(last, guess.line)
    prove blocks == blocks[..blocks.size - 1] + [last]
    blocks.truncate(blocks.size - 1)
    blocks.push(longer)
  } else {
    blocks.push(Block.pasted_as(guess.line, kind_alone(guess), guess.is_dense))
  }
}

// It's one pasted line or a paragraph of several, and so by Block's own claim it has their words.
spec fn is_faithful(block: Block) -> Bool {
  block.pasted == [block.text] or block.kind.wraps and block.pasted.size > 1
}

// Each pasted line, after the depth at which its words are now shown.
pub spec fn shown_lines(blocks: [Block]) -> List<(Int, Text)> {
  blocks.flat_map(block => block.pasted.map(line => (quote_depth(block.text), line)))
}

pub spec fn shown_wording(shown: (Int, Text)) -> List<(Int, List<u8>)> {
  at_depth(shown.0, words(shown.1))
}

// A line is shown at its own depth, unless it mends. Then it may be deeper, but only by being at
// the depth of the line above it.
pub spec fn keeps_depths(shown: [(Int, Text)], guesses: [Guess]) -> Bool {
  shown.size == guesses.size and every index, guess in guesses {
    (level, line) = shown[index]
    line == guess.line
      and (level == quote_depth(line)
        or guess.role == :mends
          and level > quote_depth(line)
          and index > 0
          and level == shown[index - 1].0)
  }
}

spec fn last_depth(blocks: [Block]) -> Int {
  if blocks.last() is some(last) { quote_depth(last.text) } else { 0 }
}

pub spec fn is_fixed(guess: Guess) -> Bool { guess.role is :begins(kind) and not kind.wraps }

fn kind_alone(guess: Guess) -> Kind {
  if guess.role is :begins(kind) { kind } else { :prose }
}

fn can_join(block: Block, guess: Guess) -> Bool {
  if not block.kind.wraps or block.is_blank() or is_bare(guess.line) { return false }
  match guess.role {
    :begins(_) => false
    :continues => depth(guess.line) == block.depth()
    :mends => depth(guess.line) <= block.depth()
  }
}

fn joined(block: Block, line: Str) -> Block {
  proved require not block.is_blank() and not is_bare(line)
  proved require not block.pasted.is_empty() and not line.has('\n') and depth(line) <= block.depth()
  claim words(result.text) == words(block.text) + words(line)
  claim quote_depth(result.text) == quote_depth(block.text)
  claim result.pasted == block.pasted + [line] and result.kind == block.kind

  proof join_keeps_words(block.text, body(line))
  block.with_text("{block.text.trim_end()} {body(line)}", pasted: block.pasted + [line])
}
