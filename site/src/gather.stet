// Makes blocks of single lines. The guesses come from elsewhere and may be wrong, so what's claimed
// here holds whatever they are.
import ./block { Block, Kind, fixed_lines, is_part, message_wording }
import ./line { body, depth, is_wordless }
import ./wording { at_depth, join_keeps_words, quote_depth, wording, words }

// A line that `mends` continues a quotation, though earlier wrapping has cost it some quote marks.
pub type Role = begins(Kind) | continues | mends

pub data Guess { line: Text, role: Role, is_dense: Bool = false }

// Each of `parts` is one line, which brings its origin with it, and has one of `guesses`.
pub fn gather(parts: [Block], guesses: [Guess]) -> List<Block> {
  proved require every part in parts { is_part(part) }
  proved require parts.map(part => part.text) == guesses.map(guess => guess.line)

  // Every line goes into one block, in order, and no word is lost, added or moved.
  claim result.flat_map(block => block.source_lines()) == guesses.map(guess => guess.line)
  claim every block in result { is_faithful(block) }

  // A line that's alone has the origin that it came with.
  claim if parts is [only] { result.all(block => block.origin() == only.origin()) }

  // Only mending changes a word's depth.
  claim if guesses.all(guess => guess.role != :mends) {
    message_wording(result) == guesses.flat_map(guess => wording(guess.line))
  }

  // That goes for each line by itself, whatever is mended around it.
  claim keeps_depths(shown_lines(result), guesses)
  claim message_wording(result) == shown_lines(result).flat_map(shown_wording)

  // Each line of a log or a table is a block of its own, byte for byte.
  claim fixed_lines(result) == guesses.filter(is_fixed).map(guess => guess.line)

  var blocks = List<Block>()
  for at, guess in guesses {
    // Each line so far is shown at a depth that its guess allows.
    invariant keeps_depths(shown_lines(blocks), guesses[..at])
    invariant message_wording(blocks) == shown_lines(blocks).flat_map(shown_wording)
    invariant if at <= 1 {
      blocks.map(block => block.origin()) == parts[..at].map(part => part.origin())
    }

    add(edit blocks, parts[at], guess)
  }

  blocks
}

fn add(edit blocks: List<Block>, part: Block, guess: Guess) {
  proved require is_part(part) and part.text == guess.line
  proved require every block in blocks { is_faithful(block) }
  claim every block in blocks { is_faithful(block) }
  claim blocks.flat_map(block => block.source_lines())
    == (old blocks).flat_map(block => block.source_lines()) + [guess.line]
  claim if guess.role != :mends {
    message_wording(blocks) == message_wording(old blocks) + wording(guess.line)
  }

  claim if (old blocks).is_empty() { blocks is [only] and only.origin() == part.origin() }
  claim shown_lines(blocks) == shown_lines(old blocks) + [(last_depth(blocks), guess.line)]
  claim message_wording(blocks)
    == message_wording(old blocks) + at_depth(last_depth(blocks), words(guess.line))
  claim last_depth(blocks) == quote_depth(guess.line)
    or guess.role == :mends
      and last_depth(blocks) > quote_depth(guess.line)
      and shown_lines(old blocks).last() is some((level, _))
      and level == last_depth(blocks)

  claim fixed_lines(blocks)
    == fixed_lines(old blocks) + if is_fixed(guess) { [guess.line] } else { [] }

  if blocks.last() is some(last) and can_join(last, guess) {
    prove blocks == blocks[..blocks.size - 1] + [last]
    longer = joined(blocks.remove(blocks.size - 1), part)
    blocks.push(longer)
  } else {
    var begun = part.with_kind(kind_alone(guess))
    begun.is_dense = guess.is_dense
    blocks.push(begun)
  }
}

// It's one line or a paragraph of several, and so by Block's own claim it has their words.
spec fn is_faithful(block: Block) -> Bool {
  block.source_lines() == [block.text] or block.kind.wraps and block.sources().size > 1
}

// Each source's line, after the depth at which its words are now shown.
pub spec fn shown_lines(blocks: [Block]) -> List<(Int, Text)> {
  blocks.flat_map(block => block.source_lines().map(line => (quote_depth(block.text), line)))
}

pub spec fn shown_wording(shown: (Int, Text)) -> List<(Int, List<u8>)> {
  at_depth(shown.0, words(shown.1))
}

// A line is shown at its own depth, unless it mends. Then it may be deeper, but only by being at
// the depth of the line above it.
pub spec fn keeps_depths(shown: [(Int, Text)], guesses: [Guess]) -> Bool {
  shown.size == guesses.size and every index, guess in guesses {
    (level, line) = shown[index]
    line == guess.line
      and (level == quote_depth(line)
        or guess.role == :mends
          and level > quote_depth(line)
          and index > 0
          and level == shown[index - 1].0)
  }
}

spec fn last_depth(blocks: [Block]) -> Int {
  if blocks.last() is some(last) { quote_depth(last.text) } else { 0 }
}

pub spec fn is_fixed(guess: Guess) -> Bool { guess.role is :begins(kind) and not kind.wraps }

fn kind_alone(guess: Guess) -> Kind {
  if guess.role is :begins(kind) { kind } else { :prose }
}

fn can_join(block: Block, guess: Guess) -> Bool {
  if not block.kind.wraps or block.is_wordless() or is_wordless(guess.line) { return false }
  match guess.role {
    :begins(_) => false
    :continues => depth(guess.line) == block.depth()
    :mends => depth(guess.line) <= block.depth()
  }
}

fn joined(take block: Block, part: Block) -> Block {
  proved require not block.is_wordless() and not part.is_wordless()
  proved require block.is_intact() and is_part(part) and part.depth() <= block.depth()
  claim words(result.text) == words((old block).text) + words(part.text)
  claim quote_depth(result.text) == quote_depth((old block).text)
  claim result.source_lines() == (old block).source_lines() + [part.text]
    and result.kind == (old block).kind

  proof join_keeps_words(block.text, body(part.text))
  block.add_source(part.sources()[0], "{block.text.trim_end()} {body(part.text)}")
  block
}
