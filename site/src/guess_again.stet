// What "Guess again" does. A pasted line is guessed as it was when it was pasted, and a written one
// as it was when it was typed.
import ./block { Block, flowing_kind }
import ./edit_guess { typed_kind }
import ./gather { Guess }
import ./overrule_rules { guessing_again_obeys, obeys, one_line_makes_one_block }
import ./parts { given_back, regather, whole_parts }
import ./reader { first_guesses, guess_roles }
import ./scraps { could_be_scrap }
import ./span { Span }

// The blocks that take the place of a span's.
pub fn guessed_again(message: [Block], span: Span) -> List<Block> {
  claim obeys(result, message[span.first..span.end], :guess_again)

  parts = whole_parts(message[span.first..span.end])
  guessed = regather(parts, guesses_for(parts, message, span))
  blocks = guessed.map(block => given_back(block))
  proof one_line_makes_one_block(guessed)
  proof guessing_again_obeys(blocks, guessed, message[span.first..span.end])
  blocks
}

// A span may be just part of a log, so it's guessed among the lines that were pasted around it,
// unless some of it was typed or edited.
fn guesses_for(parts: [Block], message: [Block], span: Span) -> List<Guess> {
  claim result.map(guess => guess.line) == parts.map(part => part.text)
  claim every guess in result { guess.role != :mends or could_be_scrap(guess.line) }

  lines = parts.map(part => part.text)
  if parts.any(part => part.origin() != :pasted) {
    is_paragraph = parts.size == 1 and message[span.first].kind.wraps
    is_alone = parts.map(part => is_paragraph or part.origin() == :written)
    return with_typed_kinds(first_guesses(lines), is_alone)
  }

  above = pasted_lines(message[..span.first])
  guesses = guess_roles(above + lines + pasted_lines(message[span.end..]))
  guesses[above.size..above.size + lines.size].list()
}

// An empty line stands in for each block that's no longer as it was pasted.
fn pasted_lines(blocks: [Block]) -> List<Text> {
  blocks.flat_map(block => if block.is_as_pasted() { block.source_lines() } else { [""] })
}

// A line that `is_alone` gets the kind that typing gives it, and is joined to no other.
fn with_typed_kinds(take guesses: List<Guess>, is_alone: [Bool]) -> List<Guess> {
  claim result.size == (old guesses).size
  claim every index, guess in old guesses {
    result[index].line == guess.line
      and (result[index].role == guess.role or result[index].role is :begins(_))
  }

  for index in 0..guesses.size {
    edit guess = guesses[index]
    if is_alone[index] {
      guess.role = :begins(typed_kind(guess.line))
    } else if index > 0 and is_alone[index - 1] and guess.role is not :begins(_) {
      guess.role = :begins(flowing_kind(guess.line))
    }
  }

  guesses
}
