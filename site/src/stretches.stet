// The last guess, for output that no clue gave away. A stretch is a whole run of pasted lines, at
// one depth, that would otherwise be prose. It's a log if it's dense with numbers, paths and such.
import unicode
import ./gather { Guess }
import ./line { body, depth }
import ./sentences { stands_alone }

pub const dense_reason =
  "At least one word in five isn’t plain, but is a number, a path or the like."

// These don't count at either end of a word.
const punctuation = ".,;:!?*()\"'“”„‘’‚«»‹›「」『』"

// Apostrophes and hyphens. The last three are unseen: a soft hyphen, and what Persian and the
// scripts of India put between letters to shape them.
const joiners = "'’-‐‑\u{ad}\u{200c}\u{200d}"

pub fn keep_dense_stretches(guesses: [Guess]) -> List<Guess> {
  // It only ever keeps a line as it came, so it can't join one, wrap one or change its depth.
  claim result.size == guesses.size
  claim every index, guess in guesses {
    result[index].line == guess.line
      and (result[index].role == guess.role or result[index].role == :begins(:log))
  }

  is_prose = prose_lines(guesses)
  var kept = guesses.list(), first: Size = 0
  for end in 1..=guesses.size {
    goes_on = end < guesses.size
      and is_prose[first]
      and is_prose[end]
      and depth(guesses[end].line) == depth(guesses[first].line)
    if goes_on { continue }
    if is_prose[first] and counts(guesses, first, end) and is_dense(guesses[first..end]) {
      for index in first..end {
        kept[index].role = :begins(:log)
        kept[index].is_dense = true
      }
    }

    first = end
  }

  kept
}

// Whether each line is part of a paragraph of prose that wasn't mended.
fn prose_lines(guesses: [Guess]) -> List<Bool> {
  var found = List<Bool>(), start = 0
  for index, guess in guesses {
    match guess.role {
      :begins(kind) => {
        start = index
        found.push(kind == :prose and not stands_alone(guess.line))
      }
      :continues => found.push(found[start])
      :mends => {
        found[start..].fill(false)
        found.push(false)
      }
    }
  }

  found
}

// One line is too little to go on, unless it touches a log and doesn't read as a remark on it.
fn counts(guesses: [Guess], first: Size, end: Size) -> Bool {
  if end - first > 1 { return true }
  [first - 1, end].any(near => guesses.get(near)?.role is some(:begins(:log)))
    and guesses[first].line.trim_end().bytes.last() is not some('.' | '?' | '!' | ':')
}

fn is_dense(stretch: [Guess]) -> Bool {
  var all = 0, others = 0
  for guess in stretch {
    for word in body(guess.line).words() {
      all += 1
      if not is_plain(word) { others += 1 }
    }
  }

  5 * others >= all
}

fn is_plain(word: Str) -> Bool {
  core = unicode.trim_where(word, char => is_among(punctuation, char))
  core.first_chars(1).chars.any(unicode.is_letter)
    and unicode.trim_where(core, char => is_among(joiners, char)) == core
    and core.chars.all(char => is_spelling(char) or is_among(joiners, char))
}

// In many alphabets an accent or a vowel is a mark on the letter before it.
fn is_spelling(char: Char) -> Bool {
  unicode.is_letter(char) or unicode.mark_category(char) is not none
}

fn is_among(set: Str, char: Char) -> Bool { set.chars.any(member => member == char) }
