// Guesses the kind of a line that's typed or edited, from little more than that line.
import ./block { Block, Kind, flowing_kind }
import ./clues { clue_in }
import ./fixed { has_columns }
import ./line { columns }

// Once a paragraph is wider than this, no edit makes it spring out into one line.
const widest_to_unwrap = 72

// Each key has the whole line looked at again, so a huge one would take hours to go through by key.
const longest_replay = 1000

// A kind is only guessed again if the edit has changed what the line itself looks like. The first
// guess had the lines around it to go on, and so was the better one.
pub fn kind_after_edit(blocks: [Block], index: Size, text: Str) -> Kind {
  block = blocks[index]
  if block.is_chosen { return block.kind }
  if block.kind.wraps and columns(block.text) > widest_to_unwrap { return flowing_kind(text) }

  is_in_run = [index - 1, index + 1].any(near => blocks.get(near)?.kind == block.kind)
  if not block.kind.wraps and is_in_run and not block.past.is_guessed_alone() { return block.kind }
  if own_kind(text) == own_kind(block.text) { block.kind } else { own_kind(text) }
}

// The kind that typing a line from its start would give it.
pub fn typed_kind(line: Str) -> Kind {
  for end in 0..min(line.size, longest_replay) {
    start = line.first_bytes(end)
    if columns(start) > widest_to_unwrap and own_kind(start).wraps { return flowing_kind(line) }
  }

  own_kind(line)
}

fn own_kind(line: Str) -> Kind {
  if clue_in(line) is some(clue) { return clue.kind_alone }
  if has_columns(line) { :tabular } else { flowing_kind(line) }
}
