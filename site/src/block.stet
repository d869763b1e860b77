// A message is a list of blocks. A block is a whole paragraph or list item, kept as one long line
// and wrapped only to be shown, or else a single line that's never wrapped.
import json { Json }
import ./line { begins_item, depth, is_bare }
import ./wording { wording }

pub table Kind | label: Str    | wraps: Bool | treatment: Str {
  prose        | "Prose"       | true        | "rewrapped"
  item         | "List item"   | true        | "hanging"
  tabular      | "Table"       | false       | "kept as is"
  log          | "Log or code" | false       | "kept as is"
  signature    | "Signature"   | false       | "kept as is"
}

Kind is Json

pub data Block {
  text: Text,
  kind: Kind = :prose,
  // The writer chose the kind in the margin, so it's never guessed again.
  is_chosen: Bool = false,
  // It was begun at the keyboard, so even with quote marks it's the writer's own.
  is_typed: Bool = false,
  // It's a log only because it was pasted in a stretch that had too few plain words.
  is_dense: Bool = false,
  // The lines that it was made from, which it forgets once it's edited.
  pasted: List<Text> = [],
}

Block is Json

pub fn Block.is_blank(self) -> Bool { is_bare(@text) }

pub fn Block.depth(self) -> Int { depth(@text) }

// Whether these are someone else's words.
pub fn Block.is_quotation(self) -> Bool { @depth() > 0 and not @is_typed }

// Whether it has taken in a scrap that had lost some of its quote marks.
pub fn Block.is_mended(self) -> Bool { @pasted.any(line => depth(line) != depth(@text)) }

// The kind of a line that wraps.
pub fn flowing_kind(line: Str) -> Kind {
  if begins_item(line) { :item } else { :prose }
}

pub spec fn message_wording(blocks: [Block]) -> List<(Int, List<u8>)> {
  blocks.flat_map(block => wording(block.text))
}

pub spec fn fixed_lines(blocks: [Block]) -> List<Text> {
  blocks.filter(block => not block.kind.wraps).map(block => block.text)
}

pub proof fn wording_joins(a: [Block], b: [Block], c: [Block]) {
  claim message_wording(a + b + c) == message_wording(a) + message_wording(b) + message_wording(c)
  claim fixed_lines(a + b + c) == fixed_lines(a) + fixed_lines(b) + fixed_lines(c)
}
