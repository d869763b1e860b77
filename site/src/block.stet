// A message is a list of blocks. A block is a whole paragraph or list item, kept as one long line
// and wrapped only to be shown, or else a single line that's never wrapped.
import json { Json }
import ./line { begins_item, body, depth, is_bare }
import ./wording { quote_depth, wording, words }

pub table Kind | label: Str    | wraps: Bool | treatment: Str {
  prose        | "Prose"       | true        | "rewrapped"
  item         | "List item"   | true        | "hanging"
  tabular      | "Table"       | false       | "kept as is"
  log          | "Log or code" | false       | "kept as is"
  signature    | "Signature"   | false       | "kept as is"
}

Kind is Json

// Where a line came from. One that's `edited` was pasted in a log or the like, and may owe its kind
// to that. A paragraph counts as `typed` once it has been edited.
pub type Origin = pasted | edited | typed

Origin is Json

pub type Block {
  pub readonly text: Text,
  pub kind: Kind = :prose,
  // The writer chose the kind in the margin, so it's never guessed again.
  pub is_chosen: Bool = false,
  // It was begun at the keyboard, so even with quote marks it's the writer's own.
  pub is_typed: Bool = false,
  // It's a log only because it was pasted in a stretch that had too few plain words.
  pub is_dense: Bool = false,
  // It got its kind from an edit, and so owes it to none of the lines around it.
  pub is_guessed_alone: Bool = false,
  // It's a row of a paragraph that was marked as a log or the like, and only wrapping began it.
  pub is_later_row: Bool = false,
  // The lines that it was made from, which it forgets once it's edited.
  pub readonly pasted: List<Text> = [],
  // Where each of those came from. It's empty unless overruling has met a typed or edited line.
  pub origins: List<Origin> = [],
}
  claim is_sound(@text, @pasted)

// A block is one line, and so is each that it was made from. It has just their words, so going back
// to them can't undo an edit. It's at the depth of the first, and none of them was deeper, so
// nobody's words are ever passed off as those of someone who replied to them.
pub spec fn is_sound(text: [u8], pasted: [Text]) -> Bool {
  not text.has('\n')
    and (pasted.is_empty()
      or words(text) == pasted.flat_map(line => words(line))
        and quote_depth(text) == quote_depth(pasted[0])
        and every line in pasted {
          not line.has('\n') and quote_depth(line) <= quote_depth(text)
        })
}

// A block as the browser keeps it, where anyone could have changed it. Room there is short, so the
// fields that few blocks need are optional.
pub data Stored {
  text: Text,
  kind: Kind = :prose,
  is_chosen: Bool = false,
  is_typed: Bool = false,
  is_dense: Bool = false,
  is_guessed_alone: Bool = false,
  is_later_row: Bool? = none,
  pasted: List<Text> = [],
  origins: List<Origin>? = none,
}

pub Stored is Json

pub Block is StandIn {
  fn stand_in(self) -> Stored {
    Stored {
      text: @text,
      kind: @kind,
      is_chosen: @is_chosen,
      is_typed: @is_typed,
      is_dense: @is_dense,
      is_guessed_alone: @is_guessed_alone,
      is_later_row: if @is_later_row { true } else { none },
      pasted: @pasted,
      origins: if @origins.is_empty() { none } else { @origins },
    }
  }

  // One that isn't sound is made so, since refusing it would lose the whole message.
  fn from_stand_in(take stored: Stored) -> Block? {
    Stored {
      text,
      kind,
      is_chosen,
      is_typed,
      is_dense,
      is_guessed_alone,
      is_later_row,
      pasted,
      origins,
    } = take stored

    is_whole = not text.has('\n') and is_made_from(text, pasted)
    Block {
      text: if is_whole { text } else { text.replace("\n", " ") },
      kind,
      is_chosen,
      is_typed,
      is_dense,
      is_guessed_alone,
      is_later_row: is_later_row == true,
      pasted: if is_whole { pasted } else { [] },
      origins: origins else [],
    }
  }
}

fn is_made_from(text: Str, pasted: [Text]) -> Bool {
  claim if result and not text.has('\n') { is_sound(text, pasted) }

  if pasted is [only] and only == text { return true }
  first = pasted.first() else return false
  var found = List<Text>()
  for at, line in pasted {
    invariant found == pasted[..at].flat_map(earlier => words(earlier))

    if line.has('\n') or depth(line) > depth(text) { return false }
    found.append(words_of(line))
  }

  depth(first) == depth(text) and found == words_of(text)
}

fn words_of(line: Str) -> List<Text> {
  claim result == words(line)

  body(line).words().map(word => Text(word))
}

pub fn Block.new(text: Str, kind: Kind = :prose, is_typed: Bool = false) -> Block {
  proved require not text.has('\n')

  Block { text, kind, is_typed }
}

pub fn Block.pasted_as(line: Str, kind: Kind, is_dense: Bool) -> Block {
  proved require not line.has('\n')

  Block { text: line, kind, is_dense, pasted: [line] }
}

pub fn Block.with_text(self, take text: Text, take pasted: List<Text> = []) -> Block {
  proved require is_sound(text, pasted)

  Block { ..self, text, pasted }
}

pub fn Block.is_blank(self) -> Bool { is_bare(@text) }

pub fn Block.depth(self) -> Int { depth(@text) }

pub fn Block.is_log_or_table(self) -> Bool { @kind is :log | :tabular }

pub fn Block.is_unedited_output(self) -> Bool { @is_log_or_table() and not @pasted.is_empty() }

// Where one of its pasted lines came from, or its text if it has none.
pub fn Block.origin(self, index: Size) -> Origin {
  if @pasted.is_empty() {
    return if @kind.wraps or @is_guessed_alone { :typed } else { :edited }
  }

  if @origins.get(index) is some(origin) { return origin }

  // Earlier versions saved no origins.
  if @is_typed { :edited } else { :pasted }
}

// Whether these are someone else's words.
pub fn Block.is_quotation(self) -> Bool { @depth() > 0 and not @is_typed }

// Whether it has taken in a scrap that had lost some of its quote marks.
pub fn Block.is_mended(self) -> Bool { @pasted.any(line => depth(line) != depth(@text)) }

// The kind of a line that wraps.
pub fn flowing_kind(line: Str) -> Kind {
  if begins_item(line) { :item } else { :prose }
}

pub spec fn message_wording(blocks: [Block]) -> List<(Int, List<u8>)> {
  blocks.flat_map(block => wording(block.text))
}

pub spec fn message_words(blocks: [Block]) -> List<List<u8>> {
  blocks.flat_map(block => words(block.text))
}

// The words at the depths that they came at, before any mending.
pub spec fn first_wording(blocks: [Block]) -> List<(Int, List<u8>)> {
  blocks.flat_map(block => first_wording_of(block))
}

pub spec fn first_wording_of(block: Block) -> List<(Int, List<u8>)> {
  if block.pasted.is_empty() {
    wording(block.text)
  } else {
    block.pasted.flat_map(line => wording(line))
  }
}

pub spec fn fixed_lines(blocks: [Block]) -> List<Text> {
  blocks.filter(block => not block.kind.wraps).map(block => block.text)
}

// All but the blank lines between paragraphs.
pub spec fn solid(blocks: [Block]) -> List<Block> {
  blocks.filter(block => not (block.is_blank() and block.kind.wraps))
}

pub proof fn wording_joins(a: [Block], b: [Block], c: [Block]) {
  claim message_wording(a + b + c) == message_wording(a) + message_wording(b) + message_wording(c)
  claim fixed_lines(a + b + c) == fixed_lines(a) + fixed_lines(b) + fixed_lines(c)
}
