// A message is a list of blocks. A block is a whole paragraph or list item, kept as one long line
// and wrapped only to be shown, or else a single line that's never wrapped.
import json { Json }
import ./line { begins_item, body, depth, is_wordless }
import ./past { Origin, Past, Source, edited_past, lines_in }
import ./wording { quote_depth, wording, words }

pub table Kind | label: Str    | wraps: Bool | treatment: Str {
  prose        | "Prose"       | true        | "rewrapped"
  item         | "List item"   | true        | "hanging"
  tabular      | "Table"       | false       | "kept as is"
  log          | "Log or code" | false       | "kept as is"
  signature    | "Signature"   | false       | "kept as is"
}

Kind is Json

pub type Block {
  pub readonly text: Text,
  pub readonly kind: Kind = :prose,
  pub readonly past: Past = :written,
  // The writer chose the kind in the margin, so it's never guessed again.
  pub is_chosen: Bool = false,
  // It's a log only because it was pasted in a stretch that had too few plain words.
  pub is_dense: Bool = false,
  // It's a row of a paragraph that was marked as a log or the like, and only wrapping began it.
  pub is_later_row: Bool = false,
  // Its words are the writer's own, so any quote marks that it has don't make it a quotation.
  pub is_by_writer: Bool = false,
}
  claim is_sound(@text, lines_in(@past.sources()))
  // A block that's intact has some sources, and a paragraph that isn't has been `written`.
  claim (@past is :intact(_, _)) == not @past.sources().is_empty()
  claim @past != :retouched or not @kind.wraps

// A block is one line, and so is each that it was made from. It has just their words, so going back
// to them can't undo an edit. It's at the depth of the first, and none of them was deeper, so
// nobody's words are ever passed off as those of someone who replied to them.
pub spec fn is_sound(text: [u8], lines: [Text]) -> Bool {
  not text.has('\n')
    and (lines.is_empty()
      or words(text) == lines.flat_map(line => words(line))
        and quote_depth(text) == quote_depth(lines[0])
        and every line in lines {
          not line.has('\n') and quote_depth(line) <= quote_depth(text)
        })
}

// A block as the browser keeps it, where anyone could have changed it. Room there is short, so the
// fields that few blocks need are optional. The names are those that it has always been saved with:
// `is_typed` is `is_by_writer`, and `pasted` has the lines of its sources, whatever their origins.
pub data Stored {
  text: Text,
  kind: Kind = :prose,
  is_chosen: Bool = false,
  is_typed: Bool = false,
  is_dense: Bool = false,
  is_guessed_alone: Bool = false,
  is_later_row: Bool? = none,
  pasted: List<Text> = [],
  origins: List<Origin>? = none,
}

pub Stored is Json

pub Block is StandIn {
  fn stand_in(self) -> Stored {
    is_usual = @sources()
      .all(source => source.origin == :unrecorded or source.origin == usual_origin(@is_by_writer))
    Stored {
      text: @text,
      kind: @kind,
      is_chosen: @is_chosen,
      is_typed: @is_by_writer,
      is_dense: @is_dense,
      is_guessed_alone: @past.is_guessed_alone(),
      is_later_row: if @is_later_row { true } else { none },
      pasted: @source_lines(),
      origins: if is_usual { none } else { @sources().map(source => source.origin) },
    }
  }

  // One that isn't sound is made so, since refusing it would lose the whole message.
  fn from_stand_in(take stored: Stored) -> Block? {
    is_whole = not stored.text.has('\n') and is_made_from(stored.text, stored.pasted)
    Block {
      text: if is_whole { stored.text } else { stored.text.replace("\n", " ") },
      kind: stored.kind,
      past: if is_whole {
        :intact(sources_in(stored), stored.is_guessed_alone)
      } else {
        edited_past(stored.kind, stored.is_guessed_alone)
      },
      is_chosen: stored.is_chosen,
      is_dense: stored.is_dense,
      is_later_row: stored.is_later_row == true,
      is_by_writer: stored.is_typed,
    }
  }
}

fn sources_in(stored: Stored) -> List<Source> {
  claim lines_in(result) == stored.pasted

  List.filled_by(stored.pasted.size, index => Source {
    line: stored.pasted[index],
    origin: stored.origins?.get(index) else usual_origin(stored.is_typed),
  })
}

// The origin of a line that's saved without one.
fn usual_origin(is_by_writer: Bool) -> Origin {
  if is_by_writer { :unrecorded } else { :pasted }
}

fn is_made_from(text: Str, lines: [Text]) -> Bool {
  claim if result and not text.has('\n') { is_sound(text, lines) }

  if lines is [only] and only == text { return true }
  first = lines.first() else return false
  var found = List<Text>()
  for at, line in lines {
    invariant found == lines[..at].flat_map(earlier => words(earlier))

    if line.has('\n') or depth(line) > depth(text) { return false }
    found.append(words_of(line))
  }

  depth(first) == depth(text) and found == words_of(text)
}

fn words_of(line: Str) -> List<Text> {
  claim result == words(line)

  body(line).words().map(word => Text(word))
}

pub fn Block.new(text: Str, is_by_writer: Bool = false) -> Block {
  proved require not text.has('\n')

  Block { text, is_by_writer }
}

pub fn Block.pasted_as(line: Str, kind: Kind = :prose) -> Block {
  proved require not line.has('\n')

  Block { text: line, kind, past: :intact([Source { line, origin: :pasted }], false) }
}

// One of a block's lines, as a block of its own that has no kind but prose yet.
pub fn Block.part(self, source: Source) -> Block {
  proved require not source.line.has('\n')

  origin = @origin_of(source)
  Block {
    text: source.line,
    past: :intact([Source { ..source, origin }], origin == :written),
    is_by_writer: @is_by_writer,
  }
}

pub spec fn is_part(block: Block) -> Bool { block.source_lines() == [block.text] }

// It counts as edited, unless it's given `sources`.
pub fn Block.with_text(self, take text: Text, take sources: List<Source> = []) -> Block {
  proved require is_sound(text, lines_in(sources))

  is_guessed_alone = @past.is_guessed_alone()
  past = if sources.is_empty() {
    edited_past(@kind, is_guessed_alone)
  } else {
    Past.intact(sources, is_guessed_alone)
  }

  Block { ..self, text, past }
}

// Takes in one more line, which leaves it with this text.
pub fn Block.add_source(edit self, source: Source, take text: Text) {
  proved require @is_intact() and is_sound(text, @source_lines() + [source.line])
  claim @source_lines() == (old @source_lines()) + [source.line]

  @text = text
  if edit @past is :intact(sources, _) { sources.push(source) }
}

// It stays intact if it was, and `is_guessed_alone` if it was, unless that's given.
pub fn Block.with_kind(self, kind: Kind, is_guessed_alone: Bool? = none) -> Block {
  is_alone = is_guessed_alone else @past.is_guessed_alone()
  past = if @past is :intact(sources, _) {
    Past.intact(sources, is_alone)
  } else {
    edited_past(kind, is_alone)
  }

  Block { ..self, kind, past }
}

pub fn Block.is_intact(self) -> Bool { @past is :intact(_, _) }

// The lines that it was made from. It has none once it's been edited.
pub fn Block.sources(self) -> [Source] { @past.sources() }

pub fn Block.source_lines(self) -> List<Text> { lines_in(@sources()) }

// Where its first line came from.
pub fn Block.origin(self) -> Origin {
  match @past {
    :intact(sources, _) => @origin_of(sources[0])
    :retouched => :retouched
    :written => :written
  }
}

pub fn Block.is_as_pasted(self) -> Bool {
  @is_intact() and @sources().all(source => @origin_of(source) == :pasted)
}

// Before origins were saved, a line counted as edited for as long as its words were the writer's.
fn Block.origin_of(self, source: Source) -> Origin {
  if source.origin != :unrecorded { return source.origin }
  if @is_by_writer { :retouched } else { :pasted }
}

pub fn Block.is_wordless(self) -> Bool { is_wordless(@text) }

pub fn Block.depth(self) -> Int { depth(@text) }

pub fn Block.is_log_or_table(self) -> Bool { @kind is :log | :tabular }

pub fn Block.is_intact_output(self) -> Bool { @is_log_or_table() and @is_intact() }

// Whether these are someone else's words.
pub fn Block.is_quotation(self) -> Bool { @depth() > 0 and not @is_by_writer }

// Whether it has taken in a scrap that had lost some of its quote marks.
pub fn Block.is_mended(self) -> Bool {
  @sources().any(source => depth(source.line) != depth(@text))
}

// The kind of a line that wraps.
pub fn flowing_kind(line: Str) -> Kind {
  if begins_item(line) { :item } else { :prose }
}

pub spec fn message_wording(blocks: [Block]) -> List<(Int, List<u8>)> {
  blocks.flat_map(block => wording(block.text))
}

pub spec fn message_words(blocks: [Block]) -> List<List<u8>> {
  blocks.flat_map(block => words(block.text))
}

// The words at the depths that they came at, before any mending.
pub spec fn first_wording(blocks: [Block]) -> List<(Int, List<u8>)> {
  blocks.flat_map(block => first_wording_of(block))
}

pub spec fn first_wording_of(block: Block) -> List<(Int, List<u8>)> {
  if block.is_intact() {
    block.source_lines().flat_map(line => wording(line))
  } else {
    wording(block.text)
  }
}

pub spec fn is_pasted_output(block: Block) -> Bool {
  block.kind is :log | :tabular and block.source_lines() == [block.text]
}

pub spec fn fixed_lines(blocks: [Block]) -> List<Text> {
  blocks.filter(block => not block.kind.wraps).map(block => block.text)
}

// All but the blank lines between paragraphs.
pub spec fn solid(blocks: [Block]) -> List<Block> {
  blocks.filter(block => not (block.is_wordless() and block.kind.wraps))
}

pub proof fn wording_joins(a: [Block], b: [Block], c: [Block]) {
  claim message_wording(a + b + c) == message_wording(a) + message_wording(b) + message_wording(c)
  claim fixed_lines(a + b + c) == fixed_lines(a) + fixed_lines(b) + fixed_lines(c)
}
