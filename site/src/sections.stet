// What the sheet draws. A section is one passage, with its rows in their colors and its margin
// mark.
import ./block { Block, Kind }
import ./clues { clue_in }
import ./layout { Layout }
import ./line { body, depth, lead_size, margin_size }
import ./past { Source }
import ./span { Span }
import ./stretches { dense_reason }
import ./trim_mark { is_trim_mark }
import ./wrap { Row }

pub type Ink = plain | marker | mended | level(Int)

pub data Piece { text: Text, ink: Ink }

pub data Painted { depth: Int, is_muted: Bool, pieces: List<Piece> }

// A blank line has no kind.
pub data Section { kind: Kind?, is_mended: Bool, is_chosen: Bool, rows: List<Painted> }

pub fn section(blocks: [Block], layout: Layout, span: Span) -> Section {
  var rows = List<Painted>()
  for index in span.first..span.end {
    accents = accents_of(blocks[index])
    is_muted = is_trim_mark(blocks[index].text)
    for row in layout.blocks[index].rows { rows.push(paint(row, accents, is_muted)) }
  }

  first = blocks[span.first]
  Section {
    kind: if first.is_wordless() { none } else { first.kind },
    is_mended: first.is_mended(),
    is_chosen: blocks[span.first..span.end].any(block => block.is_chosen),
    rows,
  }
}

// Why a section's blocks are treated as they are.
pub fn reason(blocks: [Block]) -> Text {
  first = blocks[0]
  if blocks.any(block => block.is_chosen) { return "You chose this." }
  if blocks is [only] and is_trim_mark(only.text) { return "It marks where something was trimmed." }
  if first.is_mended() {
    return "The highlighted words had lost quote marks, and were put back."
  }

  clue = blocks
    .filter_map(block => clue_in(block.text))
    .first_where(found => found.kind_alone == first.kind)
  if blocks.any(block => block.is_dense) {
    return if clue is some(found) { "{found.reason} {dense_reason}" } else { dense_reason }
  }

  if clue is some(found) { return found.reason }
  match first.kind {
    :prose => "It reads as ordinary writing."
    :item => "It begins with a bullet or a number."
    :tabular => "Its words line up in columns."
    :log | :signature => "It’s set out like one, or goes on from one."
  }
}

// Some bytes of a block that stand out.
data Accent { from: Int, to: Int, ink: Ink }

fn accents_of(block: Block) -> List<Accent> {
  var accents = List<Accent>(), end = 0
  if block.kind == :item {
    accents.push(Accent { from: margin_size(block.text), to: lead_size(block.text), ink: :marker })
  }

  for index, Source { line, .. } in block.sources() {
    from = end + 1
    end = if index == 0 { line.trim_end().size } else { from + body(line).trim_end().size }
    if depth(line) != block.depth() { accents.push(Accent { from, to: end, ink: :mended }) }
  }

  accents
}

fn paint(row: Row, accents: [Accent], is_muted: Bool) -> Painted {
  var at: Int = margin_size(row.text)
  var pieces = paint_margin(row.text[..at])
  shift = row.hang_size() - row.from
  for accent in accents {
    (from, to) = (max(accent.from + shift, at), min(accent.to + shift, row.text.size))
    if from >= to { continue }
    pieces.push(Piece { text: row.text[at..from], ink: :plain })
    pieces.push(Piece { text: row.text[from..to], ink: accent.ink })
    at = to
  }

  pieces.push(Piece { text: row.text[at..], ink: :plain })
  Painted {
    depth: depth(row.text),
    is_muted,
    pieces: pieces.filter(piece => not piece.text.is_empty()),
  }
}

// Each quote mark has the color of its own level.
fn paint_margin(margin: Str) -> List<Piece> {
  var pieces = List<Piece>()
  for index, part in margin.split_inclusive('>') {
    pieces.push(Piece { text: part, ink: if part.has('>') { :level(index + 1) } else { :plain } })
  }

  pieces
}
