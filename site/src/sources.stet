// The lines that overruling makes blocks again from. A pasted line is as it came. A typed one is
// whole, since where it wraps is no line break, unless it's to be kept as it's shown.
import ./block { Block, Origin, first_wording, first_wording_of, message_words }
import ./line { begins_item, body, depth, is_bare }
import ./wording { rows_rejoin, wording, wording_has_words, words }
import ./wrap { wrap }

// The flags are those of the block that it will begin.
pub data Source { line: Text, origin: Origin, is_typed: Bool, is_later_row: Bool }

// The lines that some blocks would be if each join were taken back, and nothing were wrapped.
pub spec fn real_lines(blocks: [Block]) -> List<Text> {
  blocks.flat_map(block => real_lines_of(block))
}

pub spec fn real_lines_of(block: Block) -> List<Text> {
  if block.pasted.is_empty() { [block.text] } else { block.pasted }
}

// Whether a block has lines to go back to, and none of them was a paragraph that's now in rows.
pub spec fn goes_back(block: Block) -> Bool {
  not block.pasted.is_empty() and not (block.kind.wraps and block.origins.has(:typed))
}

// They're single lines, with the blocks' words at the depths that they came at.
pub spec fn are_sources_of(sources: [Source], blocks: [Block]) -> Bool {
  every source in sources { not source.line.has('\n') }
    and sources_wording(sources) == first_wording(blocks)
    and sources_words(sources) == message_words(blocks)
}

spec fn sources_wording(sources: [Source]) -> List<(Int, List<u8>)> {
  sources.flat_map(source => wording(source.line))
}

spec fn sources_words(sources: [Source]) -> List<List<u8>> {
  sources.flat_map(source => words(source.line))
}

// Rows that were marked as a log are one line again.
pub fn whole_sources(blocks: [Block]) -> List<Source> {
  claim are_sources_of(result, blocks) and result.size <= real_lines(blocks).size
  claim if blocks.size == 1 or blocks.all(block => block.kind.wraps) {
    result.map(source => source.line) == real_lines(blocks)
  }

  claim if blocks is [only] and only.pasted.is_empty() {
    result.all(source => source.origin != :pasted)
  }

  var sources = List<Source>()
  for at, block in blocks {
    invariant are_sources_of(sources, blocks[..at])
      and sources.size <= real_lines(blocks[..at]).size
    invariant if at <= 1 or blocks.all(each => each.kind.wraps) {
      sources.map(source => source.line) == real_lines(blocks[..at])
    }

    add_whole(edit sources, block)
  }

  sources
}

fn add_whole(edit sources: List<Source>, block: Block) {
  proved require every source in sources { not source.line.has('\n') }
  claim every source in sources { not source.line.has('\n') }
  claim sources_wording(sources) == sources_wording(old sources) + first_wording_of(block)
  claim sources_words(sources) == sources_words(old sources) + words(block.text)
  claim sources.size <= (old sources).size + real_lines_of(block).size
  claim if block.kind.wraps or (old sources).is_empty() {
    sources.map(source => source.line)
      == (old sources).map(source => source.line) + real_lines_of(block)
  }

  claim if (old sources).is_empty() and block.pasted.is_empty() {
    sources.all(source => source.origin != :pasted)
  }

  own = sources_of(block)
  if own is [row]
      and not block.kind.wraps
      and sources.last() is some(above)
      and goes_on(above, row) {
    proof rows_rejoin(above.line, row.line)
    longer = Source { ..above, line: "{above.line} {body(row.line)}" }
    prove sources == sources[..sources.size - 1] + [above]
    sources.truncate(sources.size - 1)
    sources.push(longer)
  } else {
    sources.append(own)
  }
}

// An edit may have put some other line above a row.
fn goes_on(above: Source, row: Source) -> Bool {
  row.is_later_row
    and above.origin == :typed
    and depth(above.line) == depth(row.line)
    and not is_bare(above.line)
    and not is_bare(row.line)
}

// A paragraph that was typed or edited is the rows that it has at `width`.
pub fn shown_sources(blocks: [Block], width: Int) -> List<Source> {
  claim are_sources_of(result, blocks)
  claim if blocks.all(goes_back) {
    result.map(source => source.line) == blocks.flat_map(block => block.pasted)
  }

  var sources = List<Source>()
  for block in blocks { sources.append(shown_sources_of(block, width)) }

  sources
}

fn shown_sources_of(block: Block, width: Int) -> List<Source> {
  claim are_sources_of(result, [block])
  claim if goes_back(block) { result.map(source => source.line) == block.pasted }

  own = sources_of(block)
  var sources = List<Source>()
  for index, source in own {
    invariant sources_wording(sources) == sources_wording(own[..index])
    invariant sources_words(sources) == sources_words(own[..index])

    if source.origin == :typed and block.kind.wraps {
      is_item = if index == 0 { block.kind == :item } else { begins_item(source.line) }
      sources.append(rows_from(source, is_item, width))
    } else {
      sources.push(source)
    }
  }

  sources
}

fn rows_from(source: Source, is_item: Bool, width: Int) -> List<Source> {
  claim source.line.has('\n') or every row in result { not row.line.has('\n') }
  claim sources_wording(result) == wording(source.line)
  claim sources_words(result) == words(source.line)

  rows = wrap(source.line, is_item, width)
  sources = rows.map(row => Source { ..source, line: row.text, is_later_row: row.from > 0 })
  spec lines = rows.map(row => row.text)
  proof flat_map_same(rows, row => wording(row.text), lines, line => wording(line))
  proof wording_has_words(lines, source.line)
  proof flat_map_same(sources, row => wording(row.line), lines, line => wording(line))
  sources
}

fn sources_of(block: Block) -> List<Source> {
  claim result.map(source => source.line) == real_lines_of(block)
    and are_sources_of(result, [block])
  claim if goes_back(block) and block.kind.wraps { result.all(source => source.origin != :typed) }
  claim if block.pasted.is_empty() { result.all(source => source.origin != :pasted) }

  lines: List<Text> = if block.pasted.is_empty() { [block.text] } else { block.pasted }
  sources = List.filled_by(lines.size, index => Source {
    line: lines[index],
    origin: block.origin(index),
    is_typed: block.is_typed,
    is_later_row: block.is_later_row,
  })

  proof flat_map_same(sources, source => wording(source.line), lines, line => wording(line))
  proof flat_map_same(sources, source => words(source.line), lines, line => words(line))
  sources
}
