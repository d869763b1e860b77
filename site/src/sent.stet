// The text that's copied or downloaded. Flowed mail takes a space at the end of a line to mean that
// the next line goes on from it, so stray ones are left out.
import ./block { Block, is_pasted_output }
import ./layout { Layout, Wrapped, lay_out, row_texts }
import ./line { body }
import ./wording { looks_like_item, margin_end, quote_depth, spaces_add_no_words, words }

const blanks = ascii_set(" \t")

// `layout` is that of `blocks`.
pub fn sent_text(blocks: [Block], layout: Layout) -> Text {
  require layout.blocks.size == blocks.size
  claim if blocks.size > 0 and every line in row_texts(layout.blocks) { not line.has('\n') } {
    are_sent_as(result.bytes.parts('\n'), owned_rows(blocks, layout.blocks))
  }

  var lines = List<Text>()
  for index, block in blocks {
    invariant are_sent_as(
      lines.map(line => line.bytes),
      owned_rows(blocks[..index], layout.blocks[..index]),
    )

    lines.append(layout.blocks[index].rows.map(row => Text(sent_line(row.text, block))))
  }

  lines.join("\n")
}

// `row` is one of the rows of `block`.
fn sent_line(row: Str, block: Block) -> Str {
  claim is_sent_as(result, row, block)

  // Logs and tables stay exactly as pasted, and a patch may not apply without its spaces.
  if block.is_intact_output() { return row }
  line = row.trim_end_chars(blanks)
  if row == block.text and opens_signature(block) { row[..line.size + 1] } else { line }
}

// An edit can leave "-- " with the kind of the line that it was cut from, so only a kind that the
// writer chose counts against it.
fn opens_signature(block: Block) -> Bool {
  text = body(block.text)
  text.starts_with("-- ")
    and text.trim_end_chars(blanks) == "--"
    and (block.kind == :signature or not block.is_chosen)
}

// The rules of sending, for one row of a block.
spec fn is_sent_as(line: [u8], row: [u8], block: Block) -> Bool {
  is_shortened(line, row)
    and if block.kind is :log | :tabular and block.source_lines().size > 0 {
      line == row
    } else if keeps_one_space(block) and row == block.text {
      line == row[..margin_end(row) + 3]
    } else {
      line.last() is not some(' ' | '\t')
    }
}

// All that `line` lacks is spaces and tabs from the end of `row`.
spec fn is_shortened(line: [u8], row: [u8]) -> Bool {
  line.size <= row.size
    and line == row[..line.size]
    and every at in line.size..row.size { row[at] == ' ' or row[at] == '\t' }
}

spec fn keeps_one_space(block: Block) -> Bool {
  is_dashes_and_space(block.text) and not (block.is_chosen and block.kind != :signature)
}

spec fn is_dashes_and_space(line: [u8]) -> Bool { is_shortened("-- ", line[margin_end(line)..]) }

// Each row that's shown, with its block.
spec fn owned_rows(blocks: [Block], wrapped: [Wrapped]) -> List<(Text, Block)> {
  claim blocks.size != wrapped.size or result.map(owned => owned.0) == row_texts(wrapped)

  block = blocks.last() else return []
  last = wrapped.last() else return []
  owned_rows(blocks[..blocks.size - 1], wrapped[..wrapped.size - 1])
    + last.rows.map(row => (row.text, block))
}

spec fn are_sent_as(lines: [[u8]], rows: [(Text, Block)]) -> Bool {
  lines.size == rows.size
    and every index, (row, block) in rows { is_sent_as(lines[index], row, block) }
}

// What's sent has the words that are shown, on the same lines and at the same depths, and no other
// list items. A pasted line of a log or a table is among its lines, byte for byte.
pub proof fn sends_what_is_shown(blocks: [Block], width: Int) {
  require blocks.size > 0
  claim if lay_out(blocks, width) returns layout and sent_text(blocks, layout) returns text {
    (shown, sent) = (layout.text.bytes.parts('\n'), text.bytes.parts('\n'))
    sent.size == shown.size
      and every index, row in shown { says_the_same(sent[index], row) }
      and every block in blocks { not is_pasted_output(block) or sent.has(block.text) }
  }

  if lay_out(blocks, width) returns layout and sent_text(blocks, layout) returns text {
    (shown, sent) = (layout.text.bytes.parts('\n'), text.bytes.parts('\n'))
    prove every index, row in shown { says_the_same(sent[index], row) } by {
      shortening_says_the_same(sent[index], row)
    }

    prove every index, block in blocks { not is_pasted_output(block) or sent.has(block.text) } by {
      owns_its_first_row(blocks, layout.blocks, index)
    }
  }
}

proof fn owns_its_first_row(blocks: [Block], wrapped: [Wrapped], index: Int) {
  require 0 <= index < blocks.size, blocks.size == wrapped.size, wrapped[index].rows.size > 0
  claim any owned in owned_rows(blocks, wrapped) {
    owned.0 == wrapped[index].rows[0].text and identical(owned.1, blocks[index])
  }

  last = blocks.size - 1
  if index < last { owns_its_first_row(blocks[..last], wrapped[..last], index) }
}

proof fn shortening_says_the_same(line: [u8], row: [u8]) {
  require is_shortened(line, row)
  claim says_the_same(line, row)

  start = margin_end(row)
  if start == row.size { return }

  spaces_add_no_words(row[start..], line.size - start)
}

spec fn says_the_same(line: [u8], row: [u8]) -> Bool {
  words(line) == words(row)
    and quote_depth(line) == quote_depth(row)
    and looks_like_item(line) == looks_like_item(row)
}
