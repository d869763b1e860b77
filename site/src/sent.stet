// The text that's copied or downloaded. Flowed mail takes a space at the end of a line to mean that
// the next line goes on from it, so stray ones are left out.
import ./block { Block }
import ./layout { Layout }
import ./line { body }

const blanks = ascii_set(" \t")

// `layout` is that of `blocks`.
pub fn sent_text(blocks: [Block], layout: Layout) -> Text {
  require layout.blocks.size == blocks.size

  var lines = List<Text>()
  for index, block in blocks {
    for row in layout.blocks[index].rows { lines.push(sent_line(row.text, block)) }
  }

  lines.join("\n")
}

// `row` is one of the rows of `block`.
fn sent_line(row: Str, block: Block) -> Str {
  // Logs and tables stay exactly as pasted, and a patch may not apply without its spaces.
  if block.is_unedited_output() { return row }
  end = row.trim_end_chars(blanks).size
  row[..if row.get(end) == ' ' and opens_signature(block) { end + 1 } else { end }]
}

// An edit can leave "-- " with the kind of the line that it was cut from, so only a kind that the
// writer chose counts against it.
fn opens_signature(block: Block) -> Bool {
  (block.kind == :signature or not block.is_chosen)
    and body(block.text).trim_end_chars(blanks) == "--"
}
