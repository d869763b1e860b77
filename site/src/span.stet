// Runs of blocks, and the passages that a message divides into.
import ./block { Block }

// The blocks `first..end` of a message.
pub data Span { first: Size, end: Size }

pub fn Span.has(self, index: Int) -> Bool { @first <= index < @end }

// A passage is what one margin mark stands for: a paragraph, a list item, or a run of lines that
// aren't wrapped. A line with no words is one by itself.
pub fn spans(blocks: [Block]) -> List<Span> {
  var found = List<Span>(), first: Size = 0
  for end in 1..=blocks.size {
    if end < blocks.size and is_same_run(blocks[end - 1], blocks[end]) { continue }
    found.push(Span { first, end })
    first = end
  }

  found
}

fn is_same_run(above: Block, block: Block) -> Bool {
  not block.kind.wraps
    and above.kind == block.kind
    and not above.is_wordless()
    and not block.is_wordless()
}
