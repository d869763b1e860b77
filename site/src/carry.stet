// Keeps the cursor beside its character when blocks are made again.
import ./block { Block }
import ./layout { Spot }
import ./line { margin_size }
import ./span { Span }

// Where a spot is once `old_blocks` have become `blocks`. They have the same words, so it's found
// by counting the bytes of those, which here are called ink.
pub fn carried(spot: Spot, span: Span, old_blocks: [Block], blocks: [Block]) -> Spot {
  if spot.block < span.first { return spot }
  if spot.block >= span.end {
    return Spot { ..spot, block: spot.block + blocks.size - old_blocks.size }
  }

  if blocks.map(block => block.text) == old_blocks.map(block => block.text) { return spot }

  local = Spot { ..spot, block: spot.block - span.first }
  old_ink = ink(old_blocks)
  passed = old_ink.count(place => place < local)

  // A cursor in a gap stays with the word before it, and one in a margin with the word after it.
  is_in_margin = local.offset < margin_size(old_blocks[local.block].text)
  is_before_ink =
    passed == 0 or old_ink.get(passed) is some(next) and (next == local or is_in_margin)
  found = ink(blocks)[if is_before_ink { passed } else { passed - 1 }]
  Spot { block: span.first + found.block, offset: found.offset + Int(not is_before_ink) }
}

fn ink(blocks: [Block]) -> List<Spot> {
  var spots = List<Spot>()
  for index, block in blocks {
    for offset in margin_size(block.text)..block.text.size {
      if not block.text[offset].is_space() { spots.push(Spot { block: index, offset }) }
    }
  }

  spots
}
