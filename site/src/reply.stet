// What "Quote all to reply" makes of a message.
import ./block { Block }
import ./draft { Draft }
import ./headers { heading_of }
import ./quoting { quote_all }

// The flags say what was left out.
pub data Reply { draft: Draft, had_headers: Bool }

pub fn reply_to(blocks: [Block]) -> Reply {
  heading = heading_of(blocks)
  quoted = quote_all(blocks[heading?.end else 0..])
  above: List<Block> = if heading is some(found) {
    [Block(found.attribution, is_typed: true)]
  } else {
    []
  }

  Reply { draft: Draft(above + quoted.blocks), had_headers: heading is not none }
}

pub fn Reply.notice(self) -> Str? {
  if @had_headers { "The headers were left out." } else { none }
}
