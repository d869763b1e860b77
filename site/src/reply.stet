// What "Quote all to reply" makes of a message.
import ./block { Block }
import ./draft { Draft }
import ./headers { heading_of }
import ./line { looks_wordless }
import ./quoting { is_requoted, quote_all }

// The flags say what was left out.
pub data Reply { draft: Draft, had_headers: Bool, had_signature: Bool }

pub fn reply_to(blocks: [Block]) -> Reply {
  // All that's below the headers is quoted, in order, apart from blank lines and a signature.
  spec kept = without_signature(blocks[heading_of(blocks)?.end else 0..])
  claim every index, was in kept {
    at = index + Int(result.had_headers)
    was.text.is_blank()
      or at < result.draft.blocks.size and is_requoted(result.draft.blocks[at], was, :deeper)
  }

  heading = heading_of(blocks)
  var above = List<Block>()
  if heading is some(found) { above.push(Block(found.attribution, is_by_writer: true)) }

  message = blocks[heading?.end else 0..]
  Reply {
    draft: Draft(above + quote_all(without_signature(message)).blocks),
    had_headers: heading is not none,
    had_signature: message.any(is_senders_signature),
  }
}

fn is_senders_signature(block: Block) -> Bool {
  block.kind == :signature and block.depth() == 0 and not block.is_wordless()
}

// Leaves out the last unquoted signature, and the blank lines directly above it.
fn without_signature(blocks: [Block]) -> List<Block> {
  claim result.filter(must_stay) == blocks.filter(must_stay)

  last = blocks.find_last_where(is_senders_signature) else return blocks.list()
  first = (blocks[..last].find_last_where(block => not is_senders_signature(block)) else -1) + 1
  end = (blocks[..first].find_last_where(block => not looks_wordless(block.text)) else -1) + 1
  prove blocks == blocks[..end] + blocks[end..last + 1] + blocks[last + 1..]
  blocks[..end] + blocks[last + 1..]
}

spec fn must_stay(block: Block) -> Bool {
  not looks_wordless(block.text) and (block.kind != :signature or block.depth() > 0)
}

pub fn Reply.notice(self) -> Str? {
  match (@had_headers, @had_signature) {
    (true, true) => "The headers and the signature were left out."
    (true, false) => "The headers were left out."
    (false, true) => "The signature was left out."
    (false, false) => none
  }
}
