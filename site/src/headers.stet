// Reads the mail headers at the top of a message, to say who wrote it.
import ./block { Block }
import ./line { body, depth, looks_wordless }

data Header { name: Text, value: Text }

// The blocks `0..end` are the headers and the blank lines below them.
pub data Heading { end: Size, attribution: Text }

pub fn heading_of(blocks: [Block]) -> Heading? {
  claim if result is some(found) { found.end <= blocks.size and not found.attribution.has('\n') }

  var headers = List<Header>(), end = blocks.size, is_past = false
  for index, block in blocks {
    invariant end == blocks.size and every header in headers { not header.value.has('\n') }

    if looks_wordless(block.text) {
      is_past = true
    } else if is_past {
      end = index
      break
    } else if not read_headers(edit headers, block) {
      return none
    }
  }

  name = sender(try value_of(headers, "From"))
  opening = if value_of(headers, "Date") is some(date) { "On {date}, " } else { "" }
  Heading { end, attribution: "{opening}{name} wrote:" }
}

// Headers that no clue gave away were joined into a paragraph, so this reads the lines that were
// pasted. It returns false if one of them is no header.
fn read_headers(edit headers: List<Header>, block: Block) -> Bool {
  proved require every header in headers { not header.value.has('\n') }
  claim every header in headers { not header.value.has('\n') }

  for line in if block.is_intact() { block.source_lines() } else { [block.text] } {
    if depth(line) > 0 { return false }
    if header_in(line) is some(header) {
      headers.push(header)
    } else if line.bytes is [' ' | '\t', ..] and not headers.is_empty() {
      headers[headers.size - 1].value.add(" {line.trim()}")
    } else {
      return false
    }
  }

  true
}

// Without a space after its colon, a line is more likely an address or a time.
fn header_in(line: Str) -> Header? {
  (name, some(value)) = line.cut(':') else return none
  is_name = not name.is_empty() and name.bytes.all(byte => byte is '!'..='~')
  if is_name and value.bytes is [] | [' ' | '\t', ..] {
    Header { name, value: value.trim() }
  } else {
    none
  }
}

fn value_of(headers: [Header], name: Str) -> Text? {
  found = try headers.first_where(header => header.name == name and not header.value.is_blank())
  Text(found.value.trim())
}

// A name mustn't begin with ">", which would make a quotation of the line.
fn sender(from: Str) -> Text {
  claim from.has('\n') or not result.has('\n')

  (name, bracketed) = from.cut('<')
  for choice in [name.replace("\"", ""), Text((bracketed else "").cut('>').0)] {
    if not looks_wordless(choice) { return body(choice).trim_end() }
  }

  body(from)
}
