// Works out where the paragraphs and list items of pasted text begin and end.
import ./block { Block, fixed_lines, flowing_kind, message_wording }
import ./breaks { lines_of, text_lines }
import ./fixed { fixed_kinds }
import ./gather { Guess, Role, gather, is_fixed, shown_lines, shown_wording }
import ./line { begins_item, columns, depth, indent }
import ./scraps { could_be_scrap, scrap_count }
import ./sentences { ends_sentence, is_full, stands_alone, starts_lower }
import ./series { marker_of, may_be_word, next_marker }
import ./stretches { keep_dense_stretches }
import ./wording { quote_depth }

// A line that's wider than this was never wrapped, so the break after it was typed.
const widest_wrap = 110

// A line that's narrower than this may be a name or a heading, even with no full stop.
const narrowest_clause = 32

// A number is the same with these in front, as in "02.".
const padding = ascii_set("0")

// Each marker that would follow one of the items so far, after that item's depth.
type Awaited = Set<(Int, Text)>

pub fn read_text(text: Str) -> List<Block> {
  claim is_read_from(result, text_lines(text))

  read_lines(lines_of(text))
}

pub fn read_lines(lines: [Text]) -> List<Block> {
  proved require every line in lines { not line.has('\n') }
  claim is_read_from(result, lines)

  // Once a line is recognized as a log's or a table's, no later guess can join it or wrap it.
  claim every index, kind in fixed_kinds(lines) {
    kind is none or fixed_lines(result).has(lines[index])
  }

  gather(lines.map(line => Block.pasted_as(line)), guess_roles(lines))
}

// The rules of pasting. The blocks are made from just those lines, in order, and a log's or a
// table's is as it came.
pub spec fn is_read_from(blocks: [Block], lines: [List<u8>]) -> Bool {
  shown_lines(blocks).map(((_, line)) => line.bytes) == lines
    and mends_only_scraps(blocks)
    and every block in blocks { block.kind.wraps or block.source_lines() == [block.text] }
}

// The blocks have the words of their pasted lines, each at its own depth. A line can only have got
// deeper, and only if it's short and no list item.
pub spec fn mends_only_scraps(blocks: [Block]) -> Bool {
  message_wording(blocks) == shown_lines(blocks).flat_map(shown_wording)
    and every (level, line) in shown_lines(blocks) {
      level == quote_depth(line) or level > quote_depth(line) and could_be_scrap(line)
    }
}

pub fn guess_roles(lines: [Text]) -> List<Guess> {
  // Whatever is guessed, the lines are passed on as they came.
  claim result.map(guess => guess.line) == lines
  claim every guess in result { guess.role != :mends or could_be_scrap(guess.line) }
  claim every index, kind in fixed_kinds(lines) { kind is none or is_fixed(result[index]) }

  keep_dense_stretches(first_guesses(lines))
}

// Every guess but the one about stretches, which is only for lines that were pasted.
pub fn first_guesses(lines: [Text]) -> List<Guess> {
  claim result.map(guess => guess.line) == lines
  claim every guess in result { guess.role != :mends or could_be_scrap(guess.line) }
  claim every index, kind in fixed_kinds(lines) { kind is none or is_fixed(result[index]) }

  kinds = fixed_kinds(lines)
  var guesses = List<Guess>(), start = 0, scraps_end = 0, awaited = Awaited()
  for index, line in lines {
    invariant every later in index..min(scraps_end, lines.size) { could_be_scrap(lines[later]) }

    // The paragraph that this line might go on with. It's empty if there's none.
    paragraph = lines[start..index]
    role: Role = if kinds[index] is some(kind) {
      :begins(kind)
    } else if index < scraps_end {
      :mends
    } else if not paragraph.is_empty()
        and not stands_alone(line)
        and goes_on(paragraph, line, awaited) {
      :continues
    } else {
      scraps_end = index + scrap_count(paragraph, lines[index..], kinds[index..])
      if index < scraps_end { :mends } else { :begins(flowing_kind(line)) }
    }

    if role is :begins(kind) {
      start = if kind.wraps and not stands_alone(line) { index } else { index + 1 }
      if kind == :item { await_next(edit awaited, line) }
    }

    guesses.push(Guess { line, role })
  }

  guesses
}

fn goes_on(paragraph: [Text], line: Str, awaited: Awaited) -> Bool {
  (first, above) = (paragraph[0], paragraph[paragraph.size - 1])
  if depth(line) != depth(first) or above.trim_end().ends_with("wrote:") { return false }
  if begins_item(line) { return is_false_item(paragraph, line, awaited) }

  // A scrap is where a line was cut, and so says nothing about where the paragraph ends.
  if depth(above) < depth(first) { return true }

  is_hanging = begins_item(first) and indent(line) > indent(first)
  is_aligned = is_hanging or not begins_item(first) and indent(line) == indent(above)
  if ends_sentence(above) {
    (is_aligned or paragraph.size == 1 and indent(line) < indent(first) and not begins_item(first))
      and is_full(above, line)
      and columns(above) <= widest_wrap
  } else {
    is_full(above, line)
      or is_aligned and follows_full_line(paragraph)
      or is_aligned and starts_lower(line) and (is_hanging or columns(above) >= narrowest_clause)
  }
}

// A short line after a full one is what's left when a paragraph has been wrapped twice.
fn follows_full_line(paragraph: [Text]) -> Bool {
  paragraph.size >= 2 and is_full(paragraph[paragraph.size - 2], paragraph[paragraph.size - 1])
}

// A careless wrap can leave "137. That means…" at the start of a line, where no list begins.
fn is_false_item(paragraph: [Text], line: Str, awaited: Awaited) -> Bool {
  above = paragraph[paragraph.size - 1]
  marker = marker_of(line)
  if not may_be_word(marker) or awaited.has((depth(line), marker.trim_start_chars(padding))) {
    return false
  }

  not begins_item(paragraph[0]) and is_full(above, line) and not ends_sentence(above)
}

fn await_next(edit awaited: Awaited, item: Str) {
  for is_lettered in [true, false] {
    awaited.add((depth(item), next_marker(marker_of(item), is_lettered)))
  }
}
