// Finds the lines that mustn't be wrapped. Where it's in doubt it says that one mustn't, since a
// paragraph that stays ragged does less harm than a log that's scrambled.
import ./block { Kind }
import ./clues { clue_in, is_wordy, shape }
import ./hunks { hunk_margins }
import ./line {
  begins_item, body, columns, depth, first_word, indent, lead_size, looks_wordless, margin_size,
}
import ./sentences { ends_sentence, is_full, reads_as_prose, starts_lower }
import ./trim_mark { is_counted_mark }

// The kind of each line, or none for one that may be wrapped.
pub fn fixed_kinds(lines: [Text]) -> List<Kind?> {
  claim result.size == lines.size and every kind in result { kind?.wraps != true }

  var kinds = List.filled_by(lines.size, index => kind_by_clue(lines, index))
  excuse_prose(lines, edit kinds)
  mark_fences(lines, edit kinds)
  mark_hunks(lines, edit kinds)
  mark_columns(lines, edit kinds)
  mark_repeats(lines, edit kinds)
  mark_indented(lines, edit kinds)
  spread(lines, edit kinds)
  mark_counts(lines, edit kinds)
  kinds
}

// Whether the line at `index` follows another, with no blank line or change of speaker between.
fn is_attached(lines: [Text], index: Int) -> Bool {
  if not 0 < index < lines.size { return false }
  (above, line) = (lines[index - 1], lines[index])
  not looks_wordless(above) and not looks_wordless(line) and depth(above) == depth(line)
}

fn kind_by_clue(lines: [Text], index: Size) -> Kind? {
  match try clue_in(lines[index]) {
    :dashes => if dashes_open_signature(lines, index) { :signature } else { :log }
    clue => clue.kind_alone
  }
}

// Programs print "--" between their results, and SQL begins a comment with it. A signature is left
// out of a reply, so without its space that opens one only where it can hardly be anything else.
fn dashes_open_signature(lines: [Text], index: Size) -> Bool {
  body(lines[index]).starts_with("-- ")
    or not is_attached(lines, index) and not has_dashes_below(lines, index)
}

// Whether a later line of the same run has "--" as its first word.
fn has_dashes_below(lines: [Text], index: Size) -> Bool {
  for later in index + 1..lines.size {
    if not is_attached(lines, later) { break }
    if first_word(body(lines[later])) == "--" { return true }
  }

  false
}

// Earlier wrapping can put a word such as "03:12:44" or "--" at the start of a line in
// mid-sentence.
fn excuse_prose(lines: [Text], edit kinds: List<Kind?>) {
  for index, line in lines {
    if clue_in(line) is not some(:timestamp | :level | :familiar) or not is_attached(lines, index) {
      continue
    }

    above = lines[index - 1]
    is_unfinished = reads_as_prose(above) and is_full(above, line) and not ends_sentence(above)
    is_alone = kinds[index - 1] is none
      and not (is_attached(lines, index + 1) and kinds[index + 1] is not none)
    rest = line[lead_size(line)..]
    if is_unfinished and is_alone and starts_lower(rest) and is_wordy(rest) { kinds[index] = none }
  }
}

// A reply may cut a quoted fence short, or write between its lines, so each depth has its own.
fn mark_fences(lines: [Text], edit kinds: List<Kind?>) {
  var openings = Map<Int, Size>()
  for index, line in lines {
    (level, text) = (depth(line), body(line).trim_end())
    if text.count("```") != 1 { continue }
    may_close = text.ends_with("```") or text.starts_with("``` ")
    if may_close and openings.get(level) is some(opening) {
      first = copy opening
      for inside in first..=index {
        if depth(lines[inside]) >= level { kinds[inside] = :log }
      }

      openings.retain((other, at) => other < level or at < first)
    } else if text.starts_with("```") {
      openings[level] = index
    }
  }
}

// A patch's lines would otherwise pass for list items.
fn mark_hunks(lines: [Text], edit kinds: List<Kind?>) {
  for index, margin in hunk_margins(lines) {
    if margin is not none { kinds[index] = :log }
  }
}

// A cell begins at `column`, after a gap. One that `is_wide` is more than a typist's slip.
data Cell { column: Int, is_wide: Bool }

fn cells(line: Str) -> List<Cell> {
  start = if begins_item(line) { lead_size(line) } else { margin_size(line) }
  var found = List<Cell>(), gap = 0, column = 0, measured: Size = 0
  for at in start..line.size {
    if line[at].is_space() {
      gap += if line[at] == '\t' { 3 } else { 1 }
      continue
    }

    // Many people put two spaces after a sentence.
    if gap > 2 or gap == 2 and not ends_sentence(line[..at]) {
      column = columns(line[measured..at], from: column)
      measured = at
      found.push(Cell { column, is_wide: gap > 2 })
    }

    gap = 0
  }

  found
}

// Whether a line has gaps enough to be a table's row, whatever is around it.
pub fn has_columns(line: Str) -> Bool { cells(line).count(cell => cell.is_wide) >= 2 }

fn mark_columns(lines: [Text], edit kinds: List<Kind?>) {
  rows = lines.map(line => cells(line))
  for index, row in rows {
    if row.is_empty() or kinds[index] is not none { continue }
    fits_above =
      is_attached(lines, index) and (lines_up(row, rows[index - 1]) or kinds[index - 1] == :tabular)
    fits_below = is_attached(lines, index + 1)
      and (lines_up(row, rows[index + 1]) or kinds[index + 1] == :tabular)
    if fits_above or fits_below or has_columns(lines[index]) { kinds[index] = :tabular }
  }
}

// Numbers are often aligned at the right, so two rows with wide gaps needn't share a column.
fn lines_up(row: [Cell], other: [Cell]) -> Bool {
  starts = Set.of(other.map(cell => cell.column))
  row.any(cell => starts.has(cell.column))
    or row.any(cell => cell.is_wide) and other.any(cell => cell.is_wide)
}

// A program begins line after line in the same way, apart from the numbers. A person seldom does.
fn mark_repeats(lines: [Text], edit kinds: List<Kind?>) {
  openings = lines.map(line => Text(shape(body(line)).first_chars(12)))
  for index, opening in openings {
    is_repeat = is_attached(lines, index) and opening == openings[index - 1] and opening.has('9')
    if not is_repeat or opening.size < 12 or begins_item(lines[index]) { continue }
    for near in index - 1..=index { kinds[near] = kinds[near] else :log }
  }
}

// Deeply indented lines are code, unless they belong to a list or go on from a line of prose.
fn mark_indented(lines: [Text], edit kinds: List<Kind?>) {
  var is_in_list = false
  for index, line in lines {
    if looks_wordless(line) or kinds[index] is not none { continue }
    if begins_item(line) or indent(line) == 0 { is_in_list = begins_item(line) }
    goes_on =
      is_attached(lines, index) and kinds[index - 1] is none and indent(lines[index - 1]) >= 4
    if indent(line) >= 4 and not is_in_list and not goes_on and not reads_as_prose(line) {
      kinds[index] = :log
    }
  }
}

// What follows a log or a signature is more of it, until someone is plainly talking again.
fn spread(lines: [Text], edit kinds: List<Kind?>) {
  for index, line in lines {
    if not is_attached(lines, index) { continue }
    above = kinds[index - 1] else continue
    is_enclosed = is_attached(lines, index + 1) and kinds[index + 1] == above
    is_talk = reads_as_prose(line) and not starts_lower(line) and indent(line) == 0

    // Compilers indent their excerpts of code, which have bars as a table does.
    if above == :signature or above == :log and indent(line) > 0 and body(line).starts_with("|") {
      kinds[index] = above
    } else if kinds[index] is none
        and (is_enclosed or not is_talk and (above == :log or not is_wordy(body(line)))) {
      kinds[index] = above
    }
  }

  // A log's first lines may have no clue, but nor do they read like an introduction.
  for index in reverse 1..lines.size {
    above = lines[index - 1]
    is_talk = is_wordy(body(above)) or ends_sentence(above) or begins_item(above)
    if is_attached(lines, index)
        and kinds[index] == :log
        and kinds[index - 1] is none
        and not is_talk {
      kinds[index - 1] = :log
    }
  }
}

// A trim mark that has a count stands for lines of a log. This comes after `spread`, since what
// follows one may well be prose.
fn mark_counts(lines: [Text], edit kinds: List<Kind?>) {
  for index, line in lines {
    if is_counted_mark(line) { kinds[index] = kinds[index] else :log }
  }
}
