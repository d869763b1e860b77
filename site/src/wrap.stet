// Wraps one long line into rows. A row ends at a space, which the line break stands in for, and
// nothing else is taken away. So every place in the line is at just one place in the rows.
import ./line { begins_item, columns, first_word, is_margin, lead_size, margin, margin_size }
import ./wording { break_keeps_wording, looks_like_item, margin_end, quote_depth, wording }

// `text` is the line's bytes `from..to`, after whatever margin the row was given.
pub data Row { text: Text, from: Size, to: Size }

// The first row has the line's own margin, and so it's given none.
pub fn Row.hang_size(self) -> Int { @text.size - (@to - @from) }

// At the start of a row, these would pass for a prompt, a table or a signature. And some mail
// servers turn "From" into ">From", which would pass for a quotation.
const misleading_starts: List<Text> = ["$", "#", "|", "--", "From"]

// Whether a row can begin at `at` without seeming to be deeper, or to be a list item.
pub fn can_break(line: Str, at: Int) -> Bool {
  margin_size(line) < at < line.size
    and line[at - 1] == ' '
    and not is_margin(line[at])
    and not begins_item(line.bytes[at..])
}

// The margin of the rows after the first. An item's rows line up with the word after its marker.
pub fn hang(line: Str, is_item: Bool) -> Text {
  claim every byte in result.bytes { is_margin(byte) }
  claim quote_depth(result) == quote_depth(line)
  claim line.has('\n') or not result.has('\n')

  marker_width = if is_item { columns(line[..lead_size(line)]) - columns(margin(line)) } else { 0 }
  margin(line) + " ".repeat(marker_width)
}

pub fn wrap(line: Str, is_item: Bool, width: Int) -> List<Row> {
  claim covers(result, line)

  // The words, their order and their quote depth are the same.
  claim result.flat_map(row => wording(row.text)) == wording(line)

  // No row looks like a list item, unless it's the first and the line did already.
  claim every index, row in result {
    looks_like_item(row.text) == (index == 0 and looks_like_item(line))
  }

  // Each row fits unless it can't be broken, and holds all the words that it has room for.
  claim every row in result { is_well_filled(row, line, is_item, width) }

  // A row is one line of the text that's shown.
  claim line.has('\n') or every row in result { not row.text.has('\n') }

  later_margin = hang(line, is_item)
  var rows = List<Row>(), from: Size = 0, row_margin = ""

  while next_break(line, is_item, from, columns(row_margin), width) is some(at) {
    // The rows so far, and the rest as one more row, say what the line does.
    invariant from == 0 and row_margin == "" or row_margin == later_margin and can_break(line, from)
    invariant rows.flat_map(row => wording(row.text)) + wording(row_margin + line[from..])
      == wording(line)
    invariant looks_like_item(row_margin + line[from..])
      == (rows.is_empty() and looks_like_item(line))
    invariant every row in rows { is_well_filled(row, line, is_item, width) }
    invariant line.has('\n') or every row in rows { not row.text.has('\n') }

    // Of the rows so far, only the first can look like an item.
    invariant every index, row in rows {
      looks_like_item(row.text) == (index == 0 and looks_like_item(line))
    }

    proof break_keeps_wording(
      row_margin + line[from..],
      row_margin.size + at - 1 - from,
      later_margin,
      later_margin + line[at..],
    )

    // This keeps the proof quick.
    prove (row_margin + line[from..]).bytes[..row_margin.size + at - 1 - from]
      == row_margin + line[from..at - 1]
    rows.push(Row { text: row_margin + line[from..at - 1], from, to: at - 1 })
    from = at
    row_margin = later_margin
  }

  rows.push(Row { text: row_margin + line[from..], from, to: line.size })
  rows
}

// The rows hold the whole line in order, less one space at each break.
pub spec fn covers(rows: [Row], line: [u8]) -> Bool {
  rows.size > 0
    and rows[0].from == 0
    and rows[rows.size - 1].to == line.size
    and every row in rows { shows_part(row, line) }
    and every index in 1..rows.size { rows[index].from == rows[index - 1].to + 1 }
}

pub spec fn shows_part(row: Row, line: [u8]) -> Bool {
  row.from <= row.to <= line.size
    and row.to - row.from <= row.text.size
    and row.text.bytes[row.text.size - (row.to - row.from)..] == line[row.from..row.to]
    and (row.to == line.size or line[row.to] == ' ')
}

pub spec fn is_well_filled(row: Row, line: Str, is_item: Bool, width: Int) -> Bool {
  given = if row.from == 0 { Text("") } else { hang(line, is_item) }
  row.from <= row.to <= line.size
    and row.text.bytes == given.bytes + line.bytes[row.from..row.to]
    and ends_well(line, is_item, row.from, row.to, columns(given), width)
}

// Whether `to` is the right end for a row that has the bytes from `from` on, starting at `column`.
spec fn ends_well(line: Str, is_item: Bool, from: Int, to: Int, column: Int, width: Int) -> Bool {
  if not 0 <= from <= to <= line.size or from > 0 and line[from - 1] != ' ' { return false }
  if not may_end(line, is_item, to) { return false }

  // It runs over only if it has no earlier place to end.
  if not fits(line[from..to], column, width) { return is_unbreakable(line, is_item, from, to) }

  // It would run over if it went on to the next.
  every later in to + 1..=line.size {
    if may_end(line, is_item, later) and is_unbreakable(line, is_item, to + 1, later) {
      not fits(line[from..later], column, width)
    }
  }
}

// Spaces at the end of a row take no room.
spec fn fits(text: Str, column: Int, width: Int) -> Bool {
  columns(text.trim_end(), from: column) <= width
}

spec fn is_unbreakable(line: Str, is_item: Bool, from: Int, to: Int) -> Bool {
  every at in from..to { not may_end(line, is_item, at) }
}

// A row may end with its line, or at a space between two words if the second is a safe one to begin
// with. An item's marker is never left alone.
spec fn may_end(line: Str, is_item: Bool, at: Int) -> Bool {
  at == line.size
    or margin_end(line) <= at < line.size - 1
      and line[at] == ' '
      and not is_margin(line[at + 1])
      and not looks_like_item(line.bytes[at + 1..])
      and first_word(line[at + 1..]) is not "$" | "#" | "|" | "--" | "From"
      and not (is_item and at < lead_size(line))
}

// Where the next row begins, if the row that begins at `from` can't hold all the rest. It takes as
// many words as fit, and runs over only if it has no earlier place to break.
fn next_break(line: Str, is_item: Bool, from: Size, column: Int, width: Int) -> Size? {
  proved require from == 0 or can_break(line, from)
  claim if result is some(at) { from < at and can_break(line, at) }
  claim ends_well(line, is_item, from, (result else line.size + 1) - 1, column, width)

  // An item's marker is never left alone on its row.
  earliest = if is_item { lead_size(line) } else { 0 }
  var best: Size? = none
  for at in max(from, earliest) + 1..line.size {
    invariant if best is some(last) {
      from < last < at
        and can_break(line, last)
        and may_end(line, is_item, last - 1)
        and fits(line[from..last - 1], column, width)
    }

    invariant is_unbreakable(line, is_item, best else from, at - 1)

    if line[at - 1] != ' ' or not can_break(line, at) { continue }
    if misleading_starts.has(first_word(line[at..])) { continue }
    if columns(line[from..at - 1].trim_end(), from: column) > width { return best else at }
    best = at
  }

  if columns(line[from..].trim_end(), from: column) > width { best } else { none }
}
