fn wrapped(line: Str, width: Int, is_item: Bool = false) -> List<Text> {
  wrap(line, is_item, width).map(row => row.text)
}

test "a row takes as many words as fit" {
  expect wrapped("one two three four", 13) == ["one two three", "four"]
  expect wrapped("one two three four", 12) == ["one two", "three four"]
  expect wrapped("", 10) == [""]
}

test "every row of a quotation has its marks" {
  expect wrapped("> > one two three", 11) == ["> > one two", "> > three"]
  expect wrapped(">>one two three", 11) == [">>one two", ">>three"]
}

test "an item hangs from the word after its marker" {
  expect wrapped("> 10. one two three", 13, is_item: true) == ["> 10. one two", ">     three"]
  expect wrapped("• one two three", 9, is_item: true) == ["• one two", "  three"]
  expect wrapped("- a-very-long-word x", 8, is_item: true) == ["- a-very-long-word", "  x"]
}

test "a word that would mislead takes the one before it down too" {
  word = each("-", "*", "137.", "2)", ">", ">=2", "$", "#", "|", "--", "From")
  expect wrapped("it exits with {word} now", 13) == ["it exits", "with {word} now"]
}

test "a word that's too long gets a row to itself" {
  expect wrapped("see https://ci.example/1 now", 10) == ["see", "https://ci.example/1", "now"]
}

test "spare spaces stay at the end of a row, where they take no room" {
  expect wrapped("It broke.  Again.", 9) == ["It broke. ", "Again."]
  expect wrapped("It broke. ", 9) == ["It broke. "]
}

expect wrapped("構築 失敗 です", 9) == ["構築 失敗", "です"]

test "ordinary words are filled as a plain loop would fill them" (sizes: List<u8>, limit: u8) {
  words = sizes.map(size => "é".repeat(Int(size) % 12 + 1))
  width = Int(limit) % 40 + 5
  var expected = List<Text>()
  for word in words {
    if expected.last() is some(last) and last.char_count() + 1 + word.char_count() <= width {
      expected[expected.size - 1].add(" {word}")
    } else {
      expected.push("> {word}")
    }
  }

  if not words.is_empty() { expect wrapped("> " + words.join(" "), width) == expected }
}

// The proof believes `columns` and `lead_size`. Here all that they'd say was counted by hand.
table Lead | first: Str | later: Str | column: Int | is_item: Bool {
  bare     | ""         | ""         | 0           | false
  quoted   | "> > "     | "> > "     | 4           | false
  tabbed   | ">\t"      | ">\t"      | 8           | false
  bullet   | "•  "      | "   "      | 3           | true
  numbered | "> (12) "  | ">      "  | 7           | true
}

table Word | spelling: Str | size: Int | can_begin_row: Bool {
  short    | "a"           | 1         | true
  long     | "builders"    | 8         | true
  accented | "nai\u{308}f" | 4         | true
  wide     | "構築"        | 4         | true
  emoji    | "👍🏽"          | 2         | true
  number   | "137."        | 4         | false
  mark     | ">8"          | 2         | false
  from     | "From"        | 4         | false
}

test "rows are filled by columns, whatever the margin and the words" (
  lead: Lead,
  words: List<Word>,
  limit: u8,
) {
  // A word that can't begin a row is tied to the one before it.
  var runs: List<(Text, Int)> = [("It", 2)]
  for word in words {
    if word.can_begin_row {
      runs.push((word.spelling, word.size))
    } else {
      runs[runs.size - 1].0.add(" {word.spelling}")
      runs[runs.size - 1].1 += 1 + word.size
    }
  }

  width = Int(limit) % 30 + 1
  var expected: List<Text> = [lead.first + runs[0].0], column = lead.column + runs[0].1
  for (text, size) in runs[1..] {
    if column + 1 + size <= width {
      expected[expected.size - 1].add(" {text}")
      column += 1 + size
    } else {
      expected.push(lead.later + text)
      column = lead.column + size
    }
  }

  line = lead.first + runs.map(run => run.0).join(" ")
  expect wrapped(line, width, is_item: lead.is_item) == expected
}
