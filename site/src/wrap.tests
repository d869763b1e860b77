fn wrapped(line: Str, width: Int, is_item: Bool = false) -> List<Text> {
  wrap(line, is_item, width).map(row => row.text)
}

test "a row takes as many words as fit" {
  expect wrapped("one two three four", 13) == ["one two three", "four"]
  expect wrapped("one two three four", 12) == ["one two", "three four"]
  expect wrapped("", 10) == [""]
}

test "every row of a quotation has its marks" {
  expect wrapped("> > one two three", 11) == ["> > one two", "> > three"]
  expect wrapped(">>one two three", 11) == [">>one two", ">>three"]
}

test "an item hangs from the word after its marker" {
  expect wrapped("> 10. one two three", 13, is_item: true) == ["> 10. one two", ">     three"]
  expect wrapped("• one two three", 9, is_item: true) == ["• one two", "  three"]
  expect wrapped("- a-very-long-word x", 8, is_item: true) == ["- a-very-long-word", "  x"]
}

test "a word that would mislead takes the one before it down too" {
  word = each("-", "*", "137.", "2)", ">", ">=2", "$", "#", "|", "--", "From")
  expect wrapped("it exits with {word} now", 13) == ["it exits", "with {word} now"]
}

test "a word that's too long gets a row to itself" {
  expect wrapped("see https://ci.example/1 now", 10) == ["see", "https://ci.example/1", "now"]
}

test "spare spaces stay at the end of a row, where they take no room" {
  expect wrapped("It broke.  Again.", 9) == ["It broke. ", "Again."]
  expect wrapped("It broke. ", 9) == ["It broke. "]
}

expect wrapped("構築 失敗 です", 9) == ["構築 失敗", "です"]

test "ordinary words are filled as a plain loop would fill them" (sizes: List<u8>, limit: u8) {
  words = sizes.map(size => "é".repeat(Int(size) % 12 + 1))
  width = Int(limit) % 40 + 5
  var expected = List<Text>()
  for word in words {
    if expected.last() is some(last) and last.char_count() + 1 + word.char_count() <= width {
      expected[expected.size - 1].add(" {word}")
    } else {
      expected.push("> {word}")
    }
  }

  if not words.is_empty() { expect wrapped("> " + words.join(" "), width) == expected }
}
