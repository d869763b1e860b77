fn texts(guesses: [(Str, Role)]) -> List<Text> {
  parts = guesses.map(((line, _)) => Block.pasted_as(line))
  gather(parts, guesses.map(((line, role)) => Guess { line, role })).map(block => block.text)
}

test "the lines of a paragraph are joined by one space" {
  expect texts([("> one ", :begins(:prose)), (">   two", :continues)]) == ["> one two"]
}

test "a guess can't join lines of different depths, unless it mends" {
  expect texts([("> one", :begins(:prose)), ("two", :continues)]) == ["> one", "two"]
  expect texts([("> one", :begins(:prose)), ("two", :mends)]) == ["> one two"]
  expect texts([("> one", :begins(:prose)), (">> two", :mends)]) == ["> one", ">> two"]
}

test "nothing joins a log or a blank line" {
  expect texts([("$ make", :begins(:log)), ("done", :continues)]) == ["$ make", "done"]
  expect texts([("", :continues), ("a", :continues), ("", :continues)]) == ["", "a", ""]
}
