import ./drawn { Line, text_of }
import ./helpers { draft_of }

fn kind_after_typing(marked: Str, text: Str) -> Kind {
  var draft = draft_of(marked)
  for char in text.chars { draft.insert("{char}") }

  draft.block().kind
}

test "a line is recognized as it's typed" {
  expect kind_after_typing("‸", "Hello there") == :prose
  expect kind_after_typing("‸", "- milk") == :item
  expect kind_after_typing("‸", "-j8 is too many") == :prose
  expect kind_after_typing("‸", "$ make") == :log
  expect kind_after_typing("‸", "| a | b |") == :tabular
}

test "an edit doesn't unwrap a long paragraph, or wrap one line of a log" {
  expect kind_after_typing("‸" + "word ".repeat(20), "$ ") == :prose
  expect kind_after_typing("[1/2] cc\n‸[2/2] ld", "x") == :log
  expect kind_after_typing("$ make\nKilled‸", " twice") == :log
}

test "a sentence that's typed below a log is prose, though its first key looked like a prompt" {
  expect kind_after_typing("$ make\nKilled\n‸", "#4127 is the run that failed") == :prose
}

test "a new line is guessed the same, whatever it's typed beside" (line: Line) {
  text = each("", "#", "$", "With -j8 -k ", "|") + text_of([line])
  beside = each("$ make\n‸", "‸\n$ make", "| a | b |\n‸", "--\nPriya\n‸")
  expect kind_after_typing(beside, text) == kind_after_typing("‸", text)
}
