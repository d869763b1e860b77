import ./helpers { draft_of, shown }

fn answered(marked: Str) -> Text {
  var draft = draft_of(marked)
  open_answer(edit draft)
  shown(draft)
}

test "a quotation is split between words, and both halves keep their marks" {
  marked = each("> > It broke.‸ Why?", "> > It broke. ‸Why?", "> > It br‸oke. Why?")
  expect answered(marked) == "> > It broke.\n\n‸\n\n> > Why?"
}

test "the second half doesn't begin with a marker or a quote mark" {
  expect answered("> It exits with‸ 137. Why?") == "> It exits with 137.\n\n‸\n\n> Why?"
  expect answered("> If jobs‸ > 8 it dies") == "> If jobs >\n\n‸\n\n> 8 it dies"
}

test "the second half of an item still hangs" {
  expect answered("> 1. Drain it.‸ Then wait.") == "> 1. Drain it.\n\n‸\n\n>    Then wait."
}

test "at either end of a quotation, nothing is split" {
  expect answered("> ‸One.") == "‸\n\n> One."
  expect answered("> - ‸One.") == "‸\n\n> - One."
  expect answered("> One.‸") == "> One.\n\n‸"
}

test "a quoted log is split between its lines" {
  expect answered("> $ make‸ all\n> Killed") == "> $ make all\n\n‸\n\n> Killed"
}

test "blank lines don't pile up" {
  marked = each("> One.‸\n>\n> Two.", "> One.\n>‸\n> Two.", "> One.\n>\n‸> Two.")
  expect answered(marked) == "> One.\n\n‸\n\n> Two."
  expect answered("> One.‸\n\nMine.") == "> One.\n\n‸\n\nMine."
}
