import ./helpers { draft_of, shown }
import ./layout { lay_out }

test "the cursor says which of several letters was typed or deleted" {
  expect change_between("hello", "helllo", (2, 2), 3) == Change { from: 2, to: 2, text: "l" }
  expect change_between("hello", "helllo", (4, 4), 5) == Change { from: 4, to: 4, text: "l" }
  expect change_between("hello", "helo", (3, 3), 2) == Change { from: 2, to: 3, text: "" }
  expect change_between("hello", "helo", (3, 3), 3) == Change { from: 3, to: 4, text: "" }
}

test "a selection is replaced whole, even by text that begins as it did" {
  expect change_between("a cat!", "a c!", (2, 5), 3) == Change { from: 2, to: 5, text: "c" }
}

test "text that comes in far from the selection changes nothing in between" {
  expect change_between("one two", "one two!", (0, 1), 8) == Change { from: 7, to: 7, text: "!" }
}

expect change_between("é", "è", (0, 2), 2) == Change { from: 0, to: 2, text: "è" }

test "Backspace in a later row's margin joins the words, and Delete there doesn't" {
  is_backspace = each(true, false)
  gesture: Gesture = if is_backspace { :backspace(false) } else { :other }
  var draft = draft_of("> one two‸")
  layout = lay_out(draft.blocks, 6)
  apply(edit draft, layout, Change { from: 7, to: 8, text: "" }, gesture, true)
  expect shown(draft) == if is_backspace { "> one‸two" } else { "> one ‸two" }
}
