import ./helpers { draft_of, shown }

test "a paragraph rewraps around what's typed, and the cursor goes with it" {
  var draft = draft_of("one ‸three four")
  draft.insert("and two ")
  expect shown(draft, width: 12) == "one and two\n‸three four"
}
