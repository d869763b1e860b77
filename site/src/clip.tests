import ./helpers { draft_of, shown }
import ./typing { enter_blocks }

fn moved(source: Str, target: Str) -> Text {
  var draft = draft_of(target)
  enter_blocks(edit draft, clip_selection(draft_of(source), "").blocks, true)
  shown(draft)
}

test "a phrase is moved as words, and a passage as it was" {
  expect moved("> one ‸two‸ three", "Say ‸.") == "Say two‸."
  expect moved("> One. ‸Two.\n$ make‸", "‸") == "> Two.\n$ make‸"
  expect moved("‸One.\n‸Two.", "> A.‸ B.") == "> A.\n\nOne.\n‸\n\n> B."
}

test "a line that only its neighbors showed to be a log stays one" {
  var draft = draft_of("‸")
  enter_blocks(edit draft, clip_selection(draft_of("$ make\n‸all is well‸"), "").blocks, true)
  expect draft.block().kind == :log
}
