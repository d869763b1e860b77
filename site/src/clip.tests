import ./helpers { draft_of, kernel_line, shown }
import ./typing { enter_clip }

fn moved(source: Str, target: Str) -> Text {
  var draft = draft_of(target)
  enter_clip(edit draft, clip_selection(draft_of(source), source.split_text("‸")[1]), true)
  shown(draft)
}

test "a phrase is moved as words, and a passage as it was" {
  expect moved("> one ‸two‸ three", "Say ‸.") == "Say two‸."
  expect moved("> One. ‸Two.\n$ make‸", "‸") == "> Two.\n$ make‸"
  expect moved("‸One.\n‸Two.", "> A.‸ B.") == "> A.\n\nOne.\n‸\n\n> B."
}

test "a line that only its neighbors showed to be a log stays one" {
  var draft = draft_of("‸")
  enter_clip(edit draft, clip_selection(draft_of("$ make\n‸all is well‸"), "all is well"), true)
  expect draft.block().kind == :log
}

test "words that are copied with their marks go in among others only at the same depth" {
  expect moved("‸> one ‸two", "Say ‸so.") == "Say \n> one ‸\nso."
  expect moved("‸> one ‸two", "> A.‸ B.") == "> A.\n\n> one ‸\n\n> B."
}

test "a > among the words is moved as a word" {
  expect moved("{each("", "> ")}jobs ‸> 8‸", "If n ‸.") == "If n > 8‸."
}

const address = "https://ci.example/nightly/4127/arm64/link/log.txt"

test "a long line that's copied from a log gets a line of its own, but a phrase of it doesn't" {
  source = each("> ‸{kernel_line}‸", "‸{kernel_line}‸ anon-rss:0kB")
  expect moved(source, "See ‸it.") == "See \n{kernel_line}‸\nit."
  expect moved("$ make\n‸{address}‸", "See ‸it.") == "See \n{address}‸\nit."
  expect moved("$ make\n$ curl ‸{address}‸", "See ‸.") == "See {address}‸."
  expect moved("$ make\n$ echo ‸> {kernel_line}‸", "See ‸.") == "See > {kernel_line}‸."
}
