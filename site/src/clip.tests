import test_tabs { css }
import ./helpers { draft_of, kernel_line, shown }
import ./page_helpers { open_with, press_times, write }
import ./typing { enter_clip }

fn moved(source: Str, target: Str) -> Text {
  var draft = draft_of(target)
  enter_clip(edit draft, clip_selection(draft_of(source), source.split_text("‸")[1]), true)
  shown(draft)
}

test "a phrase is moved as words, and a passage as it was" {
  expect moved("> one ‸two‸ three", "Say ‸.") == "Say two‸."
  expect moved("> One. ‸Two.\n$ make‸", "‸") == "> Two.\n$ make‸"
  expect moved("‸One.\n‸Two.", "> A.‸ B.") == "> A.\n\nOne.\n‸\n\n> B."
}

test "a line that only its neighbors showed to be a log stays one" {
  var draft = draft_of("‸")
  enter_clip(edit draft, clip_selection(draft_of("$ make\n‸all is well‸"), "all is well"), true)
  expect draft.block().kind == :log
}

test "words that are copied with their marks go in among others only at the same depth" {
  expect moved("‸> one ‸two", "Say ‸so.") == "Say \n> one ‸\nso."
  expect moved("‸> one ‸two", "> A.‸ B.") == "> A.\n\n> one ‸\n\n> B."
}

test "a > among the words is moved as a word" {
  expect moved("{each("", "> ")}jobs ‸> 8‸", "If n ‸.") == "If n > 8‸."
}

const address = "https://ci.example/nightly/4127/arm64/link/log.txt"

test "a long line that's copied from a log gets a line of its own, but a phrase of it doesn't" {
  source = each("> ‸{kernel_line}‸", "‸{kernel_line}‸ anon-rss:0kB")
  expect moved(source, "See ‸it.") == "See \n{kernel_line}‸\nit."
  expect moved("$ make\n‸{address}‸", "See ‸it.") == "See \n{address}‸\nit."
  expect moved("$ make\n$ curl ‸{address}‸", "See ‸.") == "See {address}‸."
  expect moved("$ make\n$ echo ‸> {kernel_line}‸", "See ‸.") == "See > {kernel_line}‸."
}

test "an answer that begins with a word from a log is prose, and wraps" with test_tabs {
  set_time_limit(120s)
  tab = open_with("> 03:12:44 arm-03 ld killed\n> 03:12:45 arm-03 retrying")
  tab.press("ctrl+home")
  press_times(tab, "right", 11)
  press_times(tab, "shift+right", 6)
  for key in ["ctrl+c", "end", "ctrl+v"] { tab.press(key) }

  write(tab, " is the only builder that fails, so I would take it out of the pool until Monday.")
  expect tab.texts(css("[data-kind=prose] .line")) == [
    "arm-03 is the only builder that fails, so I would take it out of the",
    "pool until Monday.",
  ]
}

test "a sentence that begins with a name from a signature is quoted in a reply" with test_tabs {
  set_time_limit(120s)
  tab = open_with("Is it up?\n\n-- \n{each("Priya Raman", "Priya")}\n\n")
  press_times(tab, "up", 2)
  press_times(tab, "shift+right", 5)
  for key in ["ctrl+c", "ctrl+end", "ctrl+v"] { tab.press(key) }

  write(tab, " is away, so ask Tomas.")
  tab.click("Quote all to reply")
  expect tab.value("Message") == "> Is it up?\n>\n> Priya is away, so ask Tomas.\n\n"
}
