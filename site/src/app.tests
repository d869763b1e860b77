import test_tabs { BrowserTab, css, open_blank_tab, open_tab }
import ./page_helpers { open_with, write }

with test_tabs

test "the page opens on a thread that has been sorted out" {
  tab = open_tab("/")
  expect tab.count(css(".passage[data-kind=prose]")) == 4
  expect tab.count(css(".passage[data-kind=item]")) == 2
  expect tab.count(css("[data-kind=log] .line")) == 3
  expect tab.count(css("[data-kind=tabular] .line")) == 3
  expect tab.texts(css(".mended")) == ["builders,", "the"]
}

test "the ruler rewraps the prose, and leaves the log" {
  tab = open_tab("/")
  log = tab.texts(css("[data-kind=log] .line"))
  tab.type("Width in columns", "40")
  expect tab.texts(css(".is-mended .line"))[..2]
    == ["> > The nightly has been red since", "> > Tuesday. It only fails on the arm64"]
  expect tab.texts(css("[data-kind=log] .line")) == log
}

fn tallies(tab: BrowserTab) -> Text { tab.texts(css(".legend b")).join(" ") }

test "the guide counts what's in the message" {
  tab = open_tab("/")
  expect tallies(tab) == "4 2 1 1 0 1"
  tab.click("Examples")
  tab.click("A report with logs and a patch")
  expect tallies(tab) == "2 4 1 2 1 0"
  tab.click("New message")
  expect tallies(tab) == "0 0 0 0 0 0"
}

test "before and after shows the ragged lines beside the tidy ones" {
  tab = open_tab("/")
  tab.click("Before and after")
  sides = tab.texts(css(".sides > *"))
  expect sides[0].contains("on the arm64 > builders, > > and always while linking")
  expect sides[1].contains("on the arm64 > > builders, and always while linking")
  tab.click("Close")
  expect tab.count(css("dialog")) == 0
}

test "a command is run from the palette, and typing then goes on" {
  tab = open_with("Hi")
  tab.press("ctrl+k")
  write(tab, "reply\n")
  write(tab, "Yes")
  expect tab.value("Message") == "> Hi\n\nYes"
}

test "on a phone the page fits, and starts at a width that does" {
  tab = open_blank_tab()
  tab.resize(390, 800)
  tab.visit("/")
  expect tab.value("Width in columns") == "38"
  expect not tab.overflows_horizontally(css("html, .masthead, .toolbar, .status-bar"))
}

test "the toolbar fits at any width" {
  tab = open_blank_tab()
  if each(false, true) { tab.add_touch_screen() }
  tab.visit("/")
  for width in [320, 360, 390, 701, 769, 861, 1101] {
    tab.resize(width, 800)
    expect not tab.overflows_horizontally(css(".toolbar"))
    expect tab.bounding_box("Trim quotation").width >= 24.0
  }
}

test "nothing that's done at random breaks the page" {
  set_time_limit(120s)
  open_tab("/").run_random_steps(80)
}

test "the ruler's stop is dragged to a column, and typing then goes on" {
  tab = open_with("Hi")
  (ruler, stop) = (tab.bounding_box(css(".ruler")), tab.bounding_box(css(".stop")))
  forty = tab.bounding_box(css(".numeral", text: "40"))
  tab.point_at(css(".ruler"), stop.x + stop.width / 2.0 - ruler.x, 16.0)
  tab.pointer_down()
  tab.point_at(css(".ruler"), forty.x + forty.width / 2.0 - ruler.x, 16.0)
  tab.pointer_up()
  write(tab, "!")
  expect tab.texts(css(".stop")) == ["40"] and tab.value("Message") == "Hi!"
}

test "each quote mark has its level's color, and the cursor's passage is picked out" {
  tab = open_with("Hi\n\n>>>> - deep")
  marks = tab.texts(css("span.level-1")).size
  expect marks == 2 and tab.count(css("span.level-2")) == 1 and tab.count(css("span.level-3")) == 1
  expect tab.texts(css(".marker")) == ["-"] and tab.texts(css(".is-current")) == [">>>> - deep"]
}
