import test_tabs { css, open_tab }

with test_tabs

test "the page opens on a thread that has been sorted out" {
  tab = open_tab("/")
  expect tab.count(css(".passage[data-kind=prose]")) == 4
  expect tab.count(css(".passage[data-kind=item]")) == 2
  expect tab.count(css("[data-kind=log] .line")) == 3
  expect tab.count(css("[data-kind=tabular] .line")) == 3
  expect tab.texts(css(".mended")) == ["builders,", "the"]
}

test "the ruler rewraps the prose, and leaves the log" {
  tab = open_tab("/")
  log = tab.texts(css("[data-kind=log] .line"))
  tab.type("Width in columns", "40")
  expect tab.texts(css(".is-mended .line"))[..2]
    == ["> > The nightly has been red since", "> > Tuesday. It only fails on the arm64"]
  expect tab.texts(css("[data-kind=log] .line")) == log
}
