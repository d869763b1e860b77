import test_tabs { open_tab }
import ./page_helpers { open_with }

with test_tabs

test "what's copied and downloaded is the wrapped text" {
  tab = open_with("> The linker ran out of memory again")
  tab.type("Width in columns", "30")
  tab.click("Copy the message")
  tab.click("Download as a text file")
  expected = "> The linker ran out of memory\n> again"
  expect tab.copied() == expected and tab.downloads().map(file => file.text()) == [expected]
}

test "a new message or an example can be undone" {
  tab = open_with("Mine")
  tab.click("Examples")
  tab.click("A report with logs and a patch")
  expect tab.value("Message").starts_with("The queue test is flaky again.")
  tab.click("New message")
  expect tab.value("Message") == "" and tab.is_disabled("Copy the message")
  tab.click("Undo")
  tab.click("Undo")
  expect tab.value("Message") == "Mine"
}

test "a dropped file is opened, unless it isn't text or is too large" {
  tab = open_tab("/")
  tab.add_file("mail.txt", "text/plain", "> Hi\r\n$ make".bytes)
  tab.add_file("core", "application/octet-stream", [255, 254, 0])
  tab.add_file("huge.log", "text/plain", "x".repeat(1_000_001).bytes)
  for name in ["mail.txt", "core", "huge.log"] { tab.drop_files("Message", [name]) }

  expect tab.value("Message") == "> Hi\n$ make"
  expect tab.is_visible("That file couldn’t be read as UTF-8 text.")
  expect tab.is_visible("That file is over 1 MB, which is too large for a message.")
}
