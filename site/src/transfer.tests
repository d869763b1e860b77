import test_tabs { BrowserTab, open_tab }
import ./page_helpers { open_empty, open_with, press_times, write }

with test_tabs

test "what's copied and downloaded is the wrapped text" {
  tab = open_with("> The linker ran out of memory again")
  tab.type("Width in columns", "30")
  tab.click("Copy the message")
  tab.click("Download as a text file")
  expected = "> The linker ran out of memory\n> again"
  expect tab.copied() == expected and tab.downloads().map(file => file.text()) == [expected]
}

// What Copy and Download both give, from their buttons and their keys.
fn sent_by(tab: BrowserTab) -> Text {
  (shown, earlier) = (tab.value("Message"), tab.downloads().size)
  tab.click("Copy the message")
  sent = tab.copied() else panic("nothing was copied")
  tab.click("Download as a text file")
  tab.press("ctrl+s")
  tab.press("ctrl+enter")
  expect tab.downloads()[earlier..].map(file => file.text()) == [sent, sent]
  expect tab.copied() == sent and tab.value("Message") == shown
  sent
}

test "typed spaces at the ends of lines aren't sent, but are still there to type after" {
  tab = open_empty()
  write(tab, "Thanks, \nPriya ")
  expect sent_by(tab) == "Thanks,\nPriya"
  write(tab, "R")
  expect tab.value("Message") == "Thanks, \nPriya R"
  tab.reload()
  expect tab.value("Message") == "Thanks, \nPriya R"
}

test "nor are those after list items, even an empty one" {
  tab = open_empty()
  write(tab, "- Cap the jobs. \nRetry the step. \n")
  expect sent_by(tab) == "- Cap the jobs.\n- Retry the step.\n-"
}

test "two spaces are sent, unless a row ends at them" {
  text = "The nightly is red again.  Could someone take a look?"
  tab = open_with(text)
  expect sent_by(tab) == text
  tab.type("Width in columns", "30")
  expect sent_by(tab) == "The nightly is red again.\nCould someone take a look?"
  tab.type("Width in columns", "72")
  expect sent_by(tab) == text
}

test "quoted and blank lines lose their spaces when they're sent, but not from a selection" {
  text = "> Is it the linker? \n> \n> > It looks like it.\t\n  \nYes."
  tab = open_empty()
  tab.paste("Message", text)
  expect sent_by(tab) == "> Is it the linker?\n>\n> > It looks like it.\n\nYes."
  tab.press("ctrl+a")
  tab.press("ctrl+c")
  tab.press("ctrl+z")
  expect tab.value("Message") == ""

  // `copied` doesn't see what the browser copies by itself.
  tab.press("ctrl+v")
  expect tab.value("Message") == text
}

test "a signature's opening keeps its space, and a no-break space stays" {
  (pasted, sent) = each(
    ("Agreed. \n\n-- \nPriya", "Agreed.\n\n-- \nPriya"),
    ("> Agreed.\n>\n> -- \n> Priya", "> Agreed.\n>\n> -- \n> Priya"),
    ("Agreed.\n\n--\nPriya", "Agreed.\n\n--\nPriya"),
    ("Agreed.\u{a0} ", "Agreed.\u{a0}"),
  )
  expect sent_by(open_with(pasted)) == sent
}

test "a pasted log is sent with its spaces, but what's typed below it isn't" {
  tab = open_with("See: \n\n$ make \nmake: *** [all] Error 1\t")
  write(tab, "\n\n$ ls \n\n-- \nPriya ")
  expect sent_by(tab) == "See:\n\n$ make \nmake: *** [all] Error 1\t\n\n$ ls\n\n-- \nPriya"
}

test "sending leaves the selection, Undo and Redo as they were" {
  tab = open_with("One \n\nTwo three ")
  write(tab, "x")
  tab.press("ctrl+z")
  press_times(tab, "left", 1)
  press_times(tab, "shift+left", 5)
  expect sent_by(tab) == "One\n\nTwo three" and not tab.is_disabled("Redo")
  write(tab, "fo")
  expect sent_by(tab) == "One\n\nTwo fo"
  write(tab, "ur")
  expect tab.value("Message") == "One \n\nTwo four "
  tab.press("ctrl+z")
  expect tab.value("Message") == "One \n\nTwo three "
}

test "a new message or an example can be undone" {
  tab = open_with("Mine")
  tab.click("Examples")
  tab.click("A report with logs and a patch")
  expect tab.value("Message").starts_with("The queue test is flaky again.")
  tab.click("New message")
  expect tab.value("Message") == "" and tab.is_disabled("Copy the message")
  tab.click("Undo")
  tab.click("Undo")
  expect tab.value("Message") == "Mine"
}

test "a dropped file is opened, unless it isn't text or is too large" {
  tab = open_tab("/")
  tab.add_file("mail.txt", "text/plain", "> Hi\r\n$ make".bytes)
  tab.add_file("core", "application/octet-stream", [255, 254, 0])
  tab.add_file("huge.log", "text/plain", "x".repeat(1_000_001).bytes)
  for name in ["mail.txt", "core", "huge.log"] { tab.drop_files("Message", [name]) }

  expect tab.value("Message") == "> Hi\n$ make"
  expect tab.is_visible("That file couldn’t be read as UTF-8 text.")
  expect tab.is_visible("That file is over 1 MB, which is too large for a message.")
}
