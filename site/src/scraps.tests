import test_tabs { css }
import ./helpers { rewrapped }
import ./page_helpers { open_with }
import ./reader { lines_of, read_text }

const full = "The linker ran out of memory on all of the arm64 builders last"

fn texts(text: Str) -> List<Text> { read_text(text).map(block => block.text) }

test "scraps go back into their quotation" {
  blocks = read_text("> > {full}\n> night,\n> > {full}\nTuesday.\n\nIt did.")
  expect blocks.map(block => block.text) == ["> > {full} night, {full} Tuesday.", "", "It did."]
  expect blocks.map(block => block.is_mended()) == [true, false, false]
}

test "a scrap may begin a sentence, or belong to an item" {
  expect texts("> {full} night.\nThe\n> queue died.") == ["> {full} night. The queue died."]
  expect texts("> - {full}\nnight\n>   again\n> - Next") == ["> - {full} night again", "> - Next"]
}

test "an answer is never taken for a scrap" {
  text = each(
    "> {full} night?\nyes\n> And the others?",
    "> {full} night.\nAgreed.",
    "> {full}\nNo, it didn't.\n> night",
    "> {full}\nnot so, and here is a longer answer to explain why",
    "> Was it\nmaybe\n> the linker?",
    "> {full}\n\nnight",
    "> {full}\n> > night",
    "> {full}\nben wrote:",
    "> {full}\n$ free",
  )
  expect texts(text) == lines_of(text)
}

const guess = "> > My guess is that the workspace path has had the number of the job"

test "a quotation that was mangled twice is mended whole, and taken back whole" with test_tabs {
  mangled = "{guess}\nin\n> it\n> > since the upgrade."
  tab = open_with(mangled)
  expect tab.value("Message") == "{guess} in\n> > it since the upgrade."
  expect tab.texts(css(".mended")) == ["in", "it"] and tab.count(css(".mark")) == 1
  tab.click("Mended quotation mark")
  tab.click("Don’t mend it")
  expect tab.value("Message") == mangled and tab.count(css(".mended")) == 0
}

test "an answer below a scrap keeps its line and its depth" {
  expect rewrapped("{guess}\nin\n> Agreed.\n> > since the upgrade.")
    == "{guess} in\n> Agreed.\n> > since the upgrade."
}
