import ./reader { lines_of, read_text }

const full = "The linker ran out of memory on all of the arm64 builders last"

fn texts(text: Str) -> List<Text> { read_text(text).map(block => block.text) }

test "scraps go back into their quotation" {
  blocks = read_text("> > {full}\n> night,\n> > {full}\nTuesday.\n\nIt did.")
  expect blocks.map(block => block.text) == ["> > {full} night, {full} Tuesday.", "", "It did."]
  expect blocks.map(block => block.is_mended()) == [true, false, false]
}

test "a scrap may begin a sentence, or belong to an item" {
  expect texts("> {full} night.\nThe\n> queue died.") == ["> {full} night. The queue died."]
  expect texts("> - {full}\nnight\n>   again\n> - Next") == ["> - {full} night again", "> - Next"]
}

test "an answer is never taken for a scrap" {
  text = each(
    "> {full} night?\nyes\n> And the others?",
    "> {full} night.\nAgreed.",
    "> {full}\nNo, it didn't.\n> night",
    "> {full}\nnot so, and here is a longer answer to explain why",
    "> Was it\nmaybe\n> the linker?",
    "> {full}\n\nnight",
    "> {full}\n> > night",
    "> {full}\nben wrote:",
    "> {full}\n$ free",
  )
  expect texts(text) == lines_of(text)
}
