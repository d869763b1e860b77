import ./block { Kind }
import ./drawn { Lines, text_of }
import ./helpers { full, rewrapped, texts }

test "a wrapped paragraph becomes one block" {
  expect texts("> {full}\n> night.\n>\n> Again.") == ["> {full} night.", ">", "> Again."]
  expect texts("{full} night.\nThen it died.") == ["{full} night. Then it died."]
  expect texts("  {full} night.\nThen it died.") == ["  {full} night. Then it died."]
}

test "so does one that was wrapped twice" {
  expect texts("{full}\nnight, and\nI had to restart them.")
    == ["{full} night, and I had to restart them."]
}

test "lines that were broken on purpose stay apart" {
  text = each(
    "Thanks,\nPriya",
    "arm-01\narm-02\narm-03",
    "It's fixed.\nThanks for looking.",
    "On Thursday, 7 January 2027, Priya Raman <priya@farm.example> wrote:\nHello",
    "{full} and {full} night.\nA new paragraph.",
  )
  expect texts(text) == lines_of(text)
}

test "each item is a block, with the lines that hang from it" {
  blocks = read_text("Steps:\n1. Drain the\n   queue.\n2. {full}\nnight.\n   - Check.\nDone.")
  expect blocks.map(block => (block.kind, block.text)) == [
    (:prose, "Steps:"),
    (:item, "1. Drain the queue."),
    (:item, "2. {full} night."),
    (:item, "   - Check."),
    (:prose, "Done."),
  ]
}

test "a number that ends a sentence doesn't begin a list" {
  expect texts("{full} with\n137. That's a kill.") == ["{full} with 137. That's a kill."]
  expect texts("{full} night:\n2. Drain it.").size == 2
  expect texts("1. {full}\n2. Drain it.").size == 2
}

test "a list's next item isn't taken for one, below an item's second paragraph" {
  expect texts("1. Drain it.\n\n   {full}\n2. Restart it.")
    == ["1. Drain it.", "", "   {full}", "2. Restart it."]
}

test "a paragraph doesn't swallow the log that follows it" {
  expect texts("{full}\nld: out of memory") == [full, "ld: out of memory"]
}

// What stands between one item and the next, with "~" for the list's quote marks.
table Between | text: Str {
  nothing     | ""
  hanging     | "~   {full}\n"
  paragraph   | "~\n~   {full}\n"
  flush       | "~\n~{full}\n"
  command     | "~\n~   $ make\n~\n~   {full}\n"
  bullet      | "~   - and this\n~\n~   {full}\n"
  answer      | "\nWhy is that?\n\n~   {full}\n"
}

type Gaps = List<Between> where it.size <= 6

test "every item of a numbered list is a block, whatever is between them" (
  gaps: Gaps,
  is_quoted: Bool,
) {
  var text = ""
  for index, gap in gaps { text.add("~{index + 1}. Drain it.\n{gap.text}") }

  blocks = read_text("{text}~{gaps.size + 1}. Drain it.".replace("~", "> ".repeat(Int(is_quoted))))
  items = blocks.filter(block => block.kind == :item and block.text.contains("Drain"))
  expect items.size == gaps.size + 1
}

test "a no-break space doesn't hide a blank line, or a quote mark" {
  text = each("{full}\n\u{a0}\n{full}", ">\u{a0}> {full}\n> That is not what I saw.")
  expect texts(text) == lines_of(text)
}

const unseen: List<Text> = ["\u{a0}", "\u{a0} \u{a0}", "\u{3000}", "\u{200b}"]

fn sorted_out(text: Str, space: Str) -> List<(Text, Kind)> {
  read_text(text).map(block => (Text(block.text.trim_suffix(space)), block.kind))
}

test "a line that looks empty parts what's around it as an empty one does" (
  above: Lines,
  below: Lines,
  pick: u8,
  level: u8,
) {
  (space, marks) = (unseen[pick % unseen.size], "> ".repeat(level % 3))
  expect sorted_out("{text_of(above)}\n{marks}{space}\n{text_of(below)}", space)
    == sorted_out("{text_of(above)}\n{marks}\n{text_of(below)}", space)
}

test "a line with a quote mark behind an unseen space stays as it came" (
  above: Lines,
  below: Lines,
  pick: u8,
  level: u8,
) {
  line = "{"> ".repeat(level % 3)}{unseen[pick % unseen.size]}> {full}"
  text = "{text_of(above)}\n{line}\n{text_of(below)}"
  expect lines_of(rewrapped(text, width: 30)).has(line)
}

// The steps that a test is allowed are what check this. Work that grew with the square of a line's
// size would run out of them.
test "long lines of any make are read and laid out without a long wait" {
  unit = each("ab  ", "é   ", "a\t", "a.  ", "word ", "- ", "k=v ", "| ", "7", "”")
  line = unit.repeat(400_000 / unit.size)
  expect rewrapped("x{line}\nxx{line}").size > 2 * line.size
}
