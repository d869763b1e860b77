import test_tabs { css }
import ./breaks { lines_of }
import ./helpers { full, rewrapped, texts }
import ./layout { lay_out }
import ./page_helpers { open_with }
import ./reader { read_text }
import ./sections { section }
import ./span { spans }

test "scraps go back into their quotation" {
  blocks = read_text("> > {full}\n> night,\n> > {full}\nTuesday.\n\nIt did.")
  expect blocks.map(block => block.text) == ["> > {full} night, {full} Tuesday.", "", "It did."]
  expect blocks.map(block => block.is_mended()) == [true, false, false]
}

test "a scrap may begin a sentence, or belong to an item" {
  expect texts("> {full} night.\nThe\n> queue died.") == ["> {full} night. The queue died."]
  expect texts("> - {full}\nnight\n>   again\n> - Next") == ["> - {full} night again", "> - Next"]
}

test "an answer is never taken for a scrap" {
  text = each(
    "> {full} night?\nyes\n> And the others?",
    "> {full} night.\nAgreed.",
    "> {full}\nNo, it didn't.\n> night",
    "> {full}\nnot so, and here is a longer answer to explain why",
    "> Was it\nmaybe\n> the linker?",
    "> {full}\n\nnight",
    "> {full}\n> > night",
    "> {full}\nben wrote:",
    "> {full}\n$ free",
  )
  expect texts(text) == lines_of(text)
}

test "nor is one below a sentence that ends in a curly quotation mark" {
  text = "> The log only says “the builder ran out of memory and was killed.”\nagreed"
  expect texts(text) == lines_of(text)
}

test "however a sentence's end is written, what follows is read as it is after a full stop" {
  stop = each(".", "?", "!", ":", "...", "…", "。", "？", "！")
  closer = each("", "\"", "')", "]", "*", "”", "’”", "“", "»", " »", "\u{a0}»", "«", "」")
  sentence = "{full} night{stop}{closer}"
  text = each("> {sentence}\nagreed", "{sentence}\n2. Drain it.")
  expect texts(text) == lines_of(text)
}

const guess = "> > My guess is that the workspace path has had the number of the job"

test "a quotation that was mangled twice is mended whole, and taken back whole" with test_tabs {
  mangled = "{guess}\nin\n> it\n> > since the upgrade."
  tab = open_with(mangled)
  expect tab.value("Message") == "{guess} in\n> > it since the upgrade."
  expect tab.texts(css(".mended")) == ["in", "it"] and tab.count(css(".mark")) == 1
  tab.click("Mended quotation mark")
  tab.click("Don’t mend it")
  expect tab.value("Message") == mangled and tab.count(css(".mended")) == 0
}

test "an answer below a scrap keeps its line and its depth" {
  expect rewrapped("{guess}\nin\n> Agreed.\n> > since the upgrade.")
    == "{guess} in\n> Agreed.\n> > since the upgrade."
}

test "scraps in a row are judged as one" {
  expect texts("> > {full}\nMonday\n> and\n> > died.") == ["> > {full} Monday and died."]
  expect texts("> > {full} night.\nThe\n> queue\n> > died.")
    == ["> > {full} night. The queue died."]

  text =
    each("> > {full} night?\nyes\n> no\n> > And then?", "> > {full}\nNo,\n> it didn't.\n> > night")
  expect texts(text) == lines_of(text)
}

test "where they can't be taken together, the first is judged alone" {
  rest = each(
    "> Agreed.\n> > > Again.",
    "> it\n> > Élise agrees!\n> > > Again.",
    "> > it\n> too\n> > > Again.",
    "> it\n> too\n> > > Again.",
    "> it",
    "> it\n> > >\n> > > Again.",
    "> it\n> > > > Again.",
    ">\n> > > Again.",
    "> - it\n> > > Again.",
    "> $ free\n> > > Again.",
    "> ben wrote:\n> > > Again.",
    "> it was not so, as I can explain\n> > > Again.",
    "> it was not so, as I can say\n> > > Again.",
  )
  expect texts("> > > {full}\nnight\n{rest}") == [Text("> > > {full} night")] + lines_of(rest)
}

// A line of a quotation at depth 4, and a scrap at each lesser depth that's drawn. Careless replies
// leave the shallowest first.
data Torn { at_0: u8?, at_1: u8?, at_2: u8?, at_3: u8? }

type Tears = List<Torn> where 1 <= it.size <= 5

const first_scraps: List<Text> = ["in", "night,", "of it", "and so."]
const later_scraps: List<Text> = ["it", "Monday", "4127.", "I do,", "too.", "été"]

test "however often a quotation was mangled, it's mended whole, with just its scraps highlighted" (
  tears: Tears,
  is_tight: Bool,
) {
  mark = if is_tight { ">" } else { "> " }
  marks = mark.repeat(4)
  var lines = List<Text>(), words = List<Text>(), scraps = List<Text>()
  for torn in tears {
    lines.push(marks + full)
    words.push(full)
    var choices = first_scraps
    for level, drawn in [torn.at_0, torn.at_1, torn.at_2, torn.at_3] {
      pick = drawn else continue
      scrap = copy choices[pick % choices.size]
      lines.push(mark.repeat(level) + scrap)
      words.push(scrap)
      scraps.push(scrap)
      choices = later_scraps
    }
  }

  blocks = read_text("{lines.join("\n")}\n{marks}at last.")
  expect blocks.map(block => block.text) == ["{marks}{words.join(" ")} at last."]
  pieces = section(blocks, lay_out(blocks, 1000), spans(blocks)[0]).rows[0].pieces
  expect pieces.filter(piece => piece.ink == :mended).map(piece => piece.text) == scraps
}
