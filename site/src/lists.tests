// Lists of every kind of marker, as they're pasted, wrapped and typed.
import ./draft { Draft }
import ./drawn { romans }
import ./helpers { marks_of, rewrapped, shown, type_into }
import ./reader { read_text }

// What shows at 72 columns once `text` has been pasted, and `keys` typed after it.
fn typed_after(text: Str, keys: Str) -> Text {
  var draft = Draft(read_text(text))
  type_into(edit draft, keys)
  shown(draft, width: 72)
}

test "a pasted list of letters, numerals or dashes has an item for each, and Enter goes on" {
  (first, second, third, next) =
    each(("a.", "b.", "c.", "d."), ("(i)", "(ii)", "(iii)", "(iv)"), ("–", "–", "–", "–"))
  start = "{first} Give the linker more memory on every one of the builders in the rack,"
  rest = """
    which costs money.
    {second} Run fewer link jobs at once, which makes the nightly build slower
    {third} Do nothing
    """
  expect marks_of("{start} {rest}") == "item item item"
  expect typed_after("{start} {rest}", "\n").ends_with("nothing\n{next} ‸")
  if first == "a." { expect rewrapped("{start} {rest}") == "{start}\n   {rest}" }
}

const full = "The linker ran out of memory on all of the builders, so we went for"

test "a letter or a dash in mid-sentence neither begins a row nor makes an item" {
  rest = "{each("b.", "–")} Nobody knows why it does that."
  text = "{full} plan{each(" ", "\n")}{rest}"
  expect rewrapped(text) == "{full}\nplan {rest}" and marks_of(text) == "prose"
  expect typed_after("", "{full} plan {rest}") == "{full}\nplan {rest}‸"
}

test "Enter after i goes on by numeral, unless h came before, and a capital is no marker" {
  expect typed_after("", "i. Drain it\n") == "i. Drain it\nii. ‸"
  expect typed_after("", "h. Wait\nDrain it\n") == "h. Wait\ni. Drain it\nj. ‸"
  expect typed_after("", "J. Smith\n") == "J. Smith\n‸"
}

const alphabet = "a b c d e f g h i j k l m n o p q r s t u v w x y z"

// All the markers of a series, in order. `form` has "~" for the label.
fn series(labels: Str, form: Str) -> List<Text> {
  labels.words().map(label => form.replace("~", label))
}

test "every item of a series is a block, whatever is between them" {
  markers = if each(true, false) {
    series(each(alphabet, romans), each("~.", "~)", "(~)"))
  } else {
    series("– – –", "~")
  }

  marks = each("", "> ")
  gap = each(
    "",
    "{marks}\n{marks}    {full}\n",
    "{marks}\n{marks}{full}\n",
    "\nWhy?\n\n{marks}{full}\n",
  )
  items = markers.map(marker => "{marks}{marker} {full}")
  blocks = read_text(items.join("\n{gap}"))
  expect blocks.filter(block => block.kind == :item).map(block => block.text) == items
}

test "Enter goes through a whole series, and then repeats its last marker" {
  markers = series(each(alphabet, romans), each("~.", "~)", "(~)"))
  margin = each("", ">   ")
  items = markers.map(marker => "{margin}{marker} Go\n").join("")
  expect typed_after("{margin}{markers[0]} ", "Go\n".repeat(markers.size))
    == "{items}{margin}{markers[markers.size - 1]} ‸"
}

test "in mid-sentence, a marker with no list before it is a word, unless it could begin one" {
  form = each("~.", "~)", "(~)")
  for label in "{alphabet} {romans}".words() {
    is_item = label is "a" | "i" or label.size == 1 and form != "~."
    line = "{form.replace("~", label)} Nobody knows."
    expect marks_of("{full}\n{line}") == if is_item { "prose item" } else { "prose" }
    expect marks_of("{full} it.\n{line}") == "prose item"
    expect marks_of("We went for plan\n{line}") == "prose item"
    expect marks_of("- {full}\n{line}") == "item item"
  }
}

test "only the marker before, in the same form and at the same depth, shows that a list goes on" {
  (earlier, marker) = each(("a.", "c."), ("> a.", "b."), ("a)", "b."), ("-", "–"), ("i.", "(ii)"))
  expect marks_of("{earlier} Go.\n\n{full}\n{marker} Nobody knows.") == "item prose"
  expect marks_of("01. Go.\n\n{full}\n02. Nobody knows.") == "item prose item"
}

test "Enter looks for the item before in the same list" {
  between = each("", "   More.", "   a. Under it", "$ make", "> u. Why?")
  expect typed_after("h. Wait.\n\n{between}\n\ni. Go", "\n").ends_with("\nj. ‸")

  elsewhere =
    each("> h. Wait.\n", "h. Wait.\n   ", "   h. Wait.\n", "h. Wait.\n\nOr else:\n", "g. Wait.\n")
  expect typed_after("{elsewhere}i. Go", "\n").ends_with("ii. ‸")
}
