// Lists of every kind of marker, as they're pasted, wrapped and typed.
import ./draft { Draft }
import ./helpers { marks_of, rewrapped, shown }
import ./reader { read_text }
import ./typing { enter_text }

// What shows at 72 columns once `text` has been pasted, and `keys` typed after it.
fn typed_after(text: Str, keys: Str) -> Text {
  var draft = Draft(read_text(text))
  for key in keys.chars { enter_text(edit draft, "{key}", false) }

  shown(draft, width: 72)
}

test "a pasted list of letters, numerals or dashes has an item for each, and Enter goes on" {
  (first, second, third, next) =
    each(("a.", "b.", "c.", "d."), ("(i)", "(ii)", "(iii)", "(iv)"), ("–", "–", "–", "–"))
  start = "{first} Give the linker more memory on every one of the builders in the rack,"
  rest = """
    which costs money.
    {second} Run fewer link jobs at once, which makes the nightly build slower
    {third} Do nothing
    """
  expect marks_of("{start} {rest}") == "item item item"
  expect typed_after("{start} {rest}", "\n").ends_with("nothing\n{next} ‸")
  if first == "a." { expect rewrapped("{start} {rest}") == "{start}\n   {rest}" }
}

const full = "The linker ran out of memory on all of the builders, so we went for"

test "a letter or a dash in mid-sentence neither begins a row nor makes an item" {
  rest = "{each("b.", "–")} Nobody knows why it does that."
  text = "{full} plan{each(" ", "\n")}{rest}"
  expect rewrapped(text) == "{full}\nplan {rest}" and marks_of(text) == "prose"
  expect typed_after("", "{full} plan {rest}") == "{full}\nplan {rest}‸"
}

test "Enter after i goes on by numeral, unless h came before, and a capital is no marker" {
  expect typed_after("", "i. Drain it\n") == "i. Drain it\nii. ‸"
  expect typed_after("", "h. Wait\nDrain it\n") == "h. Wait\ni. Drain it\nj. ‸"
  expect typed_after("", "J. Smith\n") == "J. Smith\n‸"
}
