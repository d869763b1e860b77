import test_tabs { css }
import ./draft { Draft }
import ./helpers { draft_of, marks_of, rewrapped, shown }
import ./overrule { overrule }
import ./page_helpers { open_with }
import ./reader { read_text }
import ./span { Span }
import ./typing { enter_text }

test is_trim_mark {
  "[...]"                => true
  ">>  [...] "           => true
  "> [... 1 line]"       => true
  "> [... 12 lines]"     => true
  "> [...] and so on"    => false
  "> 1. [...]"           => false
  "> [... some lines]"   => false
  "> [... -2 lines]"     => false
  "> [... 2 lines] more" => false
  "> [....]"             => false
}

const unfinished = "> > The nightly has been red since Tuesday. It only fails on the arm64"

test "a mark is neither joined nor mended, and the prose around it is still prose" {
  mark = each("> ", "> > ", "", ">>> ") + each("[...]", "[... 3 lines]")
  text = "{unfinished}\n{mark}\n> > and always while linking."
  expect rewrapped(text, width: each(72, 96)) == text
  expect marks_of(text)
    == if is_counted_mark(mark) { "prose log prose" } else { "prose prose prose" }
}

test "a mark isn't one of several scraps, and takes in no scrap itself" {
  deep = "> {unfinished}"
  expect rewrapped("{deep}\n> builders\n> > [...]\n> > > and so on.", width: 96)
    == "{deep} builders\n> > [...]\n> > > and so on."

  text = "{"> ".repeat(28)}[...]\n> and so\n{"> ".repeat(28)}on"
  expect rewrapped(text) == text
}

test "a mark keeps its line at any depth" {
  text = "> ".repeat(14) + each("[...]", "[... 12 lines]")
  expect rewrapped(text, width: 30) == text
}

test "a mark doesn't make a log of a few words beside it" {
  expect marks_of("> It failed.\n> [...]\n> Why?") == "prose prose prose"
  expect marks_of("> [...]\n> with 137. Nobody knows why.") == "prose prose"
}

test "a log or a table goes on past a mark" {
  expect marks_of("> $ make\n> {each("[...]", "[... 2 lines]")}\n> nothing to be done") == "log"
  expect marks_of("| a | b |\n[... 2 lines]\n| c | d |") == "tabular"
}

test "a hunk goes on past a mark" {
  patch = """
    > @@ -1,6 +1,6 @@
    >  def renew_at(lease):
    > {each("[... 3 lines]", "[...]")}
    > -    # Renew the lease at the very last moment, since that is cheaper for the server.
    > +    # Renew the lease when half of it is left, since a loaded builder may be late.
    >      return when
    """
  expect rewrapped(patch, width: each(72, 30)) == patch and marks_of(patch) == "log"
}

test "a mark counts as no line of a hunk, and ends one that's complete or shallower" {
  mark = each("[...]", "[... 3 lines]", " [...]")
  expect marks_of("> @@ -1 +1 @@\n> {mark}\n>\n> - b") == "log item"
  expect marks_of("> @@ -1,2 +1,2 @@\n> {mark}\n>\n> - b") == "log log"
  expect marks_of("> @@ -1 +1 @@\n>  a\n> [...]\n>\n> - b") == "log item"
  expect marks_of("> @@ -1,9 +1,9 @@\n>  a\n> > [...]\n>\n> - b") == "log prose item"
}

test "a mark keeps its line when the log around it is marked as prose" {
  text = "> $ make\n> [... 2 lines]\n> nothing to\n> be done"
  var draft = Draft(read_text(text))
  overrule(edit draft, Span { first: 0, end: 4 }, :treat_as(:prose), 72)
  expect shown(draft) == "> $ make\n> [... 2 lines]\n> nothing to be done‸"
}

test "a mark is joined if that's asked for" {
  var draft = draft_of("> It failed.\n> [...]‸")
  overrule(edit draft, Span { first: 1, end: 2 }, :join_above, 72)
  expect shown(draft) == "> It failed. [...]‸"
}

test "a mark that's pasted by itself keeps its line if it's quoted, and otherwise is a word" {
  (mark, expected) = each(("> [...]", "One \n> [...]‸\ntwo"), ("[...]", "One [...]‸two"))
  var draft = draft_of("One ‸two")
  enter_text(edit draft, mark, true)
  expect shown(draft) == expected
}

test "a mark's line is muted, but not a mark among words, and nothing is highlighted"
    with test_tabs {
  tab = open_with("{unfinished}\n> [...]\n> > and [...] so on.\n\n> $ make\n> [... 2 lines]")
  expect tab.texts(css(".trim-mark")) == ["> [...]", "> [... 2 lines]"]
  expect tab.count(css(".mended")) == 0
}

test "the margin says why a mark stands alone" with test_tabs {
  tab = open_with("> [... 2 lines]")
  tab.press("ctrl+.")
  expect tab.is_visible("It marks where something was trimmed.")
}
