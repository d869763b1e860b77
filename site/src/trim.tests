import test_tabs { BrowserTab, css, open_blank_tab, open_tab }
import ./helpers { draft_of, shown }
import ./page_helpers { open_with, press_times, write }

fn after_trim(take draft: Draft) -> Draft {
  (from, to) = draft.selection()
  trim_between(edit draft, from, to)
  draft
}

// Trims what lies between the two "‸".
fn trim(marked: Str) -> Text { shown(after_trim(draft_of(marked))) }

test "a cut inside a paragraph or an item grows to whole words, and becomes a word" {
  (marked, expected) = each(
    ("> One t‸wo thr‸ee, four.", "> One [...]‸ four."),
    ("> One‸ two ‸three.", "> One [...]‸ three."),
    ("‸>One ‸two.", ">[...]‸ two."),
    ("> One\t‸naïve‸ 2. x", "> One\t[...]‸ 2. x"),
    ("> One ‸two.\n>\n> ‸Three.", "> One [...]‸\n>\n> Three."),
    ("> ‸If‸ >= 8", "> [...]‸ >= 8"),
    ("‸> 1. Cap the‸ link jobs at four.", "> 1. [...]‸ link jobs at four."),
    ("> 1. ‸Cap the jobs.‸", "> 1. [...]‸"),
  )
  expect trim(marked) == expected
  expect after_trim(draft_of(marked)).block().kind == draft_of(marked).blocks[0].kind
}

test "any other cut becomes a line, at the shallowest depth of its words" {
  (marked, expected) = each(
    ("> ‸One two.‸ ", "> [...]‸"),
    ("> 1‸. Cap the jobs.‸", "> [...]‸"),
    (">>> ‸One.\n>\n>> Two.\n\n>>> Three.‸", ">> [...]‸"),
    ("> One.‸\n>\n> > Two.\n>\n> ‸Three.", "> One.\n>\n> > [...]‸\n>\n> Three."),
    ("> - a ‸b\n> - c‸ d", "> - a\n> [...]‸\n>   d"),
    ("> - ‸a\n> - b\n> - ‸c", "> [...]‸\n> - c"),
    ("> --\n> Pr‸i‸ya\n> Build farm", "> --\n> [...]‸\n> Build farm"),
    ("> See ‸this:\n> $ m‸ake", "> See\n> [...]‸"),
  )
  expect trim(marked) == expected
}

test "a cut stops early, if the rest would begin with a marker or a >" {
  question = "> > Is it the linker? ‸It looks like it.\n>\n"
  expect trim("{question}> Yes.‸ The step exits with 137. Nobody knows why.")
    == "> > Is it the linker?\n> [...]‸\n> The step exits with 137. Nobody knows why."

  draft = after_trim(draft_of("{question}> Yes. The step exits with‸ 137. Nobody knows why."))
  expect shown(draft) == "> > Is it the linker?\n> [...]‸\n> with 137. Nobody knows why."
  expect draft.blocks[2].kind == :prose
  expect trim("{question}> So if - >‸ >= 8") == "> > Is it the linker?\n> [...]‸\n> if - > >= 8"

  // With nothing taken from the second paragraph, the cut is inside the first.
  expect trim("{question}> With‸ 137. Why?") == "> > Is it the linker? [...]‸\n>\n> With 137. Why?"
  expect trim("{question}> - a‸ b. c") == "> > Is it the linker? [...]‸\n>\n> - a b. c"
}

test "a cut in logs and tables grows to whole lines, and counts them" {
  (marked, expected) = each(
    (
      "> $ make\n> [1/4] ‸a.c\n> [2/4]‸ b.c\n> [3/4] c.c",
      "> $ make\n> [... 2 lines]‸\n> [3/4] c.c",
    ),
    ("> $ make‸\n> [1/4] a.c\n> ‸[2/4] b.c", "> $ make\n> [... 1 line]‸\n> [2/4] b.c"),
    ("‸>\n> $ make\n>\n\n> > | a | b |\n>‸", ">\n> [... 4 lines]‸\n>"),
  )
  expect trim(marked) == expected
}

test "the writer's own lines stay, and divide the cuts" {
  expect trim("‸> > Is it the linker?\n>\n> I think so.\n\nIt is.\n\n> Shall we cap the jobs?‸")
    == "> [...]\n\nIt is.\n\n> [...]‸"
  expect trim("> a ‸b\n$ make\n> c‸ d") == "> a [...]\n$ make\n> [...]‸ d"
}

test "a > that's code in a patch is no quote mark" {
  patch = "@@ -8,2 +8,2 @@\n     >>> renew_at(lease)\n > [...]"
  expect trim("‸> Why?\n{patch}\n> $ ls‸") == "> [...]\n{patch}\n> [... 1 line]‸"
  expect trim("> @@ -8 +8 @@\n>      >>> ‸renew‸_at(lease)") == "> @@ -8 +8 @@\n> [... 1 line]‸"
}

test "there's no cut where no quoted word is selected" {
  draft = draft_of(
    each("‸Mine.\n>\n> ‸Yours.", "> One‸ ‸two.", "‸> 1. ‸Cap it.", "> $‸ ‸make", "‸> \u{a0}‸", "‸‸")
  )
  expect cuts_between(draft.blocks, draft.anchor, draft.caret).is_empty()
}

test "marks inside a cut, or directly beside it at its depth, merge with its own" {
  (marked, expected) = each(
    ("> $ a\n> [... 2 lines]\n> $ ‸b‸\n> $ c", "> $ a\n> [... 3 lines]‸\n> $ c"),
    ("> [... 1 line]\n> [... 2 lines]\n> $ ‸a‸\n> [... 10 lines]", "> [... 14 lines]‸"),
    ("> $ ‸a\n>\n> > [... 5 lines]\n> $ b‸", "> [... 8 lines]‸"),
    ("> > $ ‸a\n> [... 5 lines]\n> > $ b‸", "> [... 7 lines]‸"),
    ("> [... 2 ‸lines]\n> [.‸.. 3 lines]", "> [... 5 lines]‸"),
    ("> [...]\n> $ ‸a‸", "> [...]‸"),
    ("> ‸Why?‸\n> [... 2 lines]", "> [...]‸"),
    ("> [...] ‸a\n>\n> b‸ [...]", "> [...]‸"),
    ("> [... 9223372036854775807 lines]\n> $ ‸a‸", "> [...]‸"),
    ("> [... 99999999999999999999 lines]\n> $ ‸a‸", "> [...]‸"),
  )
  expect trim(marked) == expected
}

test "no other mark merges" {
  (marked, expected) = each(
    ("> > [... 2 lines]\n> $ ‸a‸\n[...]", "> > [... 2 lines]\n> [... 1 line]‸\n[...]"),
    ("> [...]\n>\n> $ ‸a‸", "> [...]\n>\n> [... 1 line]‸"),
    ("> [...]\n> ‸a‸ b", "> [...]\n> [...]‸ b"),
    ("> [...]\n> a ‸b\n>\n> c‸ d\n> [...]", "> [...]\n> a\n> [...]‸\n> d\n> [...]"),
    ("> ‸a\n[...]\n> b‸", "> [...]\n[...]\n> [...]‸"),
  )
  expect trim(marked) == expected
}

test "a mark by itself has no word to take" {
  draft = draft_of(each("‸> [...]\nMine.\n> [... 2 lines]‸", "‸> [...]\n> the‸ b."))
  expect cuts_between(draft.blocks, draft.anchor, draft.caret).is_empty()
}

// Selects by keys, from the start of the first `opening` through the next `closing`.
fn select(tab: BrowserTab, opening: Str, closing: Str) {
  (before, some(rest)) = tab.value("Message").cut_text(opening) else panic("no opening")
  size = (opening + rest).cut_text(closing).0.size + closing.size
  tab.press_in("Message", "ctrl+home")
  press_times(tab, "down", before.count("\n"))
  press_times(tab, "right", before.split_text("\n").last()?.size else 0)
  press_times(tab, "shift+right", size)
}

test "the button trims the selection, and typing then goes on after the mark" with test_tabs {
  set_time_limit(120s)
  tab = open_with("""
    > The nightly has been red since Tuesday. It only fails on the arm64
    > builders, and always while linking. Could someone take a look?
    """)
  tab.click("Split quotes")
  select(tab, "t only", "link")
  tab.click("Trim quotation")
  expect tab.value("Message")
    == "> The nightly has been red since Tuesday. [...] Could someone take a\n> look?"
  write(tab, "!")
  expect tab.value("Message").contains("Tuesday. [...]! Could")
}

const build_log = """
  > $ make
  > [1/4] Compiling a.c
  > [2/4] Compiling b.c
  > [3/4] Compiling c.c
  > ninja: build stopped: subcommand failed.
  """

test "the key trims too, and a mark still merges after a reload" with test_tabs {
  set_time_limit(120s)
  tab = open_with(build_log)
  select(tab, "a.c", "[2/4]")
  tab.press("ctrl+/")
  expect tab.value("Message").lines()[..3]
    == ["> $ make", "> [... 2 lines]", "> [3/4] Compiling c.c"]
  tab.reload()
  select(tab, "c.c", "c.c")
  tab.press("ctrl+/")
  expect tab.value("Message")
    == "> $ make\n> [... 3 lines]\n> ninja: build stopped: subcommand failed."
}

test "with no selection, the command takes the cursor's passage" with test_tabs {
  tab = open_with("{build_log}\n>\n> Why?")
  tab.press("ctrl+home")
  press_times(tab, "right", 6)
  tab.press("ctrl+k")
  write(tab, "trim\n")
  expect tab.value("Message") == "> [... 5 lines]\n>\n> Why?" and tab.is_disabled("Trim quotation")
}

test "one Undo takes back several cuts, and the writer's own words can't be trimmed"
    with test_tabs {
  text = "> > Is it the linker?\n>\n> I think so.\n\nIt is.\n\n> Shall we cap the jobs?"
  tab = open_with(text)
  press_times(tab, "up", 2)
  expect tab.is_disabled("Trim quotation")
  tab.press("ctrl+a")
  tab.click("Trim quotation")
  expect tab.value("Message") == "> [...]\n\nIt is.\n\n> [...]"
  tab.click("Undo")
  expect tab.value("Message") == text
}
