import ./cuts { cuts_between }
import ./helpers { draft_of, shown }

fn after_trim(draft: Draft) -> Draft {
  (from, to) = draft.selection()
  cuts = cuts_between(draft.blocks, from, to)
  if cuts.is_empty() { draft } else { trimmed(draft.blocks, cuts) }
}

// Trims what lies between the two "‸".
fn trim(marked: Str) -> Text { shown(after_trim(draft_of(marked))) }

test "a cut inside a paragraph or an item grows to whole words, and becomes a word" {
  (marked, expected) = each(
    ("> One t‸wo thr‸ee, four.", "> One [...]‸ four."),
    ("> One‸ two ‸three.", "> One [...]‸ three."),
    ("‸>One ‸two.", ">[...]‸ two."),
    ("> One\t‸naïve‸ 2. x", "> One\t[...]‸ 2. x"),
    ("> One ‸two.\n>\n> ‸Three.", "> One [...]‸\n>\n> Three."),
    ("> ‸If‸ >= 8", "> [...]‸ >= 8"),
    ("‸> 1. Cap the‸ link jobs at four.", "> 1. [...]‸ link jobs at four."),
    ("> 1. ‸Cap the jobs.‸", "> 1. [...]‸"),
  )
  expect trim(marked) == expected
  expect after_trim(draft_of(marked)).block().kind == draft_of(marked).blocks[0].kind
}

test "any other cut becomes a line, at the shallowest depth of its words" {
  (marked, expected) = each(
    ("> ‸One two.‸ ", "> [...]‸"),
    ("> 1‸. Cap the jobs.‸", "> [...]‸"),
    (">>> ‸One.\n>\n>> Two.\n\n>>> Three.‸", ">> [...]‸"),
    ("> One.‸\n>\n> > Two.\n>\n> ‸Three.", "> One.\n>\n> > [...]‸\n>\n> Three."),
    ("> - a ‸b\n> - c‸ d", "> - a\n> [...]‸\n>   d"),
    ("> - ‸a\n> - b\n> - ‸c", "> [...]‸\n> - c"),
    ("> --\n> Pr‸i‸ya\n> Build farm", "> --\n> [...]‸\n> Build farm"),
    ("> See ‸this:\n> $ m‸ake", "> See\n> [...]‸"),
  )
  expect trim(marked) == expected
}

test "a cut stops early, if the rest would begin with a marker or a >" {
  question = "> > Is it the linker? ‸It looks like it.\n>\n"
  expect trim("{question}> Yes.‸ The step exits with 137. Nobody knows why.")
    == "> > Is it the linker?\n> [...]‸\n> The step exits with 137. Nobody knows why."

  draft = after_trim(draft_of("{question}> Yes. The step exits with‸ 137. Nobody knows why."))
  expect shown(draft) == "> > Is it the linker?\n> [...]‸\n> with 137. Nobody knows why."
  expect draft.blocks[2].kind == :prose
  expect trim("{question}> So if - >‸ >= 8") == "> > Is it the linker?\n> [...]‸\n> if - > >= 8"

  // With nothing taken from the second paragraph, the cut is inside the first.
  expect trim("{question}> With‸ 137. Why?") == "> > Is it the linker? [...]‸\n>\n> With 137. Why?"
  expect trim("{question}> - a‸ b. c") == "> > Is it the linker? [...]‸\n>\n> - a b. c"
}

test "a cut in logs and tables grows to whole lines, and counts them" {
  (marked, expected) = each(
    (
      "> $ make\n> [1/4] ‸a.c\n> [2/4]‸ b.c\n> [3/4] c.c",
      "> $ make\n> [... 2 lines]‸\n> [3/4] c.c",
    ),
    ("> $ make‸\n> [1/4] a.c\n> ‸[2/4] b.c", "> $ make\n> [... 1 line]‸\n> [2/4] b.c"),
    ("‸>\n> $ make\n>\n\n> > | a | b |\n>‸", ">\n> [... 4 lines]‸\n>"),
  )
  expect trim(marked) == expected
}

test "the writer's own lines stay, and divide the cuts" {
  expect trim("‸> > Is it the linker?\n>\n> I think so.\n\nIt is.\n\n> Shall we cap the jobs?‸")
    == "> [...]\n\nIt is.\n\n> [...]‸"
  expect trim("> a ‸b\n$ make\n> c‸ d") == "> a [...]\n$ make\n> [...]‸ d"
}

test "there's no cut where no quoted word is selected" {
  draft = draft_of(
    each("‸Mine.\n>\n> ‸Yours.", "> One‸ ‸two.", "‸> 1. ‸Cap it.", "> $‸ ‸make", "‸> \u{a0}‸", "‸‸")
  )
  expect cuts_between(draft.blocks, draft.anchor, draft.caret).is_empty()
}

test "marks inside a cut, or directly beside it at its depth, merge with its own" {
  (marked, expected) = each(
    ("> $ a\n> [... 2 lines]\n> $ ‸b‸\n> $ c", "> $ a\n> [... 3 lines]‸\n> $ c"),
    ("> [... 1 line]\n> [... 2 lines]\n> $ ‸a‸\n> [... 10 lines]", "> [... 14 lines]‸"),
    ("> $ ‸a\n>\n> > [... 5 lines]\n> $ b‸", "> [... 8 lines]‸"),
    ("> > $ ‸a\n> [... 5 lines]\n> > $ b‸", "> [... 7 lines]‸"),
    ("> [... 2 ‸lines]\n> [.‸.. 3 lines]", "> [... 5 lines]‸"),
    ("> [...]\n> $ ‸a‸", "> [...]‸"),
    ("> ‸Why?‸\n> [... 2 lines]", "> [...]‸"),
    ("> [...] ‸a\n>\n> b‸ [...]", "> [...]‸"),
    ("> [... 9223372036854775807 lines]\n> $ ‸a‸", "> [...]‸"),
    ("> [... 99999999999999999999 lines]\n> $ ‸a‸", "> [...]‸"),
  )
  expect trim(marked) == expected
}

test "no other mark merges" {
  (marked, expected) = each(
    ("> > [... 2 lines]\n> $ ‸a‸\n[...]", "> > [... 2 lines]\n> [... 1 line]‸\n[...]"),
    ("> [...]\n>\n> $ ‸a‸", "> [...]\n>\n> [... 1 line]‸"),
    ("> [...]\n> ‸a‸ b", "> [...]\n> [...]‸ b"),
    ("> [...]\n> a ‸b\n>\n> c‸ d\n> [...]", "> [...]\n> a\n> [...]‸\n> d\n> [...]"),
    ("> ‸a\n[...]\n> b‸", "> [...]\n[...]\n> [...]‸"),
  )
  expect trim(marked) == expected
}

test "a mark by itself has no word to take" {
  draft = draft_of("‸> [...]\nMine.\n> [... 2 lines]‸")
  expect cuts_between(draft.blocks, draft.anchor, draft.caret).is_empty()
}
