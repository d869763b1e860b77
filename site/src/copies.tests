// What kind a copy gets when it's pasted, for every selection in a small message.
import ./block { Block, Kind }
import ./clip { Clip, clip_selection }
import ./deletion { delete_selection }
import ./draft { Draft }
import ./drawn { just_words, said_in }
import ./helpers { at_each_spot, draft_of, type_into }
import ./layout { lay_out }
import ./overrule { overrule }
import ./reader { read_text }
import ./span { Span }
import ./typing { enter_clip, enter_text }

fn each_selection(blocks: [Block]) -> List<Draft> {
  spots = at_each_spot(blocks)
  var drafts = List<Draft>()
  for index, anchor in spots {
    for caret in spots[index + 1..] { drafts.push(Draft { blocks, anchor, caret }) }
  }

  drafts
}

fn copied(source: Draft) -> Clip {
  layout = lay_out(source.blocks, 72)
  clip_selection(source, layout.text[layout.position(source.anchor)..layout.position(source.caret)])
}

fn with_words(blocks: [Block]) -> List<Block> {
  blocks.filter(block => not just_words(block.text).is_empty())
}

fn kinds_after_typing(take draft: Draft) -> List<Kind> {
  type_into(edit draft, "1 is it", answers: true)
  with_words(draft.blocks).map(block => block.kind)
}

test "part of a line of output is guessed as if from outside, and whole lines keep their kind" {
  var message = Draft(read_text("> 3:12:44 a\n> b > c\nTo: #4\nCc: - d\n\n$ e -- f\n"))
  if each(false, true) {
    overrule(edit message, Span { first: 0, end: 2 }, :treat_as(:tabular), 72)
  }

  target = draft_of(each("‸", "$ make\n‸"))
  for source in each_selection(message.blocks) {
    clip = copied(source)
    var after = target
    enter_clip(edit after, clip, true)
    pasted = after.blocks[target.caret.block..]
    expect said_in(pasted) == said_in(clip.blocks)

    parts = with_words(pasted)
    for index, part in pasted {
      if parts.is_empty() or part.is_wordless() { continue }
      line = source.blocks[source.anchor.block + index]
      if just_words(part.text) == just_words(line.text) and part.depth() <= line.depth() {
        expect part.kind == line.kind
      } else if parts.size == 1 {
        var outside = target
        enter_text(edit outside, pasted.map(block => block.text).join("\n"), true)
        expect part.kind == outside.blocks[target.caret.block + index].kind and not part.is_chosen
        expect kinds_after_typing(after) == kinds_after_typing(outside)
      }
    }
  }
}

// A target's own words are "~".
table Target     | marked: Str   | is_in_signature: Bool {
  empty          | "‸"           | false
  among_words    | "~ ‸~"        | false
  in_a_log       | "$ ~‸~"       | false
  above          | "‸-- \n~"     | false
  below          | "-- \n~\n‸"   | false
  far_below      | "-- \n~\n\n‸" | false
  below_a_quoted | "> -- \n‸"    | false
  under_dashes   | "-- \n‸"      | true
  line_start     | "-- \n‸~"     | true
  line_middle    | "-- \n~‸~"    | true
  line_end       | "-- \n~‸"     | true
}

test "words from a signature are one only with its -- line, or when they're pasted into one" {
  target = each(Target.all)
  blocks = read_text("Hi\n\n-- \nPa Ra\n$ Sa\nTa\n\nBye")
  for source in each_selection(blocks) {
    clip = copied(source)
    var after = draft_of(target.marked)
    enter_clip(edit after, clip, true)

    // Only the signature's words have an "a", and a blank line would end the target's.
    leaves_blank = clip.text.starts_with(" \n")
      or clip.text.starts_with("\n") and target is not :line_middle | :line_end
    goes_into_one = target.is_in_signature and not leaves_blank
    has_dashes = clip.text.contains("--")
    for block in after.blocks {
      is_targets_line = block.text.has('~') or block.text.contains("--")
      if is_targets_line or not block.text.has('a') { continue }
      expect (block.kind == :signature) == (has_dashes or goes_into_one)
    }
  }
}

test "a line that's cut from the middle of a signature is one again when it's pasted back" {
  var draft = draft_of("-- \nPriya\n‸Build farm‸\nRoom 4")
  (blocks, clip) = (draft.blocks, copied(draft))
  delete_selection(edit draft)
  enter_clip(edit draft, clip, true)
  expect draft.blocks == blocks
}

test "words from a quoted signature keep their depth, and aren't one in the sender's own" {
  source = draft_of(each("> -- \n> To‸mas\n> Ops‸", "> -- \n‸> Tomas‸"))
  var draft = draft_of(each("‸", "-- \nPriya‸"))
  above = with_words(draft.blocks).size
  enter_clip(edit draft, copied(source), true)
  expect with_words(draft.blocks)[above..].all(block => block.kind == :prose and block.depth() == 1)
}
