// Generated messages, checked against the brief's rules by code that shares nothing with the
// editor's.
import ./change { Change, apply }
import ./draft { Draft }
import ./drawn { Lines, item_count, just_words, said, text_of, vocabulary }
import ./helpers { ruler_width }
import ./layout { lay_out }
import ./reader { read_text }
import ./samples
import ./sections { section }
import ./span { spans }

test "pasted text comes out with the same words, and only scraps change depth" (
  lines: Lines,
  width: u8,
) {
  text = text_of(lines)
  blocks = read_text(text)
  shown = lay_out(blocks, ruler_width(width)).text
  expect just_words(shown) == just_words(text)
  if not blocks.any(block => block.is_mended()) { expect said(shown) == said(text) }
  expect item_count(shown) <= item_count(text)
  for block in blocks {
    if not block.kind.wraps {
      expect text.split_text("\n").has(block.text) and shown.split_text("\n").has(block.text)
    }
  }
}

// With a full line above each few short ones, many of these have scraps, and some have several.
data Tail { level: u8, word: u8 }

type Tails = List<Tail> where it.size <= 3
type Thread = List<Tails> where it.size <= 6

test "a word has changed its depth just if it's highlighted" (thread: Thread, width: u8) {
  var text = ""
  for tails in thread {
    text.add("> > > {vocabulary[vocabulary.size - 1]}\n")
    for tail in tails {
      text.add("{"> ".repeat(tail.level % 5)}{vocabulary[tail.word % vocabulary.size]}\n")
    }
  }

  blocks = read_text(text)
  layout = lay_out(blocks, ruler_width(width))
  expect just_words(layout.text) == just_words(text)

  // This is the screen with a "~" after each highlighted word.
  var marked = ""
  for row in spans(blocks).flat_map(span => section(blocks, layout, span).rows) {
    for piece in row.pieces {
      marked.add(
        if piece.ink == :mended {
          piece.text.words().map(word => "{word}~").join(" ")
        } else {
          piece.text
        }
      )
    }

    marked.add("\n")
  }

  pasted = said(text)
  for index, (level, word) in said(marked) {
    expect word.ends_with("~") == (level != pasted[index].0)
  }
}

test "an answer that's typed anywhere in a thread is the only thing that changes" {
  blocks = read_text(samples.thread)
  layout = lay_out(blocks, 72)
  at = each(34..=layout.text.size)
  var draft = Draft(blocks)
  apply(edit draft, layout, Change { from: at, to: at, text: "~" }, :other, true)
  after = said(lay_out(draft.blocks, 72).text)
  expect after.filter(((_, word)) => word == "~") == [(0, "~")]
  expect after.filter(((_, word)) => word != "~") == said(layout.text)
}
