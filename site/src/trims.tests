// A slow model of trimming, which works word by word, and shares no code with the editor.
import ./block { Block }
import ./cuts { cuts_between }
import ./draft { Draft }
import ./drawn {
  Lines, is_bullet, is_mark, item_count, just_words, level_of, said, said_in, text_of, words_start,
}
import ./helpers { at_each_spot }
import ./layout { Spot, lay_out }
import ./quoting { quote_all }
import ./reader { read_text }
import ./span { Span }
import ./trim { trim_between }

data Word { text: Text, is_cut: Bool }

// A line that's `kept` has to be that very block. One that `is_new` has a mark from this trim.
data Line { level: Int, words: List<Text>, kept: Block? = none, is_new: Bool = false }

fn whole(block: Block) -> Line {
  Line { level: level_of(block.text), words: just_words(block.text), kept: block }
}

fn Line.is_mark(self) -> Bool { is_mark(@words.join(" ")) }

fn Line.count(self) -> Int? { (try @words.get(1)).to_int() }

fn has_marker(block: Block) -> Bool {
  block.kind == :item and just_words(block.text) is [first, _, ..] and is_bullet(first)
}

// The words of the block at `index`, with those that the selection takes.
fn words_at(draft: Draft, index: Size) -> List<Word> {
  (block, (from, to)) = (draft.blocks[index], draft.selection())
  var words = List<Word>(), end = words_start(block.text)
  for text in just_words(block.text) {
    start = end + block.text[end..].cut_text(text).0.size
    end = start + text.size
    is_cut = from < Spot { block: index, offset: end } and Spot { block: index, offset: start } < to
    words.push(Word { text, is_cut })
  }

  is_taken = is_touched(words[Int(has_marker(block))..])
  if not is_taken or not block.kind.wraps or is_mark(block.text) {
    for edit word in words { word.is_cut = is_taken }
  }

  words
}

fn texts(words: [Word]) -> List<Text> { words.map(word => word.text) }

fn before_cut(words: [Word]) -> List<Text> {
  texts(words[..words.find_where(word => word.is_cut) else 0])
}

fn after_cut(words: [Word]) -> List<Text> {
  texts(words[(words.find_last_where(word => word.is_cut) else -1) + 1..])
}

fn mark_line(level: Int, counts: [Int?]) -> Line {
  total = counts.sum(count => count else 0)
  words: List<Text> = if counts.has(none) {
    ["[...]"]
  } else {
    ["[...", "{total}", if total == 1 { "line]" } else { "lines]" }]
  }

  Line { level, words, is_new: true }
}

fn count_of(block: Block) -> Int? {
  if is_mark(block.text) { return whole(block).count() }
  if block.kind is :log | :tabular or said(block.text).is_empty() { 1 } else { none }
}

fn is_touched(row: [Word]) -> Bool { row.any(word => word.is_cut) }

// The words of a run of blocks, once its cut has given back those that it has to.
fn run_words(draft: Draft, run: Span) -> List<List<Word>> {
  var words = List.filled_by(run.end - run.first, at => words_at(draft, run.first + at))
  while words.count(row => is_touched(row)) > 1 {
    bottom = words.find_last_where(row => is_touched(row)) else 0
    rest = after_cut(words[bottom])
    taken = words[bottom].size - rest.size
    is_marker_alone = has_marker(draft.blocks[run.first + bottom]) and taken == 1
    misleads = rest is [word, ..] and (is_bullet(word) or word.starts_with(">"))
    if not misleads and not is_marker_alone { break }
    words[bottom][taken - 1].is_cut = false
  }

  words
}

fn trimmed_run(draft: Draft, run: Span) -> List<Line> {
  (blocks, words) = (draft.blocks[run.first..run.end], run_words(draft, run))
  top = words.find_where(row => is_touched(row)) else return blocks.map(whole)
  bottom = words.find_last_where(row => is_touched(row)) else top
  (above, below) = (blocks[..top].map(whole), blocks[bottom + 1..].map(whole))
  var head = before_cut(words[top]), tail = after_cut(words[bottom])
  if top == bottom and head.size + tail.size > 0 {
    if has_marker(blocks[top]) and head.is_empty() { head.push(words[top][0].text) }
    level = level_of(blocks[top].text)
    return above + [Line { level, words: head + ["[...]"] + tail, is_new: true }] + below
  }

  if has_marker(blocks[top]) and head.size == 1 { head.clear() }
  gone = blocks[top..bottom + 1]
  mark = mark_line(said_in(gone).map(((level, _)) => level).min() else 0, gone.map(count_of))
  halves = [
    Line { level: level_of(blocks[top].text), words: head },
    mark,
    Line { level: level_of(blocks[bottom].text), words: tail },
  ]
  merged(above + halves.filter(line => not line.words.is_empty()) + below)
}

fn merged(take lines: List<Line>) -> List<Line> {
  for at in 1..lines.size {
    pair = lines[at - 1..at + 1].list()
    if pair.all(line => line.is_mark() and line.level == pair[0].level)
        and pair.any(line => line.is_new) {
      return merged(
        lines[..at - 1]
          + [mark_line(pair[0].level, pair.map(line => line.count()))]
          + lines[at + 1..]
      )
    }
  }

  lines
}

fn is_own(block: Block) -> Bool {
  level_of(block.text) == 0 and not said(block.text).is_empty()
}

// What lies between the lines that have the writer's own words.
fn runs(blocks: [Block]) -> List<Span> {
  var found = List<Span>(), first: Size = 0
  for end in 0..=blocks.size {
    if end < blocks.size and not is_own(blocks[end]) { continue }
    found.push(Span { first, end })
    first = end + 1
  }

  found
}

fn modeled(draft: Draft) -> List<Line> {
  var lines = List<Line>()
  for run in runs(draft.blocks) {
    lines.append(trimmed_run(draft, run))
    if draft.blocks.get(run.end) is some(own) { lines.push(whole(own)) }
  }

  lines
}

// Whether some cut takes more than one mark's line.
fn has_words_to_take(draft: Draft) -> Bool {
  runs(draft.blocks).any(run => match run_words(draft, run).filter(row => is_touched(row)) {
    [] => false
    [only] => not is_mark(texts(only).join(" "))
    else => true
  })
}

// Trims a selection, and checks all that's left.
pub fn checked_trim(before: Draft) -> Draft {
  (from, to) = before.selection()
  if from == to { return before }
  var after = before
  trim_between(edit after, from, to)
  expect cuts_between(before.blocks, from, to).is_empty() != has_words_to_take(before)
  if not has_words_to_take(before) {
    expect after == before
    return after
  }

  lines = modeled(before)
  expect after.blocks.map(block => (level_of(block.text), just_words(block.text)))
    == lines.map(line => (line.level, line.words))
  for index, line in lines {
    if line.kept is some(block) { expect after.blocks[index] == block }
  }

  expect after.anchor == after.caret
    and lines.find_last_where(line => line.is_new) == after.caret.block
  passed = after.block().text[..after.caret.offset]
  expect if is_mark(after.block().text) {
    passed == after.block().text
  } else {
    passed.ends_with("[...]")
  }

  // The harm that mustn't happen, whatever the model says.
  expect after.blocks.filter(is_own) == before.blocks.filter(is_own)
  expect item_count(lay_out(after.blocks, 8).text) <= item_count(lay_out(before.blocks, 8).text)
  after
}

// It has two depths, lists, logs, a signature, marks, and words that can't begin a line.
const message = """
  > é 2) > b
  > - a 137. c
  >
  > > [...] d\te

  > > $ f
  > > [... 2 lines]
  > $ g
  > | h |
  Hi
  >1.
  > [...]
  > i [...]
  >
  > --
  """

test "trimming any selection leaves what the model does" {
  set_time_limit(120s)
  blocks = read_text(message)
  spots = at_each_spot(blocks)
  for index, anchor in spots {
    for caret in spots[index..] { _ = checked_trim(Draft { blocks, anchor, caret }) }
  }
}

type Selections = List<(u16, u16)> where it.size <= 4

test "so does trimming a generated quotation, again and again" (lines: Lines, picks: Selections) {
  var draft = quote_all(read_text(text_of(lines)))
  for (anchor, caret) in picks {
    spots = at_each_spot(draft.blocks)
    draft.anchor = spots[anchor % spots.size]
    draft.caret = spots[caret % spots.size]
    draft = checked_trim(draft)
  }
}
