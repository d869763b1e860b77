// Generated messages, and a plain reading of them that shares nothing with the editor's.
import ./block { Block }

const margins: List<Text> = ["", "", "> ", "> > ", ">>", "  ", ">   ", "\t"]

pub const vocabulary: List<Text> = [
  "the",
  "linker",
  "ran",
  "out",
  "of",
  "memory",
  "Again.",
  "why?",
  "naïve",
  "構築",
  "-",
  "137.",
  "2)",
  "b.",
  "(iv)",
  "–",
  ">",
  ">=8",
  "$",
  "|",
  "--",
  "03:12:44",
  "ERROR",
  "[...]",
  "[... 3 lines]",
  "",
  "\t",
  "https://ci.example/nightly/4127/log",
  "on all of the arm64 builders that we have had since last year",
]

const margin_bytes = ascii_set("> \t")

// The sizes are bounded only to keep these tests quick.
pub data Line { margin: u8, words: List<u8> } where words.size <= 30

pub type Lines = List<Line> where it.size <= 12

pub fn text_of(lines: [Line]) -> Text {
  lines
    .map(
      line => margins[line.margin % margins.size]
        + line.words.map(word => vocabulary[word % vocabulary.size]).join(" ")
    )
    .join("\n")
}

pub fn words_start(line: Str) -> Int { line.size - line.trim_start_chars(margin_bytes).size }

pub fn level_of(line: Str) -> Int { line[..words_start(line)].count(">") }

// Where a line's quote marks end, with the space after the last.
pub fn marks_end(line: Str) -> Int {
  marks = line[..words_start(line)].trim_end()
  marks.size + Int(marks != "" and line.starts_with("{marks} "))
}

// A word, after the number of quote marks that its line begins with.
pub type Said = (Int, Text)

pub fn said(text: Str) -> List<Said> {
  var found = List<Said>()
  for line in text.split('\n') {
    level = level_of(line)
    for word in line[words_start(line)..].words() { found.push((level, word)) }
  }

  found
}

pub fn said_in(blocks: [Block]) -> List<Said> { blocks.flat_map(block => said(block.text)) }

pub fn just_words(text: Str) -> List<Text> { said(text).map(((_, word)) => word) }

// Each character of the words, at its depth. A space may take the place of a deleted quote mark.
pub fn letters(blocks: [Block]) -> List<(Int, Char)> {
  said_in(blocks).flat_map(((level, word)) => word.chars.map(char => (level, char)))
}

// How many bytes some words have.
pub fn ink(words: [Said]) -> Int { words.sum(((_, word)) => word.size) }

pub const romans = "i ii iii iv v vi vii viii ix x xi xii xiii xiv xv xvi xvii xviii xix xx"

const roman_markers: List<Text> = romans.words().list().flat_map(n => ["{n}.", "{n})", "({n})"])

// Whether a word is one of the markers that README.md lists.
pub fn is_bullet(word: Str) -> Bool {
  form = word.chars
    .map(char => match char {
      '0'..='9' => "9"
      'a'..='z' => "a"
      else => "{char}"
    })
    .join("")
  numbered = ["9", "99", "999"].any(
    n => form == "{n}." or form == "{n})" or form == "({n})" or form == "[{n}]"
  )
  numbered or roman_markers.has(word) or form is "-" | "*" | "+" | "•" | "–" | "a." | "a)" | "(a)"
}

// Whether a line has only a trim mark after its margin.
pub fn is_mark(line: Str) -> Bool {
  match line[words_start(line)..].trim_end().split_text(" ") {
    ["[...]"] => true
    ["[...", count, "line]" | "lines]"] => count.parse_digits(10) is not none
    else => false
  }
}

pub fn item_count(text: Str) -> Int {
  text.lines().count(line => is_bullet(just_words(line).first() else ""))
}
