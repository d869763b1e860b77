// Generated messages, and a plain reading of them that shares nothing with the editor's.

const margins: List<Text> = ["", "", "> ", "> > ", ">>", "  ", ">   ", "\t"]

pub const vocabulary: List<Text> = [
  "the",
  "linker",
  "ran",
  "out",
  "of",
  "memory",
  "Again.",
  "why?",
  "naïve",
  "構築",
  "-",
  "137.",
  "2)",
  ">",
  ">=8",
  "$",
  "|",
  "--",
  "03:12:44",
  "ERROR",
  "",
  "\t",
  "https://ci.example/nightly/4127/log",
  "on all of the arm64 builders that we have had since last year",
]

const margin_bytes = ascii_set("> \t")

// The sizes are bounded only to keep these tests quick.
pub data Line { margin: u8, words: List<u8> } where words.size <= 30

pub type Lines = List<Line> where it.size <= 12

pub fn text_of(lines: [Line]) -> Text {
  lines
    .map(
      line => margins[line.margin % margins.size]
        + line.words.map(word => vocabulary[word % vocabulary.size]).join(" ")
    )
    .join("\n")
}

// Each word of a text, with the number of quote marks that its line begins with.
pub fn said(text: Str) -> List<(Int, Text)> {
  var found = List<(Int, Text)>()
  for line in text.split('\n') {
    rest = line.trim_start_chars(margin_bytes)
    for word in rest.words() { found.push((line.count(">") - rest.count(">"), word)) }
  }

  found
}

pub fn just_words(text: Str) -> List<Text> { said(text).map(((_, word)) => word) }

pub fn item_count(text: Str) -> Int {
  text.lines().count(line => just_words(line).first() is some("-" | "137." | "2)"))
}
