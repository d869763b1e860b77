// What a single line gives away about itself. Each test is given the line without its margin.
import ./block { Kind }
import ./line { body, first_word }

// `kind_alone` is the kind of a line that has the clue, if there's nothing else to go by.
pub table Clue | kind_alone: Kind | reason: Str {
  dashes       | :signature       | "It begins with “--” on a line of its own."
  masked       | :log             | "It has a quote mark behind a no-break space, so its depth is in doubt."
  ruled        | :tabular         | "It has bars or rules between its cells."
  header       | :tabular         | "It looks like a mail header."
  prompt       | :log             | "It has a shell prompt."
  timestamp    | :log             | "It has a timestamp."
  level        | :log             | "It has a log level, such as ERROR."
  location     | :log             | "It begins with a file or a tool, and a colon."
  progress     | :log             | "It counts the steps of a build."
  stack        | :log             | "It looks like a stack trace."
  familiar     | :log             | "It has words that a build tool prints."
  record       | :log             | "It’s a record with named fields."
  patch        | :log             | "It looks like a patch."
  code         | :log             | "It looks like code or a command."
}

pub fn clue_in(line: Str) -> Clue? {
  text = body(line).trim_end()
  if text.is_empty() { return none }
  Clue.all.first_where(clue => shows(text, clue))
}

fn shows(text: Str, clue: Clue) -> Bool {
  match clue {
    :dashes => text == "--"
    :masked => text.cut('>') is (before, some(_)) and before.is_blank()
    :ruled => is_ruled(text)
    :header => headers.has(first_word(text))
    :prompt => has_prompt(text)
    :timestamp => has_timestamp(text)
    :level => has_level(text)
    :location => has_location(text)
    :progress => begins_with_any(shape(text), ["[9/9]", "[9%]", "[ 9%]", "[  9%]", "Step 9/9"])
    :stack => is_stack_frame(text)
    :familiar => is_familiar(text)
    :record => is_record(text)
    :patch => begins_with_any(text, ["diff -", "@@ -", "--- a/", "+++ "])
    :code => is_code(text)
  }
}

const headers: List<Text> = ["From:", "To:", "Cc:", "Subject:", "Date:", "Signed-off-by:"]

const levels: List<Text> = [
  "TRACE", "DEBUG", "INFO", "WARN", "WARNING", "ERROR", "FATAL", "CRITICAL", "PASS", "FAIL",
  "FAILED",
]

// These only count in lower case and with a colon, since "Note: …" is how a person writes.
const complainers: List<Text> = [
  "error", "warning", "fatal", "note", "panic", "make", "ninja", "ld", "gcc", "clang", "cp", "rm",
  "tar", "sh", "bash", "curl", "ssh", "kernel",
]

const familiar_starts: List<Text> = [
  "-- ", "--> ", "= note: ", "= help: ", "E: ", "W: ", "CMake Error", "CMake Warning",
  "[Pipeline] ", "Finished: ", "Started by ", "Segmentation fault",
]

const outcomes: List<Text> = ["ok", "yes", "no", "done", "FAILED", "failed", "skipped", "ignored"]

const permission_bytes = ascii_set("-dlrwxst")
const rule_bytes = ascii_set("-=+|: ")
const brackets = ascii_set("[]<>:")
const quoting = ascii_set("()\"'.,;:!?*")

// The start of a line with each number written as one 9, so that "12:05" is "9:9".
pub fn shape(text: Str) -> Text {
  var result = "", is_in_number = false
  for char in text.first_chars(40).chars {
    is_digit = char is '0'..='9'
    if not is_digit { result.push_char(char) } else if not is_in_number { result.push('9') }
    is_in_number = is_digit
  }

  result
}

fn begins_with_any(text: Str, starts: [Str]) -> Bool {
  starts.any(start => text.starts_with(start))
}

fn is_rule(text: Str) -> Bool {
  text.size >= 3 and text.bytes.all(byte => rule_bytes.has(byte))
}

fn is_ruled(text: Str) -> Bool {
  is_boxed = text.chars.any(char => char is '─'..='╿')
  has_bars = text.starts_with("| ") or text.starts_with("|") and text.count("|") >= 2
  has_cells = text.count(" | ") >= 2 and not has_prompt(text) and not has_timestamp(text)
  is_rule(text) or is_boxed or has_bars or has_cells
}

fn has_prompt(text: Str) -> Bool {
  word = first_word(text)
  word == "$" or word == "#" or word.has('@') and (word.ends_with("$") or word.ends_with("#"))
}

// A time with no seconds, or a date with no time, is more likely the start of a sentence.
fn has_timestamp(text: Str) -> Bool {
  start = shape(text.trim_prefix("[").trim_start())
  is_syslog = start.size > 3
    and begins_with_any(start.slice(3, start.size) else "", [" 9 9:9:9", "  9 9:9:9"])
  is_syslog and text[0] is 'A'..='Z'
    or begins_with_any(start, [
      "9:9:9", "9-9-9T9:9", "9-9-9 9:9", "9/9/9 9:9", "9.9]", "I9 9:9:9", "W9 9:9:9", "E9 9:9:9",
    ])
    or not is_wordy(text) and not text.ends_with("wrote:") and start.contains("9-9-9T9:9:9")
}

fn has_level(text: Str) -> Bool {
  levels.has(first_word(text.trim_prefix("--- ")).trim_chars(brackets))
    or begins_with_any(text, ["error[", "npm ERR!", "E   ", "[  FAILED  ]", "[ RUN "])
}

fn has_location(text: Str) -> Bool {
  name = first_word(text).strip_suffix(":") else return false
  looks_technical = name.bytes.any(byte => byte is '/' | '[' | '.' | ':' | '_' | '0'..='9')
  complainers.has(name)
    or looks_technical and name[0] is 'a'..='z' | '/' | '.' and not name.contains("://")
    or shape(name).ends_with(":9") and name.has('.')
}

fn is_record(text: Str) -> Bool {
  fields = text.words().list().count(word => word.has('=') and word.size > 2)
  text.starts_with("\{\"") or fields >= 3 and not is_wordy(text)
}

fn is_familiar(text: Str) -> Bool {
  word = first_word(text)
  is_listing = word.size == 10
    and word.contains("r")
    and word.has('-')
    and word.bytes.all(byte => permission_bytes.has(byte))
  has_outcome = text.cut_last_text("... ").1 is some(last) and outcomes.has(last)
  is_listing or has_outcome or begins_with_any(text, familiar_starts)
}

fn is_stack_frame(text: Str) -> Bool {
  word = first_word(text)
  is_call = text.starts_with("at ")
    and (shape(text.last_bytes(12)).ends_with(":9)") or text.ends_with("Method)"))
  is_thrown = word.size > 6 and (word.ends_with("Error:") or word.ends_with("Exception:"))
  is_call
    or is_thrown
    or begins_with_any(text, [
      "Traceback (",
      "File \"",
      "Caused by: ",
      "Exception in ",
      "In file included from ",
    ])
    or begins_with_any(shape(text), ["#9 9x", "#9  9x", "9 | "])
}

fn is_code(text: Str) -> Bool {
  is_statement =
    text.ends_with(");") and not is_wordy(text) or text.ends_with(";") and text.contains(" = ")
  is_command = text.words().list().count(word => word.starts_with("-") and word.size > 1) >= 2
    and not is_wordy(text)
  text.starts_with("```")
    or text.ends_with("\{")
    or text.ends_with(" \\")
    or text == "}"
    or is_statement
    or is_command
}

// Whether at least two words in three are ordinary ones, and not numbers, paths or flags.
pub fn is_wordy(text: Str) -> Bool {
  words = text.words().list()
  3 * words.count(is_ordinary) >= 2 * words.size
}

fn is_ordinary(word: Str) -> Bool {
  letters = word.trim_chars(quoting)
  not letters.is_empty()
    and letters[0] != '-'
    and letters.bytes.all(byte => byte is 'a'..='z' | 'A'..='Z' | '\'' | '-' | 128..=255)
}
