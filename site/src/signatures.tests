// Which lines are a signature, and so may be left out of a reply.
import ./block { Kind }
import ./drawn { just_words, level_of, said_in }
import ./reader { read_text }
import ./reply { reply_to }

const lines_near_dashes: List<Text> = [
  "--", "-- ", "--\t", "-- Name: jobs", "--jobs 8", "Priya", "03:12:44 ld killed", "", "> --", ">",
  "> Tomas",
]

// The neighboring lines that have words, at one depth.
fn runs_of(lines: [Text]) -> List<List<Text>> {
  var runs = List<List<Text>>(), open: Int? = none
  for line in lines {
    if just_words(line).is_empty() {
      open = none
      continue
    }

    if open != level_of(line) { runs.push([]) }
    runs[runs.size - 1].push(line)
    open = level_of(line)
  }

  runs
}

// A slow model of where a run's signature begins. It goes on to the run's end.
fn signature_start(run: [Text]) -> Int {
  openings = run.map(line => just_words(line)[0])
  if just_words(run[0]) == ["--"] and openings.count(word => word == "--") == 1 { return 0 }
  run.find("-- ") else run.size
}

fn check_signatures(lines: [Text]) {
  blocks = read_text(lines.join("\n"))
  kinds = blocks
    .filter(block => not block.is_wordless())
    .flat_map(block => block.source_lines().map(_ => block.kind))
  var at = 0
  for run in runs_of(lines) {
    start = signature_start(run)
    for index, line in run {
      expect (kinds[at] == :signature) == (index >= start)
      if index < start and just_words(line) == ["--"] { expect kinds[at] == Kind.log }
      at += 1
    }
  }
}

test "in any four lines, a signature is just what follows a -- that may open one" {
  (first, second) = (each(lines_near_dashes), each(lines_near_dashes))
  for third in lines_near_dashes {
    for fourth in lines_near_dashes { check_signatures([first, second, third, fourth]) }
  }
}

test "and so it is in a longer message" (picks: List<u8>) {
  check_signatures(picks.map(pick => lines_near_dashes[pick % lines_near_dashes.size]))
}

test "a reply loses no word of output that has -- between its parts" (parts: List<(u8, u8)>) {
  output: List<Text> = ["03:12:44 ld killed", "retrying", "src/a.c-41-  return 1;", "Priya Raman"]
  text = parts
    .map(((first, second)) => "{output[first % output.size]}\n{output[second % output.size]}")
    .join("\n--\n")
  quoted = said_in(reply_to(read_text(text)).draft.blocks)
  expect quoted == just_words(text).map(word => (1, word))
}
