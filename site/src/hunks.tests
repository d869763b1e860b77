import ./block { Kind }
import ./helpers { marks_of, rewrapped }
import ./reader { read_text }

const removed =
  "-        # Renew the lease at the very last moment, since that is cheaper for the server."

const added =
  "+        # Renew the lease when half of it is left, since a loaded builder may be late."

const stripped = """
  @@ -41,4 +41,4 @@ class Worker:
       def renew_at(self):

  {removed}
  {added}
           return when
  """

const reviewed = """
  > @@ -41,2 +41,2 @@ class Worker:
  > {removed}

  Was it ever cheaper?

  > {added}
  >          return when
  """

test "a hunk goes on past an empty line, until all of its lines have come" {
  item = "- This is a list item again, and it is long enough that it has to be"
  text = "{stripped}\n\n{item} wrapped."
  expect rewrapped(text) == "{stripped}\n\n{item}\n  wrapped."
  expect marks_of(text) == "log log item"
}

test "a quoted hunk goes on below a remark" {
  expect rewrapped(reviewed, width: each(72, 30)) == reviewed
  expect marks_of(reviewed) == "log prose log"
}

// Outside a hunk, most of these would be wrapped or joined.
const contents: List<Text> = [
  " Renew the lease when half of it is left, since a loaded builder may be late",
  "and so on",
  "    return when  ",
  "",
]

table Edit  | sign: Str | old_lines: Int | new_lines: Int {
  unchanged | " "       | 1              | 1
  emptied   | ""        | 1              | 1
  removal   | "-"       | 1              | 0
  addition  | "+"       | 0              | 1
}

type Remark = silence | question | spaced_item | suggestion

// The remark comes before the line, if the hunk is quoted.
data Drawn { remark: Remark, remark_depth: u8, change: Edit, content: u8 }

type DrawnHunk = List<Drawn> where 1 <= it.size <= 10
type DrawnPatch = List<DrawnHunk> where 1 <= it.size <= 3
type Depth = Int where 0 <= it <= 3

fn remark_lines(remark: Remark) -> List<(Text, Kind)> {
  match remark {
    :silence => []
    :question => [("Was it ever cheaper?", :prose)]
    :spaced_item => [("", :prose), ("- Why?", :item), ("", :prose)]
    :suggestion => [("@@ -7 +7 @@", :log), ("- this", :log), ("+ that", :log)]
  }
}

fn quoted(line: Str, level: Int, mark: Str) -> Text {
  marks = mark.repeat(level).trim_end()
  if level == 0 or line.is_empty() { marks + line } else { "{marks} {line}" }
}

fn range_of(count: Int) -> Text {
  if count == 1 { "41" } else { "41,{count}" }
}

test "every line of a hunk stays as pasted, and what's around it is read as usual" (
  patch: DrawnPatch,
  level: Depth,
  is_tight: Bool,
  width: u8,
) {
  mark = if is_tight { ">" } else { "> " }
  var lines = List<(Text, Kind)>()
  for hunk in patch {
    before = range_of(hunk.sum(line => line.change.old_lines))
    after = range_of(hunk.sum(line => line.change.new_lines))
    lines.push((quoted("@@ -{before} +{after} @@ class Worker:", level, mark), :log))
    for line in hunk {
      if level > 0 {
        for (text, kind) in remark_lines(line.remark) {
          lines.push((quoted(text, line.remark_depth % level, mark), kind))
        }
      }

      content = if line.change == :emptied { "" } else { contents[line.content % contents.size] }
      lines.push((quoted(line.change.sign + content, level, mark), :log))
    }
  }

  lines.push((quoted("", level, mark), :prose))
  lines.push((quoted("- An item.", level, mark), :item))
  text = lines.map(((line, _)) => line).join("\n")
  expect read_text(text).map(block => (block.text, block.kind)) == lines
  expect rewrapped(text, width: Int(width) % 67 + 30) == text
}
