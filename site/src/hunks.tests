import ./block { Kind }
import ./draft { Draft }
import ./helpers { marks_of, rewrapped, ruler_width, shown }
import ./layout { Spot }
import ./overrule { overrule }
import ./quoting { requote_selection }
import ./reader { read_text }
import ./span { Span }
import ./typing { enter_text }

const removed =
  "-        # Renew the lease at the very last moment, since that is cheaper for the server."

const added =
  "+        # Renew the lease when half of it is left, since a loaded builder may be late."

const stripped = """
  @@ -41,4 +41,4 @@ class Worker:
       def renew_at(self):

  {removed}
  {added}
           return when
  """

const reviewed = """
  > @@ -41,2 +41,2 @@ class Worker:
  > {removed}

  Was it ever cheaper?

  > {added}
  >          return when
  """

test "a hunk goes on past an empty line, until all of its lines have come" {
  item = "- This is a list item again, and it is long enough that it has to be"
  text = "{stripped}\n\n{item} wrapped."
  expect rewrapped(text) == "{stripped}\n\n{item}\n  wrapped."
  expect marks_of(text) == "log log item"
}

test "a quoted hunk goes on below a remark" {
  expect rewrapped(reviewed, width: each(72, 30)) == reviewed
  expect marks_of(reviewed) == "log prose log"
}

test "empty lines and remarks end a hunk only when neither old nor new lines are to come" {
  gap = each(">", "")
  expect marks_of("> @@ -1 +1,2 @@\n>  a\n{gap}\n> + b") == "log log"
  expect marks_of("> @@ -1,2 +1 @@\n>  a\n{gap}\n> - b") == "log log"
  expect marks_of("> @@ -1 +1 @@\n>  a\n{gap}\n> - b") == "log item"
  expect marks_of("> @@ -0,0 +1 @@\n> +a\n{gap}\n> - b") == "log item"
}

test "an empty line that completes a hunk also ends it" {
  expect marks_of("@@ -1,2 +1,2 @@\n a\n\n- b") == "log item"
  expect marks_of("@@ -1,2 +1,2 @@\n a\n\n-- \nPriya") == "log signature"
}

test "empty lines that a mail program put around a remark don't cut a new file short" {
  text = "> @@ -0,0 +1,3 @@\n> +a\n>\nWhy?\n>\n> {added}\n> {added}"
  expect rewrapped(text) == text
}

test "a deeper line, or one without a sign, ends a hunk whatever is to come" {
  line = each("> > Why is that?", "> That is all that I have so far.")
  expect marks_of("> @@ -1,9 +1,9 @@\n>  a\n{line}\n>\n> - b") == "log prose item"
}

test "if the counts are too low or can't be read, a hunk runs to its first empty line" {
  header = each("@@ -1 +1 @@", "@@ -1,9", "@@ -1,x +1,9 @@", "@@ -1,99999999999999999999 +1,9 @@")
  expect marks_of("{header}\n a\n{removed}\n{added}\n\n- b") == "log item"
}

test "what's typed below a hunk that was cut short is prose" {
  var draft = Draft([])
  for text in ["@@ -1,9 +1,9 @@\n-a\n", "S", "o"] { enter_text(edit draft, text, true) }

  expect draft.blocks.map(block => block.kind) == [:log, :log, :prose]
}

test "an answer beside a hunk's empty line doesn't take its place" {
  var draft = Draft(read_text("> @@ -1,2 +1,2 @@\n>  a\n>\n> +b"))
  draft.move_to(1, 4)
  enter_text(edit draft, "?", true)
  expect shown(draft) == "> @@ -1,2 +1,2 @@\n>  a\n\n?‸\n\n>\n> +b"
}

test "the part of a hunk below a remark is a hunk when it's guessed again" {
  var draft = Draft(read_text(reviewed))
  overrule(edit draft, Span { first: 5, end: 7 }, :treat_as(:prose), 72)
  expect draft.blocks.size == 6
  overrule(edit draft, Span { first: 5, end: 6 }, :guess_again, 72)
  expect draft.blocks == read_text(reviewed)
}

test "a hunk goes on past a line that says there's no newline" {
  patch = """
    @@ -1,2 +1,3 @@
     host=arm-03
    -retries=2
    \\ No newline at end of file
    +retries=3
    +    # Three tries are enough, since a builder that fails more often than that is sick.
    \\ No newline at end of file
    """
  item = "- This is a list item again, and it is long enough that it has to be"
  text = "{patch}\n\n{item} wrapped."
  expect rewrapped(text) == "{patch}\n\n{item}\n  wrapped."
  expect rewrapped(text, width: 30).starts_with("{patch}\n\n")
  expect marks_of(text) == "log item"
}

test "a hunk goes on past an unchanged line whose code begins with >" {
  marks = each("> ", "")
  patch = """
    {marks}@@ -8,3 +8,3 @@ def renew_at(lease):
    {marks}     >>> renew_at(lease)
    {marks}-    # Renew the lease at the very last moment, since that is cheaper for the server.
    {marks}+    # Renew the lease when half of it is left, since a loaded builder may be late.
    {marks}     return when
    """
  expect rewrapped(patch, width: each(72, 30)) == patch
  expect marks_of(patch) == "log"
}

test "a backslash line counts as no line, and doesn't bring a hunk back" {
  note = "\\ No newline at end of file"
  expect marks_of("@@ -1 +1 @@\n-a\n{note}\n\n+ b") == "log log"
  expect read_text("@@ -1 +1 @@\n\n{note}\n-- \nPriya").last()?.kind == :signature
  expect marks_of("@@ -1 +1 @@\n a\n\n{note}") == "log prose"
  expect marks_of("@@ -1,9 +1,9 @@\n a\n> {note}") == "log prose"
}

test "a > is code only behind a further space, and while lines are to come" {
  expect marks_of("> @@ -1,2 +1,2 @@\n>  a\n>  > note") == "log"
  expect marks_of("> @@ -1,2 +1,2 @@\n>  a\n> > note") == "log prose"
  expect marks_of("> @@ -1 +1 @@\n>  a\n>  > note") == "log prose"
}

// Outside a hunk, most of these would be wrapped or joined. The later ones look like a quotation,
// or like a part of the patch itself.
const contents: List<Text> = [
  " Renew the lease when half of it is left, since a loaded builder may be late",
  "and so on",
  "    return when  ",
  "",
  "> Renew the lease when half of it is left, since a loaded builder may be late",
  "    >>> renew_at(lease)",
  ">",
  "> @@ -1,9 +1,9 @@",
  "@@ -1,9 +1,9 @@",
  "\\ and so on",
  "- and so on",
]

table Edit  | sign: Str | old_lines: Int | new_lines: Int {
  unchanged | " "       | 1              | 1
  emptied   | ""        | 1              | 1
  removal   | "-"       | 1              | 0
  addition  | "+"       | 0              | 1
  note      | "\\ "     | 0              | 0
}

type Remark = silence | question | spaced_item | suggestion

// The remark comes before the line, if the hunk is quoted.
data Drawn { remark: Remark, remark_depth: u8, change: Edit, content: u8 }

type DrawnHunk = List<Drawn> where 1 <= it.size <= 10
type DrawnPatch = List<DrawnHunk> where 1 <= it.size <= 3
type Depth = Int where 0 <= it <= 3

fn remark_lines(remark: Remark) -> List<(Text, Kind)> {
  match remark {
    :silence => []
    :question => [("Was it ever cheaper?", :prose)]
    :spaced_item => [("", :prose), ("- Why?", :item), ("", :prose)]
    :suggestion => [("@@ -7 +7 @@", :log), ("- this", :log), ("+ that", :log)]
  }
}

table Quoting | mark: Str | gap: Str {
  spaced      | "> "      | " "
  tight       | ">"       | " "
  gapless     | ">"       | ""
}

fn quoted(line: Str, level: Int, style: Quoting) -> Text {
  marks = style.mark.repeat(level).trim_end()
  if level == 0 or line.is_empty() { marks + line } else { marks + style.gap + line }
}

fn range_of(count: Int) -> Text {
  if count == 1 { "41" } else { "41,{count}" }
}

// Each line of a patch and of the remarks on it, with the kind that it should get.
fn patch_lines(patch: DrawnPatch, level: Depth, style: Quoting) -> List<(Text, Kind)> {
  var lines = List<(Text, Kind)>()
  for hunk in patch {
    before = range_of(hunk.sum(line => line.change.old_lines))
    after = range_of(hunk.sum(line => line.change.new_lines))
    lines.push((quoted("@@ -{before} +{after} @@ class Worker:", level, style), :log))
    for line in hunk {
      if level > 0 {
        for (text, kind) in remark_lines(line.remark) {
          lines.push((quoted(text, line.remark_depth % level, style), kind))
        }
      }

      content = if line.change == :emptied { "" } else { contents[line.content % contents.size] }
      lines.push((quoted(line.change.sign + content, level, style), :log))
    }
  }

  lines
}

test "every line of a hunk stays as pasted, and what's around it is read as usual" (
  patch: DrawnPatch,
  level: Depth,
  style: Quoting,
  width: u8,
) {
  var lines = patch_lines(patch, level, style)
  lines.push((quoted("", level, style), :prose))
  lines.push((quoted("- An item.", level, style), :item))
  text = lines.map(((line, _)) => line).join("\n")
  expect read_text(text).map(block => (block.text, block.kind)) == lines
  expect rewrapped(text, width: ruler_width(width)) == text
}

test "unquoting a hunk that was quoted once gives it back exactly, from any line on" (
  patch: DrawnPatch,
  style: Quoting,
  start: u8,
) {
  lines = patch_lines(patch, 1, style).map(((line, _)) => line)
  var draft = Draft(read_text(lines.join("\n")))
  first = each(0, start % lines.size)
  draft.anchor = Spot { block: first, offset: 0 }
  requote_selection(edit draft, :shallower)

  // The remarks are unquoted already, and the patch's own lines are those that it has without any.
  var originals = patch_lines(patch, 0, style).map(((line, _)) => line)
  for index, line in lines {
    original = if line.starts_with(">") { originals.remove(0) } else { line }
    expect draft.blocks[index].text == if index < first { line } else { original }
  }
}
