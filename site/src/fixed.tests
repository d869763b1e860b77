// Each line is written after the first letter of the kind that it should get, or a dot for none.
fn check(marked: Str) {
  lines = marked.lines().map(line => Text(line.slice(2, line.size) else ""))
  found =
    fixed_kinds(lines).map(kind => Text(if kind is some(fixed) { fixed.name[..1] } else { "." }))
  expect found.join("") == marked.lines().map(line => Text(line[..1])).join("")
}

test "a log takes in its output, and stops where the talk begins" {
  check("""
    . Here is what I get:
    l $ make check
    l all tests were skipped on this host
    l Killed
    . That last line is the one that worries me.
    .
    . Thanks
    """)
}

test "a line between two lines of a log belongs to it, however it reads" {
  check("""
    l ld.lld-17 -o out/farm obj/a.o
    l [ERROR] no space left
    l See the manual for more about this error.
    l [ERROR] giving up
    """)
}

test "lines that begin alike are a log, even in no format that's known" {
  check("""
    l arm-03 2027-01-08 03:12:44 worker lost its lease and is going to give up
    l arm-04 2027-01-08 03:12:45 worker lost its lease and is going to give up
    .
    . We should rebuild it.
    . We should rebuild them all.
    """)
}

test "a compiler's excerpt is all one log" {
  check("""
    l error[E0382]: borrow of moved value
    l    |
    l 39 |     let job = next();
    l    |         --- move occurs because of this
    l    = note: this error originates in the macro
    """)
}

test "a log ends where the speaker changes" {
  check("""
    l > $ make
    . odd
    """)
}

test "columns make a table, but two spaces after a sentence don't" {
  check("""
    t host    jobs
    t arm-01    16
    .
    t name  size
    t ----  ----
    t abcd  1234
    .
    . It broke.  Then it ran.
    . It is up.  Then it died.
    .
    . -   one item
    . -   another
    """)
}

test "a patch's lines aren't list items" {
  check("""
    l @@ -1,2 +1,2 @@
    l - We link with sixteen jobs on every builder.
    l + We link with four jobs on every builder.
    l
    . - a real item
    """)
}

test "fenced and indented code is kept, but a list's indented lines aren't code" {
  check("""
    l ```
    l These are words that would read as prose.
    l
    l ```
    .
    l     retry = 3
    .
    . 10. an item
    .     goes on
    """)
}

test "a fence that a reply has cut short doesn't turn the next one inside out" {
  check("""
    l > ```
    l > make check
    .
    . Mine prints this:
    .
    l ```
    l
    l These are words that would read as prose.
    l ```
    """)
}

test "a signature runs to the next blank line" {
  check("""
    s --
    s Priya Raman, who looks after the build farm
    .
    . P.S. It's fixed.
    """)
}

test "a time that wrapping put at the start of a line is still prose" {
  check("""
    . The last good build that I can find in the archive finished at
    . 03:12:44 and nothing has passed since.
    .
    . The last good build that I can find in the archive is a week old
    . -- or so it seems.
    .
    . The last good build that I can find in the archive printed this:
    l 03:12:44 all done
    """)
}

test "every line gets an answer" (lines: List<Text>) {
  expect fixed_kinds(lines).size == lines.size
}

// Passages that have fences, marked as for `check`. A reply may trim a quotation anywhere.
table Passage | marked: Str {
  talk        | ". These are words that really are prose."
  whole       | "l ```sh\nl\nl These are words that would read as prose.\nl\nl ```"
  one_line    | "l ```make check```"
  snug        | "l ```make\nl\nl These are words that would read as prose.```"
  remarked    | "l ```\nl\nl These are words that would read as prose.\nl ``` Any ideas?"
  nested      | "l ```\nl > ```\nl\nl These are words that would read as prose.\nl ```"
  cut_short   | "l > > ```sh"
  answered    | "l > > ```sh\n.\n. Why?\n.\nl > > These are words that would read as prose.\nl > > ```"
}

type Passages = List<Passage> where it.size <= 6

test "just what's inside a fence is kept, whatever other fences there are" (passages: Passages) {
  check(passages.map(passage => passage.marked).join("\n.\n"))
}

// The time that a test is allowed is what checks this.
test "a progress meter that has lost its carriage returns is read without a long wait" {
  expect fixed_kinds(["12%   eta 3s   ".repeat(20_000)]) == [some(:tabular)]
}
