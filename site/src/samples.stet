// Messages to try the editor on. Their lines are ragged on purpose.

pub const thread: Str = embed "../samples/thread.txt"
const mangled: Str = embed "../samples/mangled.txt"
const report: Str = embed "../samples/report.txt"

pub table Sample | title: Str                       | text: Str {
  nightly        | "A thread to answer"             | thread
  cache          | "A badly mangled thread"         | mangled
  flaky          | "A report with logs and a patch" | report
}
