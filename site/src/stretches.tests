import ./helpers { marks_of, rewrapped }

const unpacking = """
  Preparing to unpack .../libfoo1_1.2.3-4_amd64.deb ...
  Unpacking libfoo1:amd64 (1.2.3-4) over (1.2.2-1) ...
  Setting up libfoo1:amd64 (1.2.3-4) ...
  """

const diffstat = """
  >  queue/worker.py           | 12 ++++++++++++
  >  tests/queue/test_lease.py |  4 ++--
  >  2 files changed, 14 insertions(+), 2 deletions(-)
  """

const summary = """
  =========================== short test summary info ============================
  FAILED tests/test_lease.py::test_renewal - AssertionError
  """

test "output in no known format stays as it came, under one mark" {
  text = each(unpacking, diffstat, summary)
  expect rewrapped(text, width: each(72, 30)) == text and marks_of(text) == "log"
}

test "a line that introduces a log is still prose" {
  start = "It failed on arm-03 in run 4127, and then again on arm-05 in run 4128,"
  expect rewrapped("{start} like this:\n$ make") == "{start}\nlike this:\n$ make"
}

test "3 words of 15 make a log, and 3 of 16 don't" {
  start = "The link step on arm-03 failed again in run 4127 after"
  kept = "{start}\nabout 40 more minutes."
  expect rewrapped(kept) == kept and marks_of(kept) == "log"
  expect rewrapped("{start}\nabout 40 minutes of work.") == "{start} about 40 minutes\nof work."
}
