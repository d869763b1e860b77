const examples: List<(Text, Clue)> = [
  ("-- ", :dashes),
  ("| host | jobs |", :ruled),
  ("+------+------+", :ruled),
  ("host | jobs | load", :ruled),
  ("│ arm-01 │ 16 │", :ruled),
  ("Subject: nightly is red", :header),
  ("$ ps ax | grep ld | wc -l", :prompt),
  ("ci@arm-03:~$ df -h", :prompt),
  ("03:12:44 linking libfarm.so", :timestamp),
  ("[2027-01-08T03:12:44Z] started", :timestamp),
  ("Jan  8 03:12:44 arm-03 sshd[41]: accepted", :timestamp),
  ("[ 8123.551] Out of memory", :timestamp),
  ("[ERROR] the disk is full", :level),
  ("--- FAIL: TestQueue (0.01s)", :level),
  ("error[E0382]: use of moved value", :level),
  ("src/queue.c:41:7: warning: unused variable", :location),
  ("Makefile.am:12: missing separator", :location),
  ("make[2]: *** [all] Error 2", :location),
  ("ninja: build stopped: subcommand failed.", :location),
  ("[412/980] Linking CXX executable", :progress),
  ("[ 45%] Building C object", :progress),
  ("    at farm.Queue.take(Queue.java:88)", :stack),
  ("KeyError: 'arch'", :stack),
  ("#3  0x00007f in main ()", :stack),
  ("I0108 03:12:44.123456 88213 worker.go:41] lease expired", :timestamp),
  ("-- Detecting C compiler ABI info - done", :familiar),
  ("checking whether the C compiler works... yes", :familiar),
  ("-rw-r--r-- 1 root root 57438 Jan 18 17:25 index.html", :familiar),
  (`{"level":"error","msg":"lease expired for the job"}`, :record),
  ("level=error job=88213 builder=arm-03", :record),
  ("@@ -1,4 +1,4 @@", :patch),
  ("if (jobs > 8) \{", :code),
  ("cc -O2 -flto -o farm main.c", :code),
]

test "each kind of line is recognized, quoted or not" {
  (line, clue) = examples[each(0..examples.size)]
  expect clue_in(each("", "> > ") + line) == clue
}

test "prose that mentions such things gives no clue" {
  line = each(
    "",
    "Note: the disk was full.",
    "Error 137 means that it was killed.",
    "12:30 suits me.",
    "2027-01-08 was the first bad night.",
    "at least twice (see below)",
    "make sure that you pass -j8 and -k to it this time",
    "https://ci.example/42: that one",
    "It costs $ 5 | 6 at most",
    "and then it stopped (again);",
    "- a list item",
    "On 2027-01-08T03:12:44Z, priya@farm.example wrote:",
    "Well... no, I doubt it.",
    ":",
  )
  expect clue_in(line) is none
}

test "any line can be asked" (line: Text) { _ = clue_in(line) }
