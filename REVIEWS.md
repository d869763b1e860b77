# Reviews

## 2027-01-09, at fd4754c

I drove the released page in Chromium, by its keys and its clipboard. I tried the ticket's six
cases, patches, tool output that looks like mail, odd characters, an input method, two tabs, nine
shapes of 1 MB message, and 2,600 random edits with changes of width and reloads. The cases pass.
The random edits gave no panic, and no rewrap changed a word or a depth, or moved the cursor.

Below, `·` is a space and `⏎` is a line break. Each case begins with an empty message.

### Bugs

**1. A reply drops the lines of a log that follow a `--`.** `grep -A`, `-B` and `-C` print that
between their matches. Paste this, and choose "Quote all to reply".

    $ grep -A1 ERROR build.log
    03:12:44 ERROR ld killed
    03:12:45 INFO retrying
    --
    03:40:02 ERROR no space left·
    03:40:03 INFO giving up

    Any ideas?

- Right: all six lines of the log are quoted. The message has no signature, the lines on both sides
  of the `--` have timestamps, and SPEC.md says that logs stay exactly as pasted.
- Seen: the last three are marked Signature, and are gone from the reply, with no trim mark. The
  notice says only "The signature was left out." Undo brings them back, if the writer notices.
- The same happens to the output that LLVM's `lit` puts between two `--` lines, and to SQL under a
  `--` comment. Copy, before any reply, also takes the space from `left·`.

**2. "Guess again" breaks up a paragraph that you typed.** At 38 columns, which is a phone's width,
type this with no Enter. Choose Prose in its margin menu, then "Guess again", and set 72 columns.

    The nightly is red again. Could someone look at the arm64 builders? I think that Tomas changed the linker flags on Tuesday.

- Right: it's still one paragraph, and fills 72 columns. Nobody typed or pasted a break in it.
- Seen: it's two, and the first is `The nightly is red again. Could`.
- With List item in place of Prose, the last four rows become an indented "Log or code", which no
  longer rewraps. At 72 columns, a typed paragraph's rows become a log from one that happens to
  begin with `error:`.
- Likewise, type that paragraph and `⏎Thanks.` at 72 columns. Choose "Join it to the paragraph
  above", and then "Put the line breaks back". There are now three paragraphs, not two, with a new
  break after `builders? I`.

**3. A typed line is sent with its end space after "Guess again".** Type `$·ls·`, choose Prose in
its margin menu, then "Guess again", and Copy.

- Right: `$·ls`, as it was sent before. The ticket asks for that, and README.md says that a typed
  line of a log is sent like any other. No mark of the writer's is left on it.
- Seen: `$·ls·`.

### For the owner to decide

I saw each of these. They look deliberate, or README.md names them, but they could hurt a user.

- **Short lines right under a pasted log are sent with their end spaces,** since they're taken for
  more of it. `make: *** [all] Error 1⏎- Cap the jobs.·⏎Thanks,·⏎Priya·` is sent just so, which is
  what the ticket complains of. The ticket makes no exception for logs.
- **An edited line of a patch loses its end spaces,** even if the edit is typed and then deleted. A
  hunk's blank line `·` is then sent empty. Marking an edited line "Log or code" keeps them.
- **A short answer can be put in someone else's mouth.** `sure`, under a long quoted line with no
  full stop, joins the quotation. So does `> no` between two `> >` lines of one sentence. The
  highlight is the only warning.
- **Your own words can become a quotation.** Enter before `>= 8` quotes the rest of the paragraph.
  Pasting `> Is it up?` at the start of your paragraph quotes all of it.
- **Unquote changes a patch's code.** The unchanged line `·>·note` of an unquoted hunk becomes `note`.
- **A reply drops a hunk's last line if that's blank** and ends the message.
- **YAML is taken for a list.** `- name: test⏎··run: make test` becomes `- name: test run: make test`.
- **Cutting across paragraphs and pasting straight back adds breaks.** In
  `One two three.⏎⏎Four five six.`, doing that from `two` to `five` gives
  `One·⏎two three.⏎⏎Four five⏎six.`.
- **A message under 1 MB may be too large to save.** One of 999 KB in 29,000 lines wasn't. The page
  says so, and a reload loses it. Pasting 1 MB took from 2 to 22 seconds.

## 2027-01-09, at 9480aac

A second look at the same code, in Chromium. I tried copying from one kind of passage into another,
fences, Enter and Backspace in quotations, opened files (byte order mark, CR, NUL, not UTF-8, empty),
dropped text and files, keys sent faster than the page draws, Korean input, right-to-left text, Back
to a cached page, a frozen tab, and the larger commands on a log of 10,000 lines, of which the
slowest was Prose, at 6 seconds. I also made 1,750 random cuts, pastes, trims, replies and margin
choices. None panicked, Undo and Redo gave the text back after each, and reloads kept it.

The notation is as above, and each case begins with an empty message at 72 columns.

### Bugs

**4. A sentence that begins with a word copied from a log or a signature isn't prose.** Paste
`>·03:12:44·arm-03·ld·killed⏎>·03:12:45·arm-03·retrying`. Select the first `arm-03`, and press
Ctrl+C, End and Ctrl+V. Then type
`·is the only builder that fails, so I would take it out of the pool until Monday.`

- Right: the answer is prose, and wraps. A like sentence does when its first word is pasted from
  another program. README.md says that part of a log's line has to look like a log by itself.
- Seen: it's "Log or code", and one line of 87 columns, also after a reload. A word from a run of
  headers makes a Table in the same way. "Guess again" is disabled, so you have to choose Prose.
- From a signature, it loses words. Paste `Is it up?⏎⏎--·⏎Priya Raman⏎⏎`, copy `Priya`, paste it on
  the last line, and type `·is away, so ask Tomas.` That's marked Signature. "Quote all to reply"
  then leaves the sentence out, and quotes the real signature.

**5. Backspace after Enter in a quotation takes the quote mark off, and never rejoins the line.**
Turn off Split quotes, and paste `>·$·make·all`. Press Enter after `make`, and then Backspace.

- Right: `>·$·make·all` again, at once or after the new margin has gone. README.md says of a log's
  line that "Backspace then gives the line back", and it does if the line isn't quoted.
- Seen: two presses give `>·$·make⏎·all`. The third only moves the cursor, and the fourth gives
  `>·$·mak⏎·all`.
- Prose does the same. Enter before `Could` in `> It is red. Could someone look?`, and three
  Backspaces, leave the question unquoted, as if it were yours. Undo does take it back.
- The same promise fails at an indent, with no quotation. Paste `$ cat a.py⏎def f():⏎····return 1`,
  and press Enter before `return`, then Backspace. A blank line stays, and the indent has three
  spaces.

**6. Backticks in a patch turn the fences below it inside out.** Paste this, which is a change to a
Markdown file and then some output.

    @@ -7,2 +7,3 @@
     ```
    +Run it as root.
     That is all.

    It then prints this:

    ```
    Unable to find image locally, so it will be pulled again
    using default tag latest
    ```

- Right: the two fenced lines stay as pasted, as README.md says under "Fences", and the sentence
  above them is prose. That's what happens with `·make` as the hunk's first line.
- Seen: the sentence is "Log or code". The fenced lines are joined and rewrapped, so that the first
  ends in `again using default`.
- A fence of three backticks that's shown inside one of four does the same to the next fence.

**7. Unquote spoils a patch that was quoted with no space after `>`.** Paste
`>@@·-1,2·+1,2·@@⏎>·def·f():⏎>-····return·1⏎>+····return·2`, select all, and Unquote.

- Right: the second line is `·def·f():`. All four are marked as a log, the hunk's margin is a bare
  `>`, and README.md says that Unquote keeps a log's spacing.
- Seen: it's `def·f():`, and is sent so. That's no longer a line of a hunk.

**8. Text that's dropped on the message is ignored.** Drag `make: *** [all] Error 1` in from outside
the page.

- Right: it goes in where it's dropped. field.stet says that it does, and change.tests has a case
  for it. The same drop, sent by Chromium's debugging protocol, works in a plain textarea.
- Seen: nothing happens, and nothing is said. A dropped file does open.

### For the owner to decide

- **A fence counts only if it's all in one paste.** Type three backticks and Enter, paste the two
  fenced lines of bug 6, and close the fence. They're joined and rewrapped, and "Guess again" leaves
  them so. So are lines that are pasted into a fence that's already there. README.md gives the rule
  under pasting, but this is how most people write a fence.
- **Split quotes doesn't stop a quotation from being changed.** With it on, deleting `not` from
  `> It is not red.` leaves no trim mark. Typing over selected quoted words also removes them
  unmarked, and then opens the answer.
- **Output that begins with `>` is read as a quotation.** In
  `>>> sorted(builders, key=lambda builder: builder.memory)[0].name⏎arm-03`, Python's answer is
  mended onto the end of the command. Gradle's two `> Run with …` lines become one paragraph.
- **Marking an edited line as a log keeps the wrapping.** Paste a long line that's taken for prose,
  delete one character, as you might a password, and choose "Log or code". Its rows become separate
  lines, at any width.
- **Enter drops a number's leading zero,** so `01.` is followed by `2.`.
