# Reviews

## 2027-01-09, at fd4754c

I drove the released page in Chromium, by its keys and its clipboard. I tried the ticket's six
cases, patches, tool output that looks like mail, odd characters, an input method, two tabs, nine
shapes of 1 MB message, and 2,600 random edits with changes of width and reloads. The cases pass.
The random edits gave no panic, and no rewrap changed a word or a depth, or moved the cursor.

Below, `·` is a space and `⏎` is a line break. Each case begins with an empty message.

### Bugs

**1. A reply drops the lines of a log that follow a `--`.** `grep -A`, `-B` and `-C` print that
between their matches. Paste this, and choose "Quote all to reply".

    $ grep -A1 ERROR build.log
    03:12:44 ERROR ld killed
    03:12:45 INFO retrying
    --
    03:40:02 ERROR no space left·
    03:40:03 INFO giving up

    Any ideas?

- Right: all six lines of the log are quoted. The message has no signature, the lines on both sides
  of the `--` have timestamps, and SPEC.md says that logs stay exactly as pasted.
- Seen: the last three are marked Signature, and are gone from the reply, with no trim mark. The
  notice says only "The signature was left out." Undo brings them back, if the writer notices.
- The same happens to the output that LLVM's `lit` puts between two `--` lines, and to SQL under a
  `--` comment. Copy, before any reply, also takes the space from `left·`.

**2. "Guess again" breaks up a paragraph that you typed.** At 38 columns, which is a phone's width,
type this with no Enter. Choose Prose in its margin menu, then "Guess again", and set 72 columns.

    The nightly is red again. Could someone look at the arm64 builders? I think that Tomas changed the linker flags on Tuesday.

- Right: it's still one paragraph, and fills 72 columns. Nobody typed or pasted a break in it.
- Seen: it's two, and the first is `The nightly is red again. Could`.
- With List item in place of Prose, the last four rows become an indented "Log or code", which no
  longer rewraps. At 72 columns, a typed paragraph's rows become a log from one that happens to
  begin with `error:`.
- Likewise, type that paragraph and `⏎Thanks.` at 72 columns. Choose "Join it to the paragraph
  above", and then "Put the line breaks back". There are now three paragraphs, not two, with a new
  break after `builders? I`.

**3. A typed line is sent with its end space after "Guess again".** Type `$·ls·`, choose Prose in
its margin menu, then "Guess again", and Copy.

- Right: `$·ls`, as it was sent before. The ticket asks for that, and README.md says that a typed
  line of a log is sent like any other. No mark of the writer's is left on it.
- Seen: `$·ls·`.

### For the owner to decide

I saw each of these. They look deliberate, or README.md names them, but they could hurt a user.

- **Short lines right under a pasted log are sent with their end spaces,** since they're taken for
  more of it. `make: *** [all] Error 1⏎- Cap the jobs.·⏎Thanks,·⏎Priya·` is sent just so, which is
  what the ticket complains of. The ticket makes no exception for logs.
- **An edited line of a patch loses its end spaces,** even if the edit is typed and then deleted. A
  hunk's blank line `·` is then sent empty. Marking an edited line "Log or code" keeps them.
- **A short answer can be put in someone else's mouth.** `sure`, under a long quoted line with no
  full stop, joins the quotation. So does `> no` between two `> >` lines of one sentence. The
  highlight is the only warning.
- **Your own words can become a quotation.** Enter before `>= 8` quotes the rest of the paragraph.
  Pasting `> Is it up?` at the start of your paragraph quotes all of it.
- **Unquote changes a patch's code.** The unchanged line `·>·note` of an unquoted hunk becomes `note`.
- **A reply drops a hunk's last line if that's blank** and ends the message.
- **YAML is taken for a list.** `- name: test⏎··run: make test` becomes `- name: test run: make test`.
- **Cutting across paragraphs and pasting straight back adds breaks.** In
  `One two three.⏎⏎Four five six.`, doing that from `two` to `five` gives
  `One·⏎two three.⏎⏎Four five⏎six.`.
- **A message under 1 MB may be too large to save.** One of 999 KB in 29,000 lines wasn't. The page
  says so, and a reload loses it. Pasting 1 MB took from 2 to 22 seconds.
