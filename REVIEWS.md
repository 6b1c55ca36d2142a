# Reviews

## 2027-01-07, of 89e2b34 (after `next`)

**No bug found.**

### What was tried, on the built program
- 4,500 random visits against a separate model, with two originators, three days, `next` near the wrap
  and beside a reserved batch, references, `find` and `list`, and a kill after each visit. All agreed.
- Six clerks at once, in about 17,800 sessions that were killed, some in the middle of a save. No number
  was shown twice or lost. `next` with each sync, rename and write failing or killed in turn: it never
  said that a number was set when it wasn't. A real power cut wasn't tried.
- A file cut short at every byte, doubled, with a repeated day, or without a field that it needs. Each was
  refused and left as it was. Links to the data folder, an originator's folder and its file.
- A file from the first version with a reserved batch, then `next`, then the version before `next`.
- Odd sizes, references, days and time zones, CRLF, closed and full streams, and the program piped into
  itself. At a terminal: names that contain `next`, `add` or another's prefix, pastes, typing ahead, a
  resize and a hang-up.
- 50,000 kept batches, over 1 to 50,000 days, with gaps and with long references. The slowest answer took
  0.83 s, to record the largest batch across 50,000 gaps.

### Gaps that could hurt, for the owner to decide
README.md or NOTES.md allows each of these, so none counts as a bug. Worst first:

1. **An older copy, or an originator that's added again, reissues numbers with no warning.** Copy
   originator.json, record `2`, and put the copy back: the next `2` gets the same two numbers for the same
   day. After the folder is removed and the originator added again, it starts at 0000001.
2. **A script that doesn't read the questions can record a batch that was never sent.** With Acme as
   12345678 and Bolt as 01100001, pipe in `12345678`, `250 as ` (an empty file name), `y`, `01100001`,
   `100`, `y`, `quit`. The size is asked for again, and Bolt's prefix is taken for it. So 1,100,001 of
   Acme's numbers are recorded for good, Bolt gets none, and the exit code is 0.
3. **A slip at `next` can issue numbers that the other system has used.** Set `123456780004500`, record
   `5`, and set `123456780000450`. Then `3` gets 123456780000450 to 123456780000452, which the first
   setting passed over. The ticket asks for this. But `next` doesn't say what the number was before, or
   that it went down, so the slip is easy to miss.
4. **References that look alike don't match.** `café.ach` is accepted three times in one day: with é as
   one character, as two, and with a zero-width space after the name. So a file whose name is pasted once
   and typed once could be numbered twice.
5. **A broken link counts as a removed originator.** Make 12345678 a link to another folder inside the
   data folder, which works, and then rename that folder. It drops out of the menu, `list` says "None."
   for a day with sent batches, and `find` says "No originator has the prefix 12345678." Nothing is
   reissued, since adding it again ends the session with "it already exists".

## 2027-01-07, of 5839af3 (the same code, where the review above didn't look)

**No bug found.**

### What was tried, on the built program
- At a terminal: searching a menu of 12 originators, windows down to 1 by 1, a batch of 61 runs, `sent` at
  the y/n question, Ctrl-Z and `fg`, signals, `tee`, and an originator added under an open menu. One
  session of 2,001 batches, and questions that were left open for two minutes, across midnight.
- Each open, read, stat, listing and lock failing in turn during `find`, `list`, `add` and a batch, in
  1,452 runs. None lost a batch or took the originator as empty. Disks that can't lock or sync, limits on
  file size and open files, and a pipe, a folder or a device in place of originator.json.
- About 66,000 finds, with lists between them, while another clerk recorded at full speed. None said that
  the file couldn't be read.
- Many originators. With 5,000 small ones, or 200 of 5,000 batches each, a session took under a second.
  With 100 of 50,000 batches each, every return to the menu took about 2 s.
- Odd and repeated options, the years 0000 and 9999, names in other scripts, and a stalled reader.
- Not tried: clerks with different accounts sharing a folder, a network share, and a real power cut.

### More gaps that could hurt, for the owner to decide
The documents allow the first three, and the fourth loses nothing. Worst first:

6. **`--data=~/traces` gives each working folder its own counters.** Bash doesn't expand that `~`, so a
   folder named `~` is made wherever the clerk happens to be. Add Acme and record `250`, and then run the
   same command from another folder. The menu has no originators, and once Acme is added, `250` gets
   123456780000001 to 123456780000250 again for the same day. README.md allows a relative `--data`, and
   says that another data folder isn't detected. But the same slip in `$XDG_DATA_HOME` was taken as a
   fault (08f6cdf), and is refused.
7. **At a terminal, the same keys can pick another originator.** With 12345678 as Acme and 87654321 as
   Acme East, `Acme` and Enter picks Acme. Once Acme has a batch left reserved, or its file is missing, it
   picks Acme East. Then `250` and `y` record Acme East's numbers, and Acme's batch or file is never asked
   about. The screen does name Acme East at each step.
8. **A file can be numbered twice across midnight.** Without `--day`, record `3 as p.ach` just before
   midnight, and pick Acme again. It says how many numbers are left for 2027-01-07. Type `3 as p.ach` just
   after midnight, and it's accepted, for 2027-01-08. Only the date in the heading shows that the day has
   changed since the question.
9. **With plain lines, Ctrl-C doesn't say that the batch is still reserved.** With the output piped to
   `tee -i`, or with `TERM=dumb`, Ctrl-C at the y/n question ends the program by the signal (130 in a
   shell), with no message. README.md gives 1 for an unanswered batch, and doesn't mention signals. The
   batch does stay reserved.

Also seen: at a terminal, the line editor drops bytes that aren't UTF-8 as they're typed, so they get no
hint. `café.ach` in Latin-1 is shown and kept as `caf.ach`.
