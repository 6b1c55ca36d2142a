# Reviews

## 2027-01-07, of 89e2b34 (after `next`)

**No bug found.**

### What was tried, on the built program
- 4,500 random visits against a separate model, with two originators, three days, `next` near the wrap
  and beside a reserved batch, references, `find` and `list`, and a kill after each visit. All agreed.
- Six clerks at once, in about 17,800 sessions that were killed, some in the middle of a save. No number
  was shown twice or lost. `next` with each sync, rename and write failing or killed in turn: it never
  said that a number was set when it wasn't. A real power cut wasn't tried.
- A file cut short at every byte, doubled, with a repeated day, or without a field that it needs. Each was
  refused and left as it was. Links to the data folder, an originator's folder and its file.
- A file from the first version with a reserved batch, then `next`, then the version before `next`.
- Odd sizes, references, days and time zones, CRLF, closed and full streams, and the program piped into
  itself. At a terminal: names that contain `next`, `add` or another's prefix, pastes, typing ahead, a
  resize and a hang-up.
- 50,000 kept batches, over 1 to 50,000 days, with gaps and with long references. The slowest answer took
  0.83 s, to record the largest batch across 50,000 gaps.

### Gaps that could hurt, for the owner to decide
README.md or NOTES.md allows each of these, so none counts as a bug. Worst first:

1. **An older copy, or an originator that's added again, reissues numbers with no warning.** Copy
   originator.json, record `2`, and put the copy back: the next `2` gets the same two numbers for the same
   day. After the folder is removed and the originator added again, it starts at 0000001.
2. **A script that doesn't read the questions can record a batch that was never sent.** With Acme as
   12345678 and Bolt as 01100001, pipe in `12345678`, `250 as ` (an empty file name), `y`, `01100001`,
   `100`, `y`, `quit`. The size is asked for again, and Bolt's prefix is taken for it. So 1,100,001 of
   Acme's numbers are recorded for good, Bolt gets none, and the exit code is 0.
3. **A slip at `next` can issue numbers that the other system has used.** Set `123456780004500`, record
   `5`, and set `123456780000450`. Then `3` gets 123456780000450 to 123456780000452, which the first
   setting passed over. The ticket asks for this. But `next` doesn't say what the number was before, or
   that it went down, so the slip is easy to miss.
4. **References that look alike don't match.** `café.ach` is accepted three times in one day: with é as
   one character, as two, and with a zero-width space after the name. So a file whose name is pasted once
   and typed once could be numbered twice.
5. **A broken link counts as a removed originator.** Make 12345678 a link to another folder inside the
   data folder, which works, and then rename that folder. It drops out of the menu, `list` says "None."
   for a day with sent batches, and `find` says "No originator has the prefix 12345678." Nothing is
   reissued, since adding it again ends the session with "it already exists".
