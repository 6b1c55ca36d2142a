# Notes

## Open questions about the spec
None.

## Rules that must always hold
1. No trace number is issued twice for the same originator and settlement day, across wraps and
   restarts, unless its batch was abandoned.
2. Every trace number is fifteen digits, and starts with the originator's eight-digit prefix.
3. A batch is recorded in full or released in full. An abandoned batch leaves nothing behind, and its
   numbers can be issued again.
4. A batch that's larger than the numbers left for the day is refused, with none issued. Any batch
   that's reserved gets exactly as many numbers as were asked for.
5. Numbers that a clerk has seen stay reserved until a clerk records or abandons them, even if the
   program is killed or the power fails.
6. A batch left by an earlier session is recorded only after `sent`, and abandoned only after
   `abandon`.
7. Losing an originator's file, while its folder remains, never restarts its numbers.
8. An add that's cut short leaves a whole originator or none, so it can be repeated.
9. Data that an earlier version saved still opens, and a reserved batch keeps its numbers.
10. Every number that's used for a day is reported as sent for that day exactly once, and no other is.
11. Each recorded batch, and every day's used numbers, are kept for good. A batch's numbers are exactly
    those that the clerk was shown, whatever happens later, even a kill or a power cut.
12. Finding and listing change nothing that's saved, and never take an originator whose file is
    missing or unreadable as empty.
13. No batch is reserved with a reference that matches a sent one of that originator and settlement
    day. Those that an earlier version sent or reserved may match, and a reserved one can still be
    recorded, but no two that are sent are ever exactly the same.
14. Once the program says that the next number is set, the setting isn't lost, even after a kill or a
    power cut. It uses up no numbers on any day, and changes nothing for any other originator.
15. A reserved batch never changes which line a search of the menu picks.
16. No routing prefix is ever taken as a batch size.

## Other rules
These are the ones that neither SPEC.md nor README.md gives.

**Originators**
- A prefix is any eight digits, and belongs to one originator. Names needn't differ, but can't be
  blank or have control characters. The menu never removes an originator.
- One session works on an originator at a time, from picking it until it's back at the menu, or for
  `next` just while it saves. Another session is told to try again, even if the file can't be read
  either, and can still serve the other originators.
- An originator is anything in the data folder that's named by eight digits, apart from a plain file or
  a link to one. It's unreadable if its folder can't be entered or is empty, or if it's a link that loops
  or leads out of the data folder, just as if its file were damaged. It's left as it is, and picking it
  ends the session with the reason. `find`, `list` and `next` say that it can't be read, and go on.
- Adding a prefix that a plain file has for its name ends the session with "it already exists".
- An add that's cut short may leave a folder such as `.adding-12345678`, which isn't an originator.
  Adding that prefix again clears it away.

**Answers**
- A bad answer to any question gets a hint, and is asked for again. Enter alone neither records nor
  abandons a batch. An answer that isn't UTF-8 is told so, except that it gets the question's own hint at
  `find`, `list`, `next` and the question about an earlier batch.
- A batch size is plain digits, and may have leading zeros unless it looks like a routing prefix. That
  refusal comes before any hint about the words after the size, unless the line isn't UTF-8, and the
  clerk is then back at the menu.
- The word `as` may be in any case, with any spaces around it. The reference is the rest of the line,
  and can't be blank or have control characters. If the size is bad too, the hint is about the size.
- The refusal of a reference shows it as it was just typed. A space that's between the name and an
  invisible character is an inner one, so it counts.
- `sent` and `abandon` count only as whole words, in either case, with any spaces around them. Any
  other answer about an earlier batch gets "Type sent or abandon."
- If the notes above a terminal's menu don't all fit, the first are in the scrollback. Without a
  terminal, "(batch reserved)" is on the originator's own line.

**Days and batches**
- `--day` accepts any date, past or future. Weekends and holidays aren't treated specially.
- An originator has at most one reserved batch. It keeps the settlement day that it was reserved for,
  and `next` doesn't ask about it.
- Kept batches are numbered from 1 for each originator and day, in the order recorded. Entries count
  from 1 in the order issued, across a batch's runs. Both are printed with commas, as in "batch 1,002".
- `list` gives the originators in the menu's order. A blank answer means the day that its question
  named, even if midnight has passed since.
- Each answer from `find` or `list` reads the files afresh.
