# Notes

## Open questions about the spec
None.

## Rules that must always hold
1. No trace number is issued twice for the same originator and settlement day, across wraps and
   restarts, unless its batch was abandoned.
2. Every trace number is fifteen digits, and starts with the originator's eight-digit prefix.
3. A batch is recorded in full or released in full, and an abandoned batch's numbers can be issued
   again.
4. A batch that's larger than the numbers left for the day is refused, with none issued. Any other
   gets exactly as many numbers as were asked for.
5. Numbers that a clerk has seen stay reserved until a clerk records or abandons them, even if the
   program is killed or the power fails.
6. A batch left by an earlier session is recorded only after `sent`, and abandoned only after
   `abandon`.
7. Losing an originator's file, while its folder remains, never restarts its numbers.
8. An add that's cut short leaves a whole originator or none, so it can be repeated.
9. Data that an earlier version saved still opens, and a reserved batch keeps its numbers.
10. Every number that's used for a day is reported as sent for that day exactly once, and no other is.
11. Each recorded batch is kept for good. Its numbers are exactly those that the clerk was shown,
    whatever happens later, even a kill or a power cut. An abandoned batch leaves nothing.
12. Finding and listing change nothing that's saved, and never take an originator whose file is
    missing or unreadable as empty.
13. No two sent batches of one originator and settlement day have exactly the same reference.
14. Once the program says that the next number is set, the setting isn't lost, even after a kill or a
    power cut.
15. Setting the next number uses up no numbers on any day, and changes nothing for any other originator.
16. A reserved batch never changes which line a search of the menu picks.
17. No routing prefix is ever taken as a batch size.
18. No batch is reserved with a reference that matches a sent one of that originator and day.

## Other rules
- The sequence runs from 0000001 to 9999999, so an originator has 9,999,999 numbers a day. Its one
  counter carries on across days. `next` sets it, higher or lower, and batches still skip the numbers
  that are used for their day. The numbers that it passes over don't count as sent.
- `next` works while an earlier session's batch is still reserved, and doesn't ask about it. That batch
  keeps its numbers. Whether it's then recorded or abandoned, new batches count on from the number
  that was set last.
- `next` only holds an originator while it saves. If another session has it, the clerk is told to try
  again, even if its file can't be read either. A save that fails ends the session with the reason.
- The settlement day is the local date at the moment when the batch is reserved, unless `--day` names
  another. Weekends and holidays aren't treated specially.
- An unanswered batch stays reserved, and whoever next picks that originator is asked about it.
- Originators are added from the menu, which never removes one. Removing an originator's whole folder
  starts it afresh.
- Clerks who serve one originator use one data folder, on one machine. `--data` is optional.
- An older copy of a file, or an edit that leaves it valid, is believed. There's no checksum.
- Abandoning a batch leaves the counter where it was, so the next batch starts with the same number,
  unless `next` has set another.
- An originator has at most one reserved batch. It keeps the settlement day that it was reserved for.
- One session works on an originator at a time, from picking it until it's back at the menu. Another
  that picks it meanwhile is told to try again, and can still serve the other originators.
- If an originator's file is changed or removed while a session is working on it, that session ends
  with an error at its next save, and leaves the file as it finds it.
- `--day` accepts any date, past or future. Every day's used numbers are kept for good.
- A prefix is any eight digits, and belongs to one originator. Names needn't differ, but can't be
  blank or have control characters.
- A batch size is typed as plain digits. A bad answer to any question is asked for again, and Enter
  alone neither records nor abandons a batch.
- A size of exactly eight digits that starts with 0 is refused as a routing prefix, whatever words follow
  it, and the clerk is back at the menu. That comes before any hint about those words, unless the line
  isn't UTF-8. Any other size may have leading zeros.
- A size may be followed by the word `as`, in any case and with any spaces around it, and a reference,
  which is the rest of the line. Like a name, that can't be blank or have control characters. If both
  the size and the reference are bad, the hint is about the size.
- A reference that matches a sent one of that originator and day is refused, before the size is compared
  with what's left. The refusal has the reference as it was just typed, and the earliest batch that
  matches. A space that's between the name and an invisible character is an inner one, so it counts.
- Batches that an earlier version sent or reserved may have references that match. They stay as they
  are, and a reserved one can still be recorded.
- Kept batches are numbered from 1 for each originator and day, in the order recorded. Entries count
  from 1 in the order issued, across a batch's runs. Both are printed with commas, as in "batch 1,002".
- Numbers that were recorded before batches were kept count as sent, and belong to no batch.
- `find` gives the latest day first, and `list` gives the originators in the menu's order. Each answer
  reads the files afresh, even while another session is working on an originator.
- A blank answer to `list` means the day that its question named, even if midnight has passed since.
- At `find`, `list` and `next`, an answer that isn't UTF-8 gets that question's own hint.
- With 50,000 batches kept for one originator, each answer, and each reserving or recording, takes
  under a second.
- `sent` and `abandon` count only as whole words, in either case, with any spaces around them. Any
  other answer about an earlier batch gets "Type sent or abandon." Neither word settles a batch that
  was just reserved.
- At a terminal, each originator that has a reserved batch gets a line above the menu, such as
  "Note: 12345678  Acme (batch reserved)". If they don't all fit, the first are in the scrollback.
  Without a terminal, the mark is on the originator's own line.
- Esc at the menu, Ctrl-C, Ctrl-D and the end of the input all end the session.
- An originator whose file or folder can't be read is marked in the menu. Picking it ends the session
  with the reason, and the others work as usual. `find`, `list` and `next` say that it can't be read,
  and go on. A link that leads out of the data folder isn't followed, so it counts as unreadable.
- Every folder in the data folder whose name is eight digits is an originator's. If it has no
  originator.json, it counts as unreadable, its prefix can't be added, and picking it says to put the
  file back. That goes for an empty folder too, such as one left by an earlier version's unfinished add.
- A link that's named by eight digits and leads nowhere is an unreadable originator too, and is left as
  it is. So is one that loops, or leads out of the data folder. Its prefix can't be added, and picking it
  gives the disk's reason. A link to a plain file isn't an originator, any more than that file would be.
- An add that's cut short may leave a folder such as `.adding-12345678`, which isn't an originator.
  Adding that prefix again clears it away.
