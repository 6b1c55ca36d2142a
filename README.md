# trace-numbers

This program is for clerks who send batched payment files, in which every entry needs a trace number.
A clerk picks an originator and types a batch size, and the program gives out that many numbers. It
remembers them on disk, so that no number is issued twice for one originator and settlement day.

A trace number has fifteen digits. The first eight are the originator's routing prefix, and the rest are
a sequence number from 0000001 to 9999999. Each originator has one counter, which carries on from day to
day. When it reaches the end it wraps, and skips the numbers that are already used for that day.

## A first batch

These commands build the program, and run it on a new, empty data folder. The session adds an originator
named Acme, picks it, asks for 250 numbers for the file payroll.ach, and records them as sent.

    stet build -o tmp/trace-numbers
    printf '%s\n' add 12345678 Acme 12345678 '250 as payroll.ach' y quit |
      tmp/trace-numbers --data "$(mktemp -d)" --day 2027-01-07

The session prints this. Its answers aren't shown, because they were piped in.

    Originator:
      add       Add an originator
      find      Find a trace number
      list      List a day's batches
      next      Set the next trace number
      quit      Close the program
    Your choice:
    Routing prefix (blank to go back):
    Name (blank to go back):
    Added Acme, with the prefix 12345678.
    Originator:
      12345678  Acme
      add       Add an originator
      find      Find a trace number
      list      List a day's batches
      next      Set the next trace number
      quit      Close the program
    Your choice:
    Acme has 9,999,999 numbers left for 2027-01-07.
    Batch size, like 250 or 250 as payroll.ach (blank to go back):
    Reserved 250 numbers for Acme, settling on 2027-01-07, as payroll.ach:
      123456780000001 to 123456780000250
    Record this batch as sent? (n abandons it) [y/n]
    Recorded 250 numbers as sent.
    Originator:
      12345678  Acme
      add       Add an originator
      find      Find a trace number
      list      List a day's batches
      next      Set the next trace number
      quit      Close the program
    Your choice:

## Issuing numbers

For real work, run `tmp/trace-numbers` at a terminal. With no options, it keeps its data in your home
folder and issues numbers for today.

1. Pick the originator from the menu with the arrow keys, or type to search the menu. **Check the name
   before you go on.** A search can rank another line first, even if you type a whole prefix.
2. Type the batch size. You may follow it with `as` and a reference, such as the name of the file.
3. The program reserves the numbers and shows them. A batch that wraps or skips used numbers is shown as
   several runs, one to a line. A batch that's larger than what's left for the day is refused.
4. Answer `y` once the file is sent. If it isn't going to be sent, answer `n` to abandon the batch, and
   the next batch starts with the same number.

### References

A reference is kept and shown as it was typed. The program refuses one that matches a sent batch's, for
that originator and settlement day, so that a file isn't numbered twice. Two references match if they're
equal once invisible characters (Unicode's default-ignorable ones) are dropped and both are put in the
normal form NFC. So it makes no difference whether é is one character or two, but case, accents and inner
spaces count. Other look-alikes, such as a Cyrillic а for a Latin a, aren't caught.

### The settlement day

A batch settles on the local date at the moment when it's reserved, unless an option such as
`--day 2027-01-08` names the day. **Without `--day`, a size that's typed after midnight is for the new
day,** even if the question was asked before midnight. So a reference that was sent just before midnight
is accepted again.

### Leaving, and batches that were never answered

Pick `quit` to end the session. Esc at the menu, Ctrl-C, Ctrl-D and the end of the input end it too. If
the program stops before you answer `y` or `n`, the batch stays reserved. At a terminal, a line above the
menu then says "Note: 12345678  Acme (batch reserved)", and the same keys as usual still pick that
originator. The next clerk to pick it is asked about the batch first, and has to type a whole word:

    This batch was never recorded or abandoned. Find out whether its file was sent.
    Still reserved: 250 numbers for Acme, settling on 2027-01-07, as payroll.ach:
      123456780000001 to 123456780000250
    Type sent to record this batch, or abandon to release it: sent
    Recorded 250 numbers as sent.

### Where the data is kept

The option `--data FOLDER` names the data folder. The default is trace-numbers in `$XDG_DATA_HOME`, or
else in `~/.local/share`, and is refused if it isn't a full path. **Clerks who serve the same originator
have to use the same folder.** They also have to run on one machine, since a lock on a network share may
not keep out another machine.

**A relative `--data` depends on the working folder,** so the same command finds other counters when it's
run from somewhere else. One that starts with `~` is refused, since a shell doesn't expand the `~` in
`--data=~/traces`. Earlier versions took that for a folder named `~` in the working folder. From there,
`--data ./~/traces` reaches the data that they left.

### Plain lines and scripts

The program uses plain lines if its input or output isn't a terminal, or if the terminal can't be drawn
on. Each question is then a line of output, and each answer is a line of input, as in the first example.
**With plain lines, Ctrl-C ends the program by the signal, with no message.** An unanswered batch stays
reserved.

A script that does real work has to read the questions. If an earlier batch is still reserved, the
script's size and its `y` or `n` are rejected, and it gets no new numbers. The ones that it's shown are the
earlier batch's, under "Still reserved". In case a script gets out of step, a size like 01100001, of eight
digits that start with 0, is refused as a routing prefix. Any other prefix is too large a size.

An error, such as a save that fails, ends the session with the reason and the exit code 1. The code is
also 1 if the session ends with its batch unanswered, unless a signal ended it. It's 2 for a bad option or
setting. Otherwise it's 0, even if a batch was refused or an originator was in use.

## Finding a payment, and listing a day

Every recorded batch is kept. The menu's `find` says which batches a trace number is in, latest day
first:

    Trace number (blank to go back): 123456780000012
    123456780000012 belongs to Acme.
      2027-01-11: entry 2 of 5 in the reserved batch, as late.ach
      2027-01-07: entry 7 of 12 in batch 2, as wrap.ach
      2027-01-06: sent before batches were kept

The menu's `list` shows what every originator has sent or reserved for one day:

    Settlement day (blank for 2027-01-07):
    Batches settling on 2027-01-07:
    12345678 Acme: 290 numbers sent
      Before batches were kept: 250 numbers
      Batch 1: 40 numbers, as vendors.ach
        123456780000251 to 123456780000290
      Still reserved: 1 number
        123456780000291

Both work while another session is working on an originator, and both say so if an originator's file
can't be read. Numbers that an earlier version recorded are known to be sent, but have no batch.

## Carrying on from another system

A new originator starts at 0000001. If it has moved from another system, the menu's `next` says where
its numbers carry on. Type a whole trace number, whose prefix says which originator is meant:

    Next trace number (blank to go back): 123456780004500
    Acme's numbers carry on from 123456780004500.

New batches count on from there, whatever their settlement day, and still skip the numbers that were
recorded here for that day. The number may be higher or lower than the present one, so a slip can be
put right. A batch that's still reserved keeps its numbers, and the latest setting holds whether that
batch is then recorded or abandoned.

**The numbers that are passed over don't count as sent,** since we don't know what the other system did
with them. `find` and `list` don't report them as sent, and a batch can get them after a wrap, or after
a lower number is set.

## Upgrading

**Give every clerk this version at once.** It opens an earlier version's files. But an earlier version
may call a file damaged once this one has saved it, though the file needs no remedy. You can tell the
earlier versions apart by their menus. One that has no `find` may do so with any such file. One that has
`find` but no `next` only does so if the next number was set while a batch was reserved, and only until
that batch is recorded or abandoned.

## If a file is damaged or missing

Each originator has a folder in the data folder, named by its prefix, and its state is the
originator.json in it. If that's damaged or missing, or the folder is a link that leads nowhere, the menu
says "(its file can't be read)" in place of the name, so search for it by its prefix. Picking it gives the
reason, and the other originators work as usual. It gets no numbers and can't be added again, so deleting
a damaged file doesn't help. Close every session, keep a copy of whatever is left, and choose a remedy:

- **Put the latest file back,** or the folder that its link led to, as when it was only moved or renamed.
  The originator carries on from it, and nothing is reissued.
- **Put an older copy back.** That forgets every batch that was reserved or recorded since the copy
  was made. Their numbers can be reissued if you issue more for one of their settlement days. If the
  copy has a reserved batch, it's asked about again, and abandoning one that was sent reissues it. A
  next number that was set since is forgotten too.
- **Mend the file by hand.** Any valid file is believed, so a sent number that it no longer counts
  as used can be reissued for that day.
- **Remove the originator's whole folder or its link, and add it again.** It starts afresh at
  0000001, and forgets all of its batches. That can reissue numbers for any settlement day that it
  has had a batch for.

After any but the first, only issue numbers for settlement days that have no forgotten batch. Mind
the batches that were sent ahead with `--day`. A forgotten batch isn't found or listed either, and its
reference can be used again.

## What's proved

`stet prove` shows that the rules in this section hold for every input. The next section says where the
proofs stop.

**From the clerk's answers to the printed numbers**
- A batch belongs to the originator that was picked, and has the size and any reference that were
  typed.
- No routing prefix is taken as a batch size: a size of exactly eight digits never gets any numbers.
- A batch is saved as reserved, and then all of its runs are printed, before the clerk is asked whether
  it was sent.
- Every number in those runs is fifteen digits: that originator's prefix, and then the sequence number.
- A batch that was just reserved is only recorded after a yes, and only abandoned after a no. One that
  an earlier session left is only recorded after `sent`, and only abandoned after `abandon`.

**Which numbers a batch gets**
- It has exactly as many as were asked for. None is in it twice, and none has been recorded for that
  originator and day.
- It counts up from the originator's next number, wraps from 9999999 to 0000001, and skips only the
  numbers that were recorded for that day.
- Once a size is accepted, the batch is refused if its reference matches a sent one of that originator
  and day, or else if it's larger than what's left. A refusal reserves nothing. Any other batch is
  reserved, unless the save fails. Which references match is only tested.
- Recording it uses up all of its numbers and no others, and the next number is the one after its last.
  Abandoning it puts everything back as it was. Either way, a next number that was set meanwhile holds.

**Setting the next number**
- What's saved is the number that was just typed, for the originator that has its prefix.
- It changes nothing else, so it uses up no numbers on any day, and a reserved batch keeps its numbers.
- It takes effect at once or, if a batch is reserved, when that batch is recorded or abandoned.

**Kept batches**
- Recording a batch keeps it as its day's latest, with its reference and the runs that were shown, in
  the same order. No later save changes, reorders or drops it.
- Each number in a kept batch counts as used for that day, and is in no other batch of the day. No two
  of a day's batches have exactly the same reference. Every save keeps to this, and a file that doesn't
  is refused.
- `find`'s search gives each day on which a number is sent or reserved, once and latest first, and no
  other day. It has the right batch, entry, size and reference. It only takes a number as "sent before
  batches were kept" if none of that day's batches has it.
- Finding and listing never write, rename, remove or lock a file.

**What's saved**
- Reserving, recording, abandoning and setting the next number only succeed once they're saved.
- No data folder is opened by a path that starts with `~`.
- A session locks an originator before it reads the file that it will save. Each save goes to that file,
  and first checks that it still holds what the session last read or saved.
- A save makes at most one of those four changes, and never forgets a used number.
- An originator only starts afresh when it's added, and it's only added if its prefix has no folder.
  Adding never replaces a folder or a link. Apart from these saves and adds, nothing writes or removes a
  file.
- A saved file reads back as the same state.

## What's only tested

The proofs cover one session at a time, and stop at the calls to Stet's libraries: the disk, the lock, the
clock, and the terminal's menu and questions. They don't rule out a panic, which ends the session as a
kill would. They also leave out some of what the clerk types and sees. So the following are only tested,
by `stet test --scripts`.

**What the clerk types and sees**
- Good answers are accepted, and bad ones are asked for again.
- References match as described above, and a refusal names the earliest batch that matches.
- "Recorded", "Abandoned" and "numbers carry on from" are only printed once the change is saved.
- `find` searches for the number that was typed, and prints what it found.
- `list` shows each batch's own numbers, accounts for each used number once, and counts correctly.
- The settlement day is the one that `--day` or the clock gives.
- The menu lists every originator under the right name, and keys at a terminal do what the screen says.
- A reserved batch is noted above a terminal's menu, and never changes which line a search picks.
- Every message has the right words, including the heading above a batch's runs, and the exit codes are
  as described above.

**The disk, and other sessions**
- A saved file is what the next session finds, after kills, power cuts and failing disks.
- An add that's cut short leaves a whole originator or none.
- Sessions that run at once never get the same number, or undo each other's next number.
- What `list` has shown survives a power cut. `find` and `list` work beside another session, and never
  take an unreadable originator as empty.
- The data folder is the one described above, and each originator has its own path in it.
- An originator whose file is missing or can't be read, or whose link leads nowhere, stays in the menu,
  and doesn't hold up the others.
- With 50,000 batches kept for one originator, each answer, and each reserving or recording, takes under
  a second.

## What's checked at run time

A saved file is checked each time that it's read. One that's malformed, contradicts itself or belongs
to another originator is refused and left as it is. If something else changes or removes a file while a
session is working on it, the session ends with an error at its next save and leaves the file as it is,
unless the change comes in the very instant of a save. Close every session before you move or restore the
data folder.

There's no checksum, so these mistakes aren't detected, and **each can reissue numbers:**

- An older copy of a file is put back between sessions.
- A file is edited or damaged, but is still valid.
- An originator is added again, after its whole folder or its link was removed, or in another data folder.

## For programmers

NOTES.md has the rules that must always hold, and src/main.stet has the claims about the whole program.
Each .tests file in src/ has one subject, which is its module's if it's named after one, and
src/helpers.tests has what they share. The scripts in test/ run the built program on a real disk.
