# trace-numbers

Issues trace numbers for batches of payments. Each is an originator's eight-digit routing prefix and
a seven-digit sequence number, and is unique for that originator on its settlement day.

## Running it

    stet build -o tmp/trace-numbers
    tmp/trace-numbers

Pick an originator from the menu, or add one, and type a batch size. The program reserves the
numbers and shows them. Answer `y` once the file is sent, or `n` to abandon the batch.

    Acme Payroll has 9,999,999 numbers left for 2027-01-07.
    Batch size (blank to go back): 250
    Reserved 250 numbers for Acme Payroll, settling on 2027-01-07:
      123456780000001 to 123456780000250
    Record this batch as sent? (n abandons it) [y/n] y
    Recorded 250 numbers as sent.

A batch that wraps or skips used numbers is shown as several runs, one to a line. If the program
stops before you answer, the batch stays reserved, and the next clerk to pick that originator is
asked about it first.

- `--day 2027-01-08` sets the settlement day, which is otherwise today's local date.
- `--data FOLDER` says where the state is kept. The default is trace-numbers in `$XDG_DATA_HOME`,
  or else in `~/.local/share`. **Clerks who serve the same originator have to use the same folder.**

Without a terminal, each question is a line of output and each answer is a line of input:

    printf '%s\n' add 12345678 'Acme Payroll' 12345678 250 y quit | tmp/trace-numbers --data tmp/demo

A script that does real work has to read the questions, since it may be asked about an earlier batch.

The exit code is 1 after an error or if the session ends with its batch unanswered, 2 for a bad
option or setting, and otherwise 0.

## What's proved

- A batch has exactly as many sequence numbers as were asked for. None is in it twice, and none has
  been recorded for that originator and day. Once recorded, a number stays used for that day.
- A batch is refused, and the originator left as it was, exactly when it's larger than what's left.
- Recording a batch uses up all of its numbers and no others. Abandoning one puts everything back as
  it was. A batch is only recorded after a yes, and only abandoned after a no.
- Reserving, recording and abandoning each save the new state before they succeed.
- A formatted trace number is fifteen digits: the prefix, and then the sequence number.

## What's only tested

- That the state reads back after a restart, and survives kills, power cuts and failing disks.
- That sessions which run at once never get the same number.
- Where the counter goes after a batch, choosing the settlement day, reading the clerk's answers,
  and printing the reserved runs.

A saved file is checked each time that it's read. One that's malformed, contradicts itself or belongs
to another originator is refused and left as it is. An older copy that's put back in its place can't
be detected, and its numbers would be issued again.
