// What the tests of whole sessions share. They run the real main on a simulated machine.
import server/scenarios {
  CommandResult, HostProcess, becomes_true, read_file, remove_file, run_command, write_file,
}
import ./main

// ---- Running sessions

// What a clerk types to add Acme, the originator that most tests use.
pub const add_acme = "add\n12345678\nAcme\n"

pub fn on_new_machine(scene: fn()) { scenarios.run(main.main, autostart: false, scene) }

pub fn with_acme(scene: fn()) {
  on_new_machine(() => {
    expect run_session(add_acme).exit_code == 0
    scene()
  })
}

pub fn arguments(day: Int = 7) -> Text { "--data data --day 2027-01-{day.zero_pad(2)}" }

pub fn run_session(input: [u8], day: Int = 7) -> CommandResult {
  run_command(arguments(day), input: input)
}

// Types at a running session, and waits for it to print the text.
pub fn answer(session: HostProcess, typed: Str, expected: Str) {
  seen = session.stdout().size
  session.type_text(typed)
  expect becomes_true(5s, () => session.stdout()[seen..].contains(expected))
}

// ---- Reading what was printed

pub fn between(output: Str, start: Str, end: Str) -> Text {
  rest = output.cut_text(start).1 else panic("the question is asked")
  (middle, some(_)) = rest.cut_text(end) else panic("the session goes on")
  middle
}

// The lines that show trace numbers, under any prefix. In the menu, a space follows the prefix.
pub fn runs_in(output: Str) -> List<Text> {
  lines: List<Text> = output.lines().map(line => "{line.trim()}")
  lines.filter(line => line.size > 8 and line.bytes[..9].all(byte => byte.is_digit()))
}

// The sequence numbers that were shown, which all have to be under this prefix.
pub fn numbers_in(output: Str, prefix: Str = "12345678") -> List<Int> {
  var numbers = List<Int>()
  for line in runs_in(output) {
    expect line.starts_with(prefix) and line.last_bytes(15).starts_with(prefix)
    first = line[8..15].to_int() else panic("a line starts with a number")
    last = line.last_bytes(7).to_int() else panic("a line ends with a number")
    for number in first..=last { numbers.push(number) }
  }

  numbers
}

// ---- Issuing batches for Acme

pub const size_question = "Batch size, like 250 or 250 as payroll.ach (blank to go back):\n"

// Asks for a batch and answers y or n. Returns all that the session prints.
fn run_batch(request: Str, verdict: Str, day: Int) -> Text {
  result = run_session("12345678\n{request}\n{verdict}\n", day)
  expect result.exit_code == 0
  result.stdout
}

// Records a batch, and returns its runs. There are none if it's refused.
pub fn send(size: Int, day: Int = 7) -> List<Text> { runs_in(run_batch("{size}", "y", day)) }

// What the clerk is told about this request, up to the menu. Any batch is abandoned.
pub fn reply_to(request: Str) -> Text {
  between(run_batch(request, "n", day: 7), size_question, "\nOriginator:")
}

pub fn repeat_refusal(reference: Str, batch: Int) -> Text {
  "Refused: {reference} is already batch {batch} of 2027-01-07. None were issued."
}

pub fn leave_reserved() { expect run_session("12345678\n250\n").exit_code == 1 }

pub const earlier_batch = """
  This batch was never recorded or abandoned. Find out whether its file was sent.
  Still reserved: 250 numbers for Acme, settling on 2027-01-07:
    123456780000001 to 123456780000250
  Type sent to record this batch, or abandon to release it:

  """

// Records the reserved batch if there is one, and returns its numbers. Otherwise the "sent" is
// rejected as a batch size.
pub fn record_reserved() -> List<Text> {
  result = run_session("12345678\nsent\n")
  expect result.exit_code == 0
  runs_in(result.stdout)
}

// ---- The menu's other choices

pub const already_added = "Not added: there's already an originator with the prefix 12345678.\n"

pub const acme_unreadable = "12345678: its file can't be read."

// What `list` prints, from its heading up to the menu.
pub fn listed(typed_day: Str = "", day: Int = 7) -> Text {
  result = run_session("list\n{typed_day}\nquit\n", day)
  expect result.exit_code == 0
  between(result.stdout, "Settlement day (blank for 2027-01-{day.zero_pad(2)}):\n", "\nOriginator:")
}

pub const find_question = "Trace number (blank to go back):\n"

// What `find` prints for each answer, in one session.
pub fn found_for(typed: [Str], day: Int = 7) -> List<Text> {
  result = run_session("find\n{typed.join("\n")}\n\nquit\n", day)
  expect result.exit_code == 0
  answers = between(result.stdout, find_question, "\n{find_question}Originator:")
  answers.split_text("\n{find_question}").map(text => "{text}")
}

// The lines that `find` prints for one of Acme's numbers, after the first.
pub fn days_of(number: Str) -> List<Text> {
  lines = found_for([number]).join("\n").split_text("\n  ").map(line => "{line}")
  expect lines[0] == "{number} belongs to Acme."
  copy lines[1..]
}

pub const next_question = "Next trace number (blank to go back):\n"

// What `next` prints for this number, up to the menu.
pub fn set_next(number: Str) -> Text {
  result = run_session("next\n{number}\nquit\n")
  expect result.exit_code == 0
  between(result.stdout, next_question, "\nOriginator:")
}

// Sets the next number, which has to be accepted, of an originator that's named Acme.
pub fn set_for_acme(number: Str) {
  expect set_next(number) == "Acme's numbers carry on from {number}."
}

pub fn send_for_acme_and_bolt() {
  output = run_session("12345678\n250 as payroll.ach\ny\n12345678\n40\ny\n").stdout
  expect output.contains(
    "\nReserved 250 numbers for Acme, settling on 2027-01-07, as payroll.ach:\n"
  )
  expect output.contains("\nReserved 40 numbers for Acme, settling on 2027-01-07:\n")
  _ = run_session("12345678\n7 as lost.ach\nn\n")
  _ = run_session("add\n00000042\nBolt\n00000042\n1 as payroll.ach\ny\nadd\n87654321\nCole\n")
}

// ---- Acme's file

pub const acme_folder: Path = "data/12345678"
pub const acme_file: Path = "data/12345678/originator.json"

pub fn read_acme_file() -> Text? { read_file(acme_file.display()) }

pub fn write_acme_file(contents: Str) { write_file(acme_file.display(), contents) }

pub fn remove_acme_file() { remove_file(acme_file.display()) }

// ---- Files as earlier versions saved them
//
// These are written out by hand, so that a change to today's encoder can't change them too. There
// have been three formats:
//   1. The counter, a reserved batch, and each day's unused numbers.
//   2. That, with references and kept batches.
//   3. That, with a next number that waits for a reserved batch. This is today's format.

// The reserved batch starts at 8, and then wraps to 2 and 3.
pub const format_1_with_gaps = `{"prefix":"12345678","name":"Acme","counter":8,`
  + `"reserved":{"day":"2027-01-07","size":3},`
  + `"unused":{"2027-01-07":{"runs":[{"first":2,"last":4},{"first":7,"last":8}]}}}`

// 250 numbers have been sent, and the next 40 are reserved.
pub const format_1_after_sending = `{"prefix":"12345678","name":"Acme","counter":251,`
  + `"reserved":{"day":"2027-01-07","size":40},`
  + `"unused":{"2027-01-07":{"runs":[{"first":251,"last":9999999}]}}}`

// The 7th and the 8th each have ten numbers left.
pub fn format_1_nearly_used_up(prefix: Str) -> Text {
  runs = [(1, 4), (7, 7), (500, 501), (9_999_997, 9_999_999)].map(
    ((first, last)) => "\{\"first\":{first},\"last\":{last}}"
  )
  day = `{"runs":[` + runs.join(",") + "]}"
  `{"prefix":"`
    + prefix
    + `","name":"Acme","counter":500,"unused":`
    + "\{\"2027-01-07\":{day},\"2027-01-08\":{day}}}"
}

// a.ach and b.ach have been sent, and c.ach is reserved.
pub const format_2_with_batches = `{"prefix":"12345678","name":"Acme","counter":9,`
  + `"reserved":{"day":"2027-01-07","size":1,"reference":"c.ach"},`
  + `"unused":{"2027-01-07":{"runs":[{"first":9,"last":9999999}]}},`
  + `"kept":{"2027-01-07":[{"runs":[{"first":3,"last":5}],"reference":"a.ach"},`
  + `{"runs":[{"first":6,"last":8}],"reference":"b.ach"}]}}`

// Three spellings of one reference, from when only one that was exactly the same was refused.
pub const format_2_with_matches = `{"prefix":"12345678","name":"Acme","counter":3,`
  + `"reserved":{"day":"2027-01-07","size":1,"reference":`
  + "\"caf\u{e9}.ach\u{200b}\"},"
  + `"unused":{"2027-01-07":{"runs":[{"first":3,"last":9999999}]}},`
  + `"kept":{"2027-01-07":[{"runs":[{"first":1,"last":1}],"reference":`
  + "\"caf\u{e9}.ach\"},"
  + `{"runs":[{"first":2,"last":2}],"reference":`
  + "\"cafe\u{301}.ach\"}]}}"
