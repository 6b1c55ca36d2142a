// What happens when a clerk picks `list`: one day's batches are shown, for every originator.
import io
import time { Date }
import ./clerk { Question, tell }
import ./originator { Originator }
import ./pool { Run }
import ./reference { Reference }
import ./store { Store }
import ./trace_number { Prefix, run_text }
import ./wording { as_reference, numbers, ordinal, unreadable }

pub fn run(data: Store, session_day: Date) {
  claim never uses files except [files.read, io.sync_parent]

  day = ask_for_day(session_day)
  sections = data.prefixes().flat_map(prefix => section(data, prefix, day))
  tell("Batches settling on {day}:")
  tell(if sections.is_empty() { "None." } else { sections.join("\n") })
}

fn ask_for_day(default: Date) -> Date {
  question = Question {
    subject: "Settlement day (blank for {default})",
    hint: "A settlement day is a date like 2027-01-07.",
  }

  clerk.ask_until(question, typed => if typed.is_empty() { default } else { Date.parse(typed) })
}

fn section(data: Store, prefix: Prefix, day: Date) -> List<Text> {
  // An originator that can't be read is never left out.
  claim if Store.inspect failed _ { result == [unreadable(prefix)] }

  originator = data.inspect(prefix) catch _ { return [unreadable(prefix)] }
  describe(originator, day)
}

// Returns no lines if the originator has nothing sent or reserved for the day.
fn describe(originator: Originator, day: Date) -> List<Text> {
  sent = originator.sent_on(day)
  if sent == 0 and originator.reserved?.day != day { return [] }

  prefix = originator.prefix
  var lines: List<Text> = ["{prefix} {originator.name}: {numbers(sent)} sent"]
  batches = originator.batches_on(day)
  unkept = sent - batches.sum(batch => pool.size_of(batch.runs))
  if unkept > 0 { lines.push("  Before batches were kept: {numbers(unkept)}") }

  for index, batch in batches {
    lines += batch_lines("Batch {ordinal(index)}", prefix, batch.runs, batch.reference)
  }

  if originator.reserved is some(batch) and batch.day == day {
    lines += batch_lines("Still reserved", prefix, originator.reserved_runs(), batch.reference)
  }

  lines
}

fn batch_lines(label: Str, prefix: Prefix, runs: [Run], reference: Reference?) -> List<Text> {
  claim result.size == runs.size + 1
  claim every at, part in runs { result[at + 1] == "    {run_text(prefix, part)}" }

  var lines: List<Text> = ["  {label}: {numbers(pool.size_of(runs))}{as_reference(reference)}"]
  for part in runs { lines.push("    {run_text(prefix, part)}") }
  lines
}
