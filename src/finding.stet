// What happens when a clerk picks `find`: each trace number is looked for on every settlement day.
import io
import time { Date }
import ./clerk { Question, tell }
import ./history { times_kept }
import ./originator { Originator }
import ./pool { Run, Sequence, is_at, times_in, total }
import ./reference { Reference }
import ./store { Store }
import ./trace_number { TraceNumber }
import ./wording { as_reference, number_hint, ordinal, unknown_prefix, unreadable }

const question = Question { subject: "Trace number", hint: number_hint }

// A number's index among its batch's numbers, and that batch's size and reference.
data Entry { index: Int, size: Int, reference: Reference? }

// Where a number is on one day.
type Place = reserved(Entry) | kept(batch_index: Size, Entry) | unkept

pub fn run(data: Store) {
  claim never uses files except [files.read, io.sync_parent]

  while clerk.ask_for(question, typed => trace_number.parse(typed)) is some(wanted) {
    tell(answer_for(data, wanted))
  }
}

fn answer_for(data: Store, wanted: TraceNumber) -> Text {
  // An originator that can't be read is never said to lack the number.
  claim if succeeds {
    every Store.inspect(_, prefix) failed _ { result == unreadable(prefix) }
  }

  TraceNumber { digits, prefix, ending } = wanted
  if not data.prefixes().has(prefix) { return unknown_prefix(prefix) }
  originator = data.inspect(prefix) catch _ { return unreadable(prefix) }
  found = if Sequence.of(ending) is some(number) { places(originator, number) } else { [] }

  var answer = "{digits} belongs to {originator.name}."
  for (day, place) in found { answer += "\n  {day}: {place.describe()}" }
  if found.is_empty() { answer += "\n  It isn't sent or reserved." }
  answer
}

// The days on which the number is sent or reserved, latest first.
fn places(originator: Originator, number: Sequence) -> List<(Date, Place)> {
  claim every i in 1..result.size { result[i - 1].0 > result[i].0 }
  claim every (day, place) in result { is_place_of(place, originator, day, number) }
  claim every day: Date {
    if originator.has_used(day, number) or is_reserved(originator, day, number) {
      any found in result { found.0 == day }
    }
  }

  originator.days().filter_map(day => (day, try place_on(originator, day, number)))
}

spec fn is_reserved(originator: Originator, day: Date, number: Int) -> Bool {
  originator.reserved?.day == day and times_in(originator.reserved_runs(), number) > 0
}

// Only a used number is called sent, and only one that's in no kept batch is said to be older.
spec fn is_place_of(place: Place, originator: Originator, day: Date, number: Int) -> Bool {
  batches = originator.batches_on(day)
  match place {
    :reserved(entry) => not originator.has_used(day, number)
      and originator.reserved is some(batch)
      and batch.day == day
      and entry.is_of(originator.reserved_runs(), batch.reference, number)
    :kept(at, entry) => originator.has_used(day, number)
      and at < batches.size
      and entry.is_of(batches[at].runs, batches[at].reference, number)
    :unkept => originator.has_used(day, number) and times_kept(batches, number) == 0
  }
}

spec fn Entry.is_of(self, runs: [Run], reference: Reference?, number: Int) -> Bool {
  is_at(runs, @index, number) and @size == total(runs) and @reference == reference
}

fn place_on(originator: Originator, day: Date, number: Sequence) -> Place? {
  claim if result is some(place) {
    is_place_of(place, originator, day, number)
  } else {
    not originator.has_used(day, number) and not is_reserved(originator, day, number)
  }

  if originator.is_used(day, number) {
    for index, batch in originator.batches_on(day) {
      if entry_in(batch.runs, batch.reference, number) is some(entry) { return :kept(index, entry) }
    }

    return :unkept
  }

  batch = try originator.reserved
  if batch.day != day { return none }
  :reserved(try entry_in(originator.reserved_runs(), batch.reference, number))
}

fn entry_in(runs: [Run], reference: Reference?, number: Sequence) -> Entry? {
  Entry { index: try pool.index_in(runs, number), size: pool.size_of(runs), reference }
}

fn Place.describe(self) -> Text {
  match self {
    :reserved(entry) => entry.describe("the reserved batch")
    :kept(batch_index, entry) => entry.describe("batch {ordinal(batch_index)}")
    :unkept => "sent before batches were kept"
  }
}

fn Entry.describe(self, batch: Str) -> Text {
  "entry {ordinal(@index)} of {@size.with_commas()} in {batch}{as_reference(@reference)}"
}
