// An originator's counter, what it has sent on each settlement day, and its reserved batch.
import json { Json }
import time { Date }
import ./history { SentBatch, shares_no_exact_reference, shares_no_number }
import ./pool {
  BatchSize, Pool, Run, Sequence, fits_in_a_day, is_in_turn, last_sequence, steps, times_in, total,
}
import ./printable { is_printable }
import ./reference { Reference }
import ./trace_number { Prefix }

pub type Name = Text where is_printable(it), "must be printable text that isn't blank"

// A batch that has been reserved, and not yet recorded or released.
pub data Batch { day: Date, size: BatchSize, reference: Reference? = none }

pub data TooLarge { day: Date, left: Int }

// The day's batch at this index is the earliest whose reference matches this one.
pub data AlreadySent { day: Date, reference: Reference, index: Size }

// Reserving a batch doesn't move the counter or change a pool. Only recording it does, so its
// numbers can always be worked out again, and releasing it has nothing to undo. That's why a number
// that's set while a batch is reserved waits in `next_counter`, until that batch is settled.
pub type Originator {
  pub readonly prefix: Prefix,
  pub readonly name: Name,
  pub readonly counter: Sequence,
  pub readonly reserved: Batch?,
  next_counter: Sequence? = none,
  unused: Map<Date, Pool>,                   // A day is only here once it has a recorded batch.
  kept: Map<Date, List<SentBatch>> = Map(),  // Earlier versions used numbers, and kept no batches.
}
  claim if @reserved is some(batch) { batch.size <= left_in(@unused, batch.day) }
  claim if @reserved is none { @next_counter is none }

  claim every method { @remembers(old self) }

  claim every method {
    if (old self).is_consistent() { @is_consistent() }
  }

pub Originator is Json { is_saved = true }

spec fn left_in(unused: Map<Date, Pool>, day: Date) -> Int {
  if unused.get(day) is some(pool) { total(pool.runs) } else { last_sequence }
}

pub spec fn Originator.has_used(self, day: Date, number: Int) -> Bool {
  @unused.get(day) is some(pool) and times_in(pool.runs, number) == 0
}

// A number that has been used on a day never becomes available on that day again, and a kept batch
// never changes or loses its place.
pub spec fn Originator.remembers(self, earlier: Originator) -> Bool {
  @prefix == earlier.prefix and every day: Date {
    earlier.batches_on(day).is_prefix_of(@batches_on(day)) and every number: Sequence {
      if earlier.has_used(day, number) { @has_used(day, number) }
    }
  }
}

// Each kept number is used, and is in just one batch of its day. A reference is too, and won't be
// repeated by recording the reserved batch. This isn't a claim on the type, since the JSON reader
// would take too long to test it as it's written. saved_file.load asks `contradiction` instead.
// References are compared exactly here, since earlier versions saved some that match.
pub spec fn Originator.is_consistent(self) -> Bool {
  (if @reserved is some(batch) { not @has_exact_reference(batch) }) and every day: Date {
    shares_no_number(@batches_on(day), @pool_on(day).runs)
      and shares_no_exact_reference(@batches_on(day))
  }
}

// Says what's wrong with the kept batches, if anything is.
pub fn Originator.contradiction(self) -> Text? {
  claim (result is none) == @is_consistent()

  for day, batches in @kept {
    if history.has_overlap(batches, @pool_on(day).runs) {
      return "a batch of {day} has a number that's unused, or that's kept twice"
    }

    if history.repeats_exact_reference(batches) { return "two batches of {day} share a reference" }
  }

  if @reserved is some(batch)
      and batch.reference is some(reference)
      and @batches_on(batch.day).any(sent => sent.reference == reference) {
    return "the reserved batch has a reference that's already been sent"
  }

  none
}

pub fn Originator.new(prefix: Prefix, name: Name) -> Originator {
  claim result.prefix == prefix and result.name == name
  claim result.counter == 1 and result.reserved is none and result.is_consistent()
  claim every day: Date {
    result.left_on(day) == 9_999_999 and result.batches_on(day).is_empty()
  }

  claim every day: Date {
    every number: Sequence { not result.has_used(day, number) }
  }

  Originator { prefix, name, counter: 1, reserved: none, unused: Map() }
}

// How many numbers aren't in a recorded batch of this day.
pub fn Originator.left_on(self, day: Date) -> Int {
  claim result == left_in(@unused, day)

  @pool_on(day).size()
}

pub fn Originator.sent_on(self, day: Date) -> Int { last_sequence - @left_on(day) }

pub fn Originator.is_used(self, day: Date, number: Sequence) -> Bool {
  claim result == @has_used(day, number)

  @unused.get(day) is some(day_pool) and pool.index_in(day_pool.runs, number) is none
}

// The days that have numbers sent or reserved, latest first.
pub fn Originator.days(self) -> List<Date> {
  claim every later in 0..result.size {
    every earlier in 0..later { result[earlier] > result[later] }
  }

  claim every day: Date {
    result.has(day) == (@unused.has(day) or @reserved?.day == day)
  }

  var days = @unused.keys()
  if @reserved is some(batch) { days.push_unique(batch.day) }
  days.sort_with((a, b) => a > b)
  days
}

fn Originator.pool_on(self, day: Date) -> Pool { @unused.get(day) else Pool.full() }

pub fn Originator.batches_on(self, day: Date) -> [SentBatch] {
  if @kept.get(day) is some(batches) { batches } else { [] }
}

// Whether a sent batch of the same day has this one's reference, byte for byte. A file whose
// reserved batch is like that is damaged.
spec fn Originator.has_exact_reference(self, batch: Batch) -> Bool {
  batch.reference is not none
    and @batches_on(batch.day).any(sent => sent.reference == batch.reference)
}

// Whether a sent batch of the same day has a reference that matches this one's. A new batch is
// then refused.
pub spec fn Originator.has_matching_reference(self, batch: Batch) -> Bool {
  batch.reference is some(reference)
    and @batches_on(batch.day).any(sent => sent.has_matching_reference(reference))
}

// The batch is reserved, its reference matches no sent one, and everything else is as it was.
pub spec fn Originator.is_reservation_of(self, earlier: Originator, batch: Batch) -> Bool {
  earlier.reserved is none
    and not earlier.has_matching_reference(batch)
    and @reserved == batch
    and identical(earlier, Originator { ..self, reserved: none })
}

pub fn Originator.reserve(edit self, batch: Batch) {
  proved require @reserved is none
  claim (fails AlreadySent) == (old self).has_matching_reference(batch)
  claim fails
    == ((old self).has_matching_reference(batch) or batch.size > (old self).left_on(batch.day))
  claim if fails { identical(self, old self) }
  claim if succeeds { @is_reservation_of(old self, batch) }

  // This is what refuses a routing prefix that was typed as a size, and doesn't start with 0.
  claim if not fits_in_a_day(batch.size) { fails }

  if batch.reference is some(reference)
      and history.find_matching_reference(@batches_on(batch.day), reference) is some(index) {
    fail AlreadySent { day: batch.day, reference, index }
  }

  left = @left_on(batch.day)
  if batch.size > left { fail TooLarge { day: batch.day, left } }
  @reserved = batch
}

// The reserved batch's sequence numbers, in the order that they're issued.
pub fn Originator.reserved_runs(self) -> List<Run> {
  proved require @reserved is not none
  claim if @reserved is some(batch) {
    total(result) == batch.size and every number: Sequence {
      times_in(result, number) <= if @has_used(batch.day, number) { 0 } else { 1 }
    }
  }

  // The batch starts at the counter, wraps at the end, and skips only what's been used that day.
  claim is_in_turn(result, @counter)
  claim if @reserved is some(batch) {
    every taken: Sequence {
      every number: Sequence {
        if times_in(result, taken) > 0 and steps(@counter, number) < steps(@counter, taken) {
          times_in(result, number) > 0 or @has_used(batch.day, number)
        }
      }
    }
  }

  batch = @reserved else panic("a batch is reserved")
  var pool = @pool_on(batch.day)
  pool.draw(@counter, batch.size)
}

// All of the batch's numbers are now used on its day, and no other number is, on any day. The
// counter is one step past the last of them, unless a number was set meanwhile, and the batch is
// kept as that day's latest.
pub spec fn Originator.is_recording_of(self, earlier: Originator) -> Bool {
  opaque

  @prefix == earlier.prefix
    and @name == earlier.name
    and @reserved is none
    and earlier.reserved is some(batch)
    and earlier.reserved_runs().last() is some(final)
    and (if earlier.next_counter is some(next) {
      @counter == next
    } else {
      steps(final.last, @counter) == 1
    })
    and (every day: Date {
      @batches_on(day)
        == earlier.batches_on(day)
          + if day == batch.day {
            [SentBatch { runs: earlier.reserved_runs(), reference: batch.reference }]
          } else {
            []
          }
    })
    and (every day: Date {
      left_in(earlier.unused, day) - left_in(@unused, day)
        == if day == batch.day { batch.size } else { 0 }
    })
    and every day: Date {
      every number: Sequence {
        @has_used(day, number)
          == (earlier.has_used(day, number)
            or (day == batch.day and times_in(earlier.reserved_runs(), number) > 0))
      }
    }
}

pub fn Originator.record(edit self) {
  proved require @reserved is not none
  claim @is_recording_of(old self)

  batch = @reserved else panic("a batch is reserved")
  var pool = @pool_on(batch.day)
  runs = pool.draw(@counter, batch.size)
  end = runs[runs.size - 1].last

  @counter = @next_counter.take() else if end == last_sequence { 1 } else { end + 1 }
  @unused[batch.day] = pool
  @kept.get_or_insert(batch.day, []).push(SentBatch { runs, reference: batch.reference })
  @reserved = none
}

// Everything is as it was before the batch was reserved, apart from a number that was set
// meanwhile.
pub spec fn Originator.is_release_of(self, earlier: Originator) -> Bool {
  counter = earlier.next_counter else earlier.counter
  identical(self, Originator { ..earlier, counter, reserved: none, next_counter: none })
}

pub fn Originator.release(edit self) {
  claim @is_release_of(old self)

  @counter = @next_counter.take() else @counter
  @reserved = none
}

// New batches count on from this number, and everything else is as it was.
pub spec fn Originator.is_setting_of(self, earlier: Originator, next: Sequence) -> Bool {
  if earlier.reserved is none {
    identical(self, Originator { ..earlier, counter: next })
  } else {
    identical(self, Originator { ..earlier, next_counter: next })
  }
}

pub fn Originator.set_next(edit self, next: Sequence) {
  claim @is_setting_of(old self, next)

  // It uses up no numbers, and doesn't change those that a clerk has been shown.
  claim every day: Date { @left_on(day) == (old self).left_on(day) }
  claim if @reserved is not none { @reserved_runs() == (old self).reserved_runs() }

  if @reserved is none { @counter = next } else { @next_counter = next }
}

// However many batches come between them, a later batch of the same day shares no number with one
// that was recorded.
pub proof fn is_never_reissued(sent: Originator, recorded: Originator, later: Originator) {
  require recorded.is_recording_of(sent) and later.remembers(recorded)
  require sent.reserved is some(first)
    and later.reserved is some(second)
    and first.day == second.day

  claim every number: Sequence {
    times_in(sent.reserved_runs(), number) + times_in(later.reserved_runs(), number) <= 1
  }
}
