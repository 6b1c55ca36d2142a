// The sequence numbers that an originator hasn't used on one day, and how a batch is drawn from
// them. Numbers are kept as runs, so a batch of millions costs no more than a batch of one.
import json { Json }

pub const last_sequence = 9_999_999

// The last seven digits of a trace number.
pub type Sequence = Int where 1 <= it <= last_sequence

pub type BatchSize = Int where it >= 1

// Whether a day has this many numbers. A routing prefix that's read as a size never fits, unless it
// starts with 0. The claims that use this are the steps of that proof, which main.stet describes.
pub spec fn fits_in_a_day(size: Int) -> Bool { size <= 9_999_999 }

// Consecutive sequence numbers, including both ends.
pub data Run { first: Sequence, last: Sequence } where first <= last

pub fn Run.size(self) -> Int { @last - @first + 1 }

// How many times these runs hold the number.
pub spec fn times_in(runs: [Run], number: Int) -> Int {
  runs.count(run => run.first <= number <= run.last)
}

// How many numbers these runs hold.
pub spec fn total(runs: [Run]) -> Int { runs.sum(run => run.last - run.first + 1) }

pub fn size_of(runs: [Run]) -> Int {
  claim result == total(runs)

  runs.sum(run => run.size())
}

// Returns how many of the runs' numbers come before this one, if they hold it.
pub fn index_in(runs: [Run], number: Sequence) -> Int? {
  claim (result is none) == (times_in(runs, number) == 0)
  claim if result is some(index) { is_at(runs, index, number) }

  at = try runs.find_where(run => run.first <= number <= run.last)
  size_of(runs[..at]) + number - runs[at].first
}

// Whether the number is at this index, if the runs' numbers are written out in order.
pub spec fn is_at(runs: [Run], index: Int, number: Int) -> Bool {
  any at, run in runs {
    run.first <= number <= run.last and index == total(runs[..at]) + number - run.first
  }
}

// How many steps a counter takes to reach the number, wrapping if it has to.
pub spec fn steps(counter: Int, number: Int) -> Int {
  if number >= counter { number - counter } else { number - counter + last_sequence }
}

// Whether the counter reaches all of `run` before any number in `others`.
spec fn comes_before(run: Run, others: [Run], counter: Int) -> Bool {
  not run.first < counter <= run.last and every number: Sequence {
    if times_in(others, number) > 0 { steps(counter, run.last) < steps(counter, number) }
  }
}

// Whether the counter reaches these runs' numbers in the order that they're listed.
pub spec fn is_in_turn(runs: [Run], counter: Int) -> Bool {
  (every run in runs { not run.first < counter <= run.last }) and every later in 0..runs.size {
    every earlier in 0..later {
      steps(counter, runs[earlier].last) < steps(counter, runs[later].first)
    }
  }
}

pub type Pool { pub readonly runs: List<Run> }
  claim every i in 1..@runs.size { @runs[i - 1].last < @runs[i].first }

pub Pool is Json

// The pool of a day on which nothing has been sent.
pub fn Pool.full() -> Pool {
  claim total(result.runs) == 9_999_999
  claim every number: Sequence { times_in(result.runs, number) == 1 }

  Pool { runs: [Run { first: 1, last: last_sequence }] }
}

pub fn Pool.size(self) -> Int {
  claim result == total(@runs)

  // So a size that doesn't fit in a day is always more than what's left.
  claim fits_in_a_day(result)

  proof total_is_at_most_last(@runs)
  size_of(@runs)
}

// Runs that are in order and apart hold no more numbers than the one that they end at.
proof fn total_is_at_most_last(runs: [Run]) {
  require every i in 1..runs.size { runs[i - 1].last < runs[i].first }
  claim total(runs) <= (runs.last()?.last else 0)

  if runs.size > 0 { total_is_at_most_last(runs[..runs.size - 1]) }
}

// Removes and returns the first `size` numbers that a counter meets, starting at `counter` and
// wrapping at the end of the sequence.
pub fn Pool.draw(edit self, counter: Sequence, size: BatchSize) -> List<Run> {
  proved require size <= total(@runs)
  claim total(result) == size and total(@runs) == total(old @runs) - size

  // Each number either stays in the pool or moves to the batch, and none is in the batch twice.
  claim every number: Sequence {
    times_in(result, number) + times_in(@runs, number) == times_in(old @runs, number)
  }

  claim every number: Sequence { times_in(result, number) + times_in(@runs, number) <= 1 }

  // The counter takes the numbers in turn, and passes over no unused one.
  claim is_in_turn(result, counter)
  claim every taken: Sequence {
    every kept: Sequence {
      if times_in(result, taken) > 0 and times_in(@runs, kept) > 0 {
        steps(counter, taken) < steps(counter, kept)
      }
    }
  }

  var drawn = List<Run>(), wanted: Int = size
  while wanted > 0 {
    invariant total(drawn) == size - wanted and total(@runs) + total(drawn) == total(old @runs)

    // What has been drawn is in turn, and comes before all that is left, so the next run can
    // follow.
    invariant is_in_turn(drawn, counter)
    invariant every taken in drawn { comes_before(taken, @runs, counter) }

    run = @draw_run(counter, wanted)
    wanted -= run.size()
    drawn.push(run)
  }

  drawn
}

// Removes and returns the first run that the counter meets, cut down to `max_size` numbers.
fn Pool.draw_run(edit self, counter: Sequence, max_size: BatchSize) -> Run {
  require not @runs.is_empty()
  claim result.size() <= max_size and total(@runs) == total(old @runs) - result.size()
  claim every number: Sequence {
    times_in([result], number) + times_in(@runs, number) == times_in(old @runs, number)
  }

  claim comes_before(result, @runs, counter)

  // If nothing is left from the counter on, it wraps to the lowest unused number.
  passed = @runs.partition_point(run => run.last < counter)
  prove every i in 0..@runs.size { (@runs[i].last < counter) == (i < passed) }
  at = if passed < @runs.size { passed } else { 0 }
  source = @runs.remove(at)
  first = if source.first <= counter <= source.last { counter } else { source.first }
  last = first + min(max_size - 1, source.last - first)

  if last < source.last { @runs.insert(at, Run { first: last + 1, last: source.last }) }
  if first > source.first {
    @runs.insert(at, Run { first: source.first, last: first - 1 })
  }

  Run { first, last }
}
