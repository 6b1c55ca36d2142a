// The batches that an originator has recorded for one settlement day, in the order recorded.
import ./pool { Run, Sequence, times_in }
import ./reference { Reference, match_key }

// The runs are those that the clerk was shown, in the same order.
pub data SentBatch { runs: List<Run>, reference: Reference? = none } where not runs.is_empty()

// How many times these batches hold the number.
pub spec fn times_kept(batches: [SentBatch], number: Int) -> Int {
  batches.sum(sent => times_in(sent.runs, number))
}

// No number is in two of a day's batches, or in one and also unused.
pub spec fn shares_no_number(batches: [SentBatch], unused: [Run]) -> Bool {
  every number: Sequence { times_kept(batches, number) + times_in(unused, number) <= 1 }
}

pub spec fn shares_no_exact_reference(batches: [SentBatch]) -> Bool {
  every later in 0..batches.size {
    every earlier in 0..later {
      batches[later].reference is none or batches[later].reference != batches[earlier].reference
    }
  }
}

pub fn has_overlap(batches: [SentBatch], unused: [Run]) -> Bool {
  claim result == not shares_no_number(batches, unused)

  var runs = copy unused
  for at, sent in batches {
    invariant every number: Sequence {
      times_in(runs, number) == times_kept(batches[..at], number) + times_in(unused, number)
    }

    runs.extend(sent.runs)
  }

  runs.sort_by_int(run => run.first)
  proof neighbors_show_overlap(runs)
  any i in 1..runs.size { runs[i - 1].last >= runs[i].first }
}

// Once runs are sorted, a number is in two of them exactly when two neighbors overlap.
proof fn neighbors_show_overlap(runs: [Run]) {
  require every i in 1..runs.size { runs[i - 1].first <= runs[i].first }
  claim if every i in 1..runs.size { runs[i - 1].last < runs[i].first } {
    every number: Sequence { times_in(runs, number) <= 1 }
  }

  claim every i in 1..runs.size {
    if runs[i - 1].last >= runs[i].first { times_in(runs, runs[i].first) >= 2 }
  }
}

// For a saved file, whose references only have to differ byte for byte.
pub fn repeats_exact_reference(batches: [SentBatch]) -> Bool {
  claim result == not shares_no_exact_reference(batches)

  references = batches.filter_map(sent => sent.reference)
  Set.of(references).size < references.size
}

pub spec fn SentBatch.has_matching_reference(self, reference: Str) -> Bool {
  @reference is some(own) and match_key(own) == match_key(reference)
}

// For a new batch. Returns the index of the earliest sent one whose reference matches.
pub fn find_matching_reference(batches: [SentBatch], reference: Reference) -> Size? {
  claim (result is none) == batches.all(sent => not sent.has_matching_reference(reference))
  claim if result is some(at) {
    at < batches.size
      and batches[at].has_matching_reference(reference)
      and batches[..at].all(sent => not sent.has_matching_reference(reference))
  }

  key = match_key(reference)
  batches.find_where(sent => sent.reference is some(own) and match_key(own) == key)
}
