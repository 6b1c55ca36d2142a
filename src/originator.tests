fn january(day: Int) -> Date { Date.of(2027, 1, day) else panic("that's a date") }

fn acme() -> Originator { Originator.new("12345678", "Acme") }

fn Originator.send(
  edit self,
  day: Int,
  size: BatchSize,
  reference: Reference? = none,
) -> List<(Int, Int)> {
  require @reserved is none and 1 <= day <= 31

  @reserve(Batch { day: january(day), size, reference })
  runs = @reserved_runs()
  @record()
  runs.map(run => (Int(run.first), Int(run.last)))
}

test "the counter carries on from batch to batch, and from day to day" {
  var sender = acme()
  expect sender.send(7, 3) == [(1, 3)]
  expect sender.send(7, 2) == [(4, 5)]
  expect sender.send(8, 1) == [(6, 6)]
  expect sender.left_on(january(7)) == 9_999_994
  expect sender.left_on(january(8)) == 9_999_998
}

test "an abandoned batch's numbers are issued again" {
  var sender = acme()
  sender.reserve(Batch { day: january(7), size: 5 })
  sender.release()
  expect sender.send(7, 2) == [(1, 2)]
}

test "a wrap skips that day's numbers, and no other day's" {
  var sender = acme()
  expect sender.send(7, 10) == [(1, 10)]
  expect sender.send(8, 9_999_987) == [(11, 9_999_997)]
  expect sender.send(7, 5) == [(9_999_998, 9_999_999), (11, 13)]
}

test "a batch that ends on the last number leaves the counter at the first" {
  var sender = acme()
  expect sender.send(7, 9_999_999) == [(1, 9_999_999)]
  expect sender.send(8, 1) == [(1, 1)]
}

test "a batch that doesn't fit is refused, and one that just fits isn't" {
  var sender = acme()
  expect sender.send(7, 10_000_000) fails TooLarge { day: january(7), left: 9_999_999 }
  _ = sender.send(7, 9_999_990)
  expect sender.send(7, each(10, Int.max_value())) fails TooLarge { day: january(7), left: 9 }
  expect sender.send(7, 9) == [(9_999_991, 9_999_999)]
  expect sender.send(7, 1) fails TooLarge { day: january(7), left: 0 }
}

test "each recorded batch is kept under its own day, and an abandoned one isn't" {
  var sender = acme()
  _ = sender.send(7, 10, "payroll.ach")
  _ = sender.send(8, 9_999_987)
  sender.reserve(Batch { day: january(7), size: 7, reference: "lost.ach" })
  sender.release()
  _ = sender.send(7, 5)

  wrapped = [Run { first: 9_999_998, last: 9_999_999 }, Run { first: 11, last: 13 }]
  expect sender.batches_on(january(7)) == [
    SentBatch { runs: [Run { first: 1, last: 10 }], reference: "payroll.ach" },
    SentBatch { runs: wrapped },
  ]
  expect sender.batches_on(january(8)).size == 1 and sender.batches_on(january(9)).is_empty()
}

test "a reference is refused on the day that it was sent, whatever the size" {
  var sender = acme()
  for reference in [none, none, some(Reference("a.ach"))] { _ = sender.send(7, 1, reference) }
  expect sender.send(7, each(1, 9_999_999), "a.ach") fails AlreadySent {
    day: january(7),
    reference: "a.ach",
    index: 2,
  }

  expect sender.send(8, 1, "a.ach") == [(4, 4)]
}

test "a reference that's all invisible matches another, but not a batch that has none" {
  var sender = acme()
  _ = sender.send(7, 1)
  _ = sender.send(7, 1, "\u{ad}")
  expect sender.send(7, 1, "\u{3164}") fails AlreadySent {
    day: january(7),
    reference: "\u{3164}",
    index: 1,
  }

  expect sender.send(7, 1) == [(3, 3)]
}

// Each row is a different letter, with two ways to type it.
table Letter | whole: Str | apart: Str {
  small_e    | "e"        | "e"
  capital_e  | "E"        | "E"
  cyrillic_e | "\u{435}"  | "\u{435}"
  wide_e     | "\u{ff45}" | "\u{ff45}"
  space      | " "        | " "
  acute      | "\u{e9}"   | "e\u{301}"
  two_marks  | "\u{1ec7}" | "e\u{302}\u{323}"
  angstrom   | "\u{c5}"   | "\u{212b}"
  hangul     | "\u{ac00}" | "\u{1100}\u{1161}"
}

table Invisible | text: Str {
  nothing       | ""
  zero_width    | "\u{200b}"
  soft_hyphen   | "\u{ad}"
  joiner        | "\u{34f}"
  filler        | "\u{3164}"
  variation     | "\u{fe0f}"
  tag           | "\u{e0041}"
}

type Letters = List<Letter> where it.size <= 2
data Spelling { letters: Letters, is_apart: Bool, invisible: Invisible }
type Spellings = List<Spelling> where it.size <= 12

// The invisible character follows every other, even between a letter and its accent.
fn Spelling.reference(self) -> Reference {
  parts = @letters.map(letter => if @is_apart { letter.apart } else { letter.whole })
  Reference("{parts.join("")}.ach".char_list().map(char => "{char}{@invisible.text}").join(""))
}

test "a reference is refused just when its letters were sent, however they're typed" (
  spellings: Spellings,
) {
  var sender = acme(), sent = List<Spelling>()
  for spelling in spellings {
    reference = spelling.reference()
    if sent.find_where(earlier => earlier.letters == spelling.letters) is some(index) {
      expect sender.send(7, 1, reference) fails AlreadySent { day: january(7), reference, index }
    } else {
      _ = sender.send(7, 1, reference)
      sent.push(spelling)
    }
  }

  expect sender.batches_on(january(7)).map(batch => batch.reference)
    == sent.map(spelling => some(spelling.reference()))
}

test "batches count on from a number that's set, and skip what their day has used" {
  var sender = acme()
  sender.set_next(500)
  expect sender.send(7, 3) == [(500, 502)]
  sender.set_next(499)
  expect sender.left_on(january(7)) == 9_999_996
  expect sender.send(7, 2) == [(499, 499), (503, 503)]
  sender.set_next(501)
  expect sender.send(8, 1) == [(501, 501)]
}

test "a reserved batch keeps its numbers, and the last number set outlasts it" (is_sent: Bool) {
  var sender = acme()
  sender.reserve(Batch { day: january(7), size: 5 })
  sender.set_next(900)
  sender.set_next(4)
  expect sender.reserved_runs() == [Run { first: 1, last: 5 }]

  if is_sent { sender.record() } else { sender.release() }
  expect sender.batches_on(january(7))
    == if is_sent { [SentBatch { runs: [Run { first: 1, last: 5 }] }] } else { [] }
  expect sender.send(8, 2) == [(4, 5)]
  expect sender.send(8, 1) == [(6, 6)]
}
