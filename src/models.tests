// Drawn sessions, compared with plain models that share no code with the program.
import server/scenarios { write_file }
import ./helpers {
  format_1_nearly_used_up, found_for, listed, numbers_in, on_new_machine, run_session, set_for_acme,
  write_acme_file,
}

type SmallSize = Int where 1 <= it <= 5

// Both days have just these numbers left, so that a few small batches wrap and use them up.
const leftovers: List<Int> = [1, 2, 3, 4, 7, 500, 501, 9_999_997, 9_999_998, 9_999_999]

// ---- Which numbers each batch gets

// Next numbers to set, both used and unused.
const starts: List<Int> = [1, 3, 5, 501, 502, 9_999_999]

type Verdict = sent | abandoned | unanswered

type Start = Int where 0 <= it < starts.size

data Visit {
  is_second_originator: Bool,
  is_second_day: Bool,
  size: SmallSize,
  verdict: Verdict,
  set_before: Start?,
  set_while_reserved: Start?,
}

type Visits = List<Visit> where it.size <= 16

test "sessions agree with a plain list of used numbers" (visits: Visits) with scenarios {
  prefixes = ["12345678", "00000042"]
  on_new_machine(() => {
    for prefix in prefixes {
      write_file("data/{prefix}/originator.json", format_1_nearly_used_up(prefix))
    }

    var used = List<(Int, Int, Int)>(), latest = [499, 499]
    for visit in visits {
      who = if visit.is_second_originator { 1 } else { 0 }
      prefix = prefixes[who]
      day = if visit.is_second_day { 8 } else { 7 }
      if visit.set_before is some(start) {
        set_for_acme("{prefix}{starts[start].zero_pad(7)}")
        latest[who] = starts[start] - 1
      }

      unused = leftovers.filter(number => not used.has((who, day, number)))
      in_turn = unused.filter(n => n > latest[who]) + unused.filter(n => n <= latest[who])
      reply = match visit.verdict {
        :sent => "y\n"
        :abandoned => "n\n"
        :unanswered => ""
      }

      output = run_session("{prefix}\n{visit.size}\n{reply}", day).stdout

      if visit.size > unused.size {
        expect output.contains("Refused") and numbers_in(output, prefix).is_empty()
        continue
      }

      batch = in_turn[..visit.size]
      expect numbers_in(output, prefix) == batch
      if visit.verdict is not :abandoned {
        for number in batch { used.push((who, day, number)) }
        latest[who] = batch[batch.size - 1]
      }

      if visit.verdict is :unanswered {
        if visit.set_while_reserved is some(start) {
          set_for_acme("{prefix}{starts[start].zero_pad(7)}")
          latest[who] = starts[start] - 1
        }

        expect numbers_in(run_session("{prefix}\nsent\n", day: 9).stdout, prefix) == batch
      }
    }
  })
}

// ---- What find and list say

type Label = payroll | vendors
data Order { is_second_day: Bool, size: SmallSize, label: Label?, is_sent: Bool }
type Orders = List<Order> where it.size <= 10

// A batch as its clerk saw it.
data Seen { day: Int, numbers: List<Int>, label: Label?, is_reserved: Bool }

fn Seen.ending(self) -> Text {
  if @label is some(label) { ", as {label.name}" } else { "" }
}

// The day's batches, each with the words that name it in a list and in an answer from `find`.
fn named(seen: [Seen], day: Int) -> List<(Text, Text, Seen)> {
  var batches = List<(Text, Text, Seen)>()
  for at, batch in seen.filter(batch => batch.day == day) {
    batches.push(
      if batch.is_reserved {
        ("Still reserved", "the reserved batch", batch)
      } else {
        ("Batch {at + 1}", "batch {at + 1}", batch)
      }
    )
  }

  batches
}

fn expect_list(seen: [Seen], day: Int) {
  batches = seen.filter(batch => batch.day == day)
  sent = 9_999_989 + batches.sum(batch => if batch.is_reserved { 0 } else { batch.numbers.size })
  output = listed(day: day)
  var expected: List<Text> = [
    "Batches settling on 2027-01-0{day}:",
    "12345678 Acme: {sent.with_commas()} numbers sent",
    "  Before batches were kept: 9,999,989 numbers",
  ]
  for (name, _, batch) in named(seen, day) {
    expected.push("  {name}: {batch.numbers.size.with_noun("number", "numbers")}{batch.ending()}")
  }

  expect output.lines().filter(line => not line.starts_with("    ")).join("\n")
    == expected.join("\n")
  expect numbers_in(output) == batches.flat_map(batch => copy batch.numbers)
}

fn expected_find(seen: [Seen], number: Int) -> Text {
  var lines = List<Text>()
  for day in [8, 7] {
    if not leftovers.has(number) { lines.push("2027-01-0{day}: sent before batches were kept") }
    for (_, name, batch) in named(seen, day) {
      at = batch.numbers.find(number) else continue
      lines.push("2027-01-0{day}: entry {at + 1} of {batch.numbers.size} in {name}{batch.ending()}")
    }
  }

  if lines.is_empty() { lines.push("It isn't sent or reserved.") }
  "12345678{number.zero_pad(7)} belongs to Acme.\n  {lines.join("\n  ")}"
}

test "find and list agree with what the clerks were shown" (orders: Orders, leaves_last: Bool)
    with scenarios {
  on_new_machine(() => {
    write_acme_file(format_1_nearly_used_up("12345678"))
    var seen = List<Seen>()
    for at, order in orders {
      day = if order.is_second_day { 8 } else { 7 }
      is_reserved = leaves_last and at == orders.size - 1
      typed = if order.label is some(label) {
        "{order.size} as {label.name}"
      } else {
        "{order.size}"
      }

      reply = if is_reserved { "" } else if order.is_sent { "y\n" } else { "n\n" }
      output = run_session("12345678\n{typed}\n{reply}", day).stdout

      numbers = numbers_in(output)
      earlier = seen.filter(batch => batch.day == day)
      if order.label is some(label)
          and earlier.find_where(batch => batch.label == label) is some(i) {
        expect output.contains("Refused: {label.name} is already batch {i + 1} of 2027-01-0{day}.")
        expect numbers.is_empty()
      } else if order.size + earlier.sum(batch => batch.numbers.size) <= leftovers.size {
        expect numbers.size == order.size
        if order.is_sent or is_reserved {
          seen.push(Seen { day, numbers, label: order.label, is_reserved })
        }
      }
    }

    for day in [7, 8] { expect_list(seen, day) }
    wanted = leftovers + [5, 6, 8, 499, 502, 9_999_996]
    typed_numbers = wanted.map(number => "12345678{number.zero_pad(7)}")
    expect found_for(typed_numbers.map(text => text[..])) == wanted.map(n => expected_find(seen, n))
  })
}
