fn run(first: Sequence, last: Sequence) -> Run { Run { first, last } }

test "a batch starts at the counter" {
  var pool = Pool.full()
  expect pool.draw(1, 3) == [run(1, 3)]
  expect pool.draw(10, 1) == [run(10, 10)]
  expect pool.runs == [run(4, 9), run(11, 9_999_999)]
  expect pool.size() == 9_999_995
}

test "a batch wraps at the end, and skips what's used" {
  var pool = Pool.full()
  _ = pool.draw(3, 2)
  expect pool.draw(9_999_998, 6) == [run(9_999_998, 9_999_999), run(1, 2), run(5, 6)]
}

test "one batch can take the whole day" {
  var pool = Pool.full()
  expect pool.draw(500, 9_999_999) == [run(500, 9_999_999), run(1, 499)]
  expect pool.size() == 0
}

// The numbers on each side of the wrap.
const edges: List<Sequence> = [1, 2, 3, 4, 9_999_996, 9_999_997, 9_999_998, 9_999_999]

fn numbers_in(runs: [Run]) -> List<Sequence> {
  var numbers = List<Sequence>()
  for part in runs {
    for number in part.first..=part.last { numbers.push(number) }
  }

  numbers
}

fn pool_of(numbers: [Sequence]) -> Pool {
  require every i in 1..numbers.size { numbers[i - 1] < numbers[i] }

  var runs = List<Run>()
  for number in numbers {
    if runs.last() is some(previous) and previous.last + 1 == number {
      runs[runs.size - 1].last = number
    } else {
      runs.push(run(number, number))
    }
  }

  Pool { runs }
}

test "every draw from every small pool matches a plain list" {
  for chosen in 0..(1 << edges.size) {
    var unused = List<Sequence>()
    for at, number in edges {
      if ((chosen >> at) & 1) == 1 { unused.push(number) }
    }

    for counter in edges {
      in_turn = unused.filter(n => n >= counter) + unused.filter(n => n < counter)
      for size in 1..=unused.size {
        var pool = pool_of(unused)
        expect numbers_in(pool.draw(counter, size)) == in_turn[..size]
        expect numbers_in(pool.runs) == in_turn[size..].sorted()
      }
    }
  }
}
