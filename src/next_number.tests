// The menu's `next`.
import server/scenarios { read_file, start_command }
import ./helpers {
  answer, arguments, days_of, earlier_batch, leave_reserved, listed, next_question, reply_to,
  run_session, runs_in, send, set_for_acme, with_acme,
}

test "numbers carry on from the one that's set, and those passed over aren't sent" with scenarios {
  expected = """
    Batches settling on 2027-01-07:
    12345678 Acme: 250 numbers sent
      Batch 1: 250 numbers, as payroll.ach
        123456780004500 to 123456780004749
    """
  with_acme(() => {
    first = start_command(arguments())
    answer(first, "next\n", next_question)
    answer(first, "123456780004500\n", "Acme's numbers carry on from 123456780004500.\nOriginator:")
    first.signal(:kill)
    expect first.wait_for_exit(5s) is not none

    output = run_session("12345678\n250 as payroll.ach\ny\n").stdout
    expect output.contains("Acme has 9,999,999 numbers left for 2027-01-07.")
    expect runs_in(output) == ["123456780004500 to 123456780004749"]
    expect runs_in(reply_to("1")) == ["123456780004750"]

    expect days_of("123456780004499") == ["It isn't sent or reserved."]
    expect days_of("123456780004500") == ["2027-01-07: entry 1 of 250 in batch 1, as payroll.ach"]
    expect listed() == expected
  })
}

test "a batch wraps from the number that's set, and abandoning it keeps the setting"
    with scenarios {
  with_acme(() => {
    set_for_acme("123456789999998")
    expect runs_in(reply_to("5"))
      == ["123456789999998 to 123456789999999", "123456780000001 to 123456780000003"]
    expect runs_in(reply_to("1")) == ["123456789999998"]
  })
}

test "a slip can be put right, and no other originator changes" with scenarios {
  bolt_file = "data/87654321/originator.json"
  with_acme(() => {
    _ = run_session("add\n87654321\nBolt\n")
    before = read_file(bolt_file)
    set_for_acme("123456780450000")
    set_for_acme("123456780045000")
    expect send(2) == ["123456780045000 to 123456780045001"]
    expect read_file(bolt_file) == before
    expect runs_in(run_session("87654321\n1\n").stdout) == ["876543210000001"]
  })
}

test "the number that's set is for every settlement day" with scenarios {
  with_acme(() => {
    _ = send(10)
    set_for_acme("123456780000500")
    expect send(3, day: 8) == ["123456780000500 to 123456780000502"]
    output = run_session("12345678\n2\n").stdout
    expect output.contains("Acme has 9,999,989 numbers left for 2027-01-07.")
    expect runs_in(output) == ["123456780000503 to 123456780000504"]
  })
}

test "an earlier batch keeps its numbers, and settling it keeps the setting" with scenarios {
  (reply, number, place, next) = each(
    ("sent", "123456780004500", "2027-01-07: entry 100 of 250 in batch 1", "123456780004500"),
    ("sent", "123456780000001", "2027-01-07: entry 100 of 250 in batch 1", "123456780000251"),
    ("abandon", "123456780004500", "It isn't sent or reserved.", "123456780004500"),
    ("abandon", "123456780000100", "It isn't sent or reserved.", "123456780000100"),
  )
  with_acme(() => {
    leave_reserved()
    before = listed()
    set_for_acme("123456780450000")
    set_for_acme(number)
    expect listed() == before
    expect days_of("123456780000100") == ["2027-01-07: entry 100 of 250 in the reserved batch"]

    expect run_session("12345678\n{reply}\n").stdout.contains(earlier_batch)
    expect days_of("123456780000100") == [place]
    expect send(1) == [next]
  })
}

test "a bad next number gets its hint and the question, and sets nothing" with scenarios {
  typed = concat([
    "next\n4500\n12345678 0004500\n12345678+004500\n",
    [0xff],
    "\n123456780000000\n999999990000000\n999999990000001\n\n",
  ])
  expected = "{next_question}A trace number is exactly fifteen digits.\n".repeat(4)
    + "{next_question}A sequence number is from 0000001 to 9999999.\n".repeat(2)
    + "{next_question}No originator has the prefix 99999999.\n{next_question}Originator:"
  with_acme(() => {
    expect run_session(typed).stdout.contains(expected)
    expect send(1) == ["123456780000001"]
  })
}
