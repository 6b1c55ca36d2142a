// What happens when a clerk picks an originator.
import time
import server/scenarios { move_clock, run_command, start_command }
import ./helpers {
  answer, arguments, days_of, earlier_batch, leave_reserved, listed, read_acme_file,
  record_reserved, repeat_refusal, reply_to, run_session, runs_in, send, size_question, with_acme,
}

// ---- A new batch

test "a batch is shown and recorded, and the next session carries on from it" with scenarios {
  with_acme(() => {
    expected = """
      Your choice:
      Acme has 9,999,999 numbers left for 2027-01-07.
      Batch size, like 250 or 250 as payroll.ach (blank to go back):
      Reserved 3 numbers for Acme, settling on 2027-01-07:
        123456780000001 to 123456780000003
      Record this batch as sent? (n abandons it) [y/n]
      Recorded 3 numbers as sent.
      Originator:
      """
    expect run_session("12345678\n3\ny\n").stdout.contains(expected)
    expect send(1) == ["123456780000004"]
  })
}

test "an abandoned batch's numbers are issued again" with scenarios {
  with_acme(() => {
    output = run_session("12345678\n3\n\nmaybe\nNo\n").stdout
    expect output.count("Type y or n.") == 2
    expect output.contains("Abandoned the batch, and released 3 numbers.")
    expect send(2) == ["123456780000001 to 123456780000002"]
  })
}

test "a batch that was just reserved takes y or n, and not sent or abandon" with scenarios {
  with_acme(() => {
    output = run_session("12345678\n3\nsent\nabandon\ny\nquit\n").stdout
    expect output.contains("\nReserved 3 numbers for Acme, settling on 2027-01-07:\n")
    expect output.count("Type y or n.") == 2 and output.contains("Recorded 3 numbers as sent.")
    expect runs_in(output) == ["123456780000001 to 123456780000003"]
  })
}

test "the sequence wraps, and skips the numbers used that day" with scenarios {
  with_acme(() => {
    _ = send(10)
    _ = send(9_999_988, day: 8)
    expect send(4) == ["123456789999999", "123456780000011 to 123456780000013"]
  })
}

test "each originator has its own numbers" with scenarios {
  with_acme(() => {
    output = run_session("add\n00000042\nBolt\n00000042\n1\ny\n").stdout
    expect output.contains("\n  000000420000001\n")
    expect send(1) == ["123456780000001"]
  })
}

test "without --day, a batch settles on the local date when it's reserved" with scenarios {
  with_acme(() => {
    session = start_command("TZ=KIRI-14 --data data")
    today = time.date(Clock.now() + 14h)
    answer(session, "12345678\n", "left for {today}")

    // The batch keeps its day, however long the clerk then takes to record it.
    move_clock(24h)
    tomorrow = today.plus_days(1) else panic("that's a date")
    answer(session, "3\n", "settling on {tomorrow}")
    move_clock(24h)
    answer(session, "y\n", "Recorded")

    output = run_command("--data data --day {tomorrow}", input: "12345678\n").stdout
    expect output.contains("9,999,996 numbers left")
  })
}

test "without --day, a reference that was sent before midnight is accepted after it"
    with scenarios {
  with_acme(() => {
    last_minute = time.parse("2027-01-07T23:59:00Z") else panic("that's a time")
    move_clock(last_minute - Clock.now())
    session = start_command("TZ=UTC0 --data data")
    answer(session, "12345678\n3 as p.ach\ny\n12345678\n", "9,999,996 numbers left for 2027-01-07.")

    move_clock(2m)
    answer(session, "3 as p.ach\n", "2027-01-08, as p.ach:\n  123456780000004 to 123456780000006\n")
    answer(session, "y\n", "Recorded 3 numbers")
    expect days_of("123456780000004") == ["2027-01-08: entry 1 of 3 in batch 1, as p.ach"]
  })
}

// ---- Bad answers and refusals

test "a size that isn't a count is asked for again" with scenarios {
  with_acme(() => {
    output = run_session("12345678\n0\n-1\n1.5\nten\n99999999999999999999\n\n").stdout
    expect output.count("A batch size is a whole number") == 5 and runs_in(output).is_empty()
  })
}

test "a bad size or reference gets its own hint, and the question again" with scenarios {
  with_acme(() => {
    typed = "12345678\n250 payroll.ach\n1 000\n0 as x\n250 as\n2  AS  same as before\n"
    expected = "{size_question}A batch size is a whole number from 1 to 9999999.\n".repeat(3)
      + "{size_question}A reference can't be blank or have control characters.\n"
      + "{size_question}Reserved 2 numbers for Acme, settling on 2027-01-07, as same as before:\n"
    expect run_session(typed).stdout.contains(expected)
  })
}

test "a batch that's too large is refused, and changes nothing" with scenarios {
  with_acme(() => {
    _ = send(9_999_997)
    before = read_acme_file()
    output = run_session("12345678\n3\n").stdout
    expect output.contains("Refused: that's more than the 2 numbers left for 2027-01-07.")
    expect runs_in(output).is_empty() and read_acme_file() == before
    expect send(2) == ["123456789999998 to 123456789999999"]
  })
}

fn prefix_refusal(digits: Str) -> Text {
  "Refused: {digits} looks like a routing prefix. None were issued."
}

test "a script that's out of step doesn't have a prefix recorded as a size" with scenarios {
  with_acme(() => {
    _ = run_session("add\n01100001\nBolt\n")
    result = run_session("12345678\n250 as \ny\n01100001\n100\ny\nquit\n")
    expected = "A reference can't be blank or have control characters.\n{size_question}"
      + "A batch size is a whole number from 1 to 9999999.\n{size_question}"
      + "{prefix_refusal("01100001")}\nOriginator:\n"
    expect result.stdout.contains(expected) and result.exit_code == 0
    expect listed() == "Batches settling on 2027-01-07:\nNone."
    expect send(1) == ["123456780000001"]
  })
}

test "only a size of eight digits that starts with 0 is refused as a prefix" with scenarios {
  with_acme(() => {
    expect reply_to("00000250 as p.ach") == prefix_refusal("00000250")
    expect reply_to("00000000") == prefix_refusal("00000000")
    expect reply_to("87654321")
      == "Refused: that's more than the 9,999,999 numbers left for 2027-01-07. None were issued."
    for size in ["0000250", "000000250"] {
      expect runs_in(reply_to(size)) == ["123456780000001 to 123456780000250"]
    }
  })
}

test "a batch is refused as a prefix first, then for its reference, and then for its size"
    with scenarios {
  with_acme(() => {
    _ = run_session("12345678\n9999999 as p.ach\ny\n")
    expect reply_to("01100001 as p.ach") == prefix_refusal("01100001")
    expect reply_to("87654321 as p.ach") == repeat_refusal("p.ach", 1)
    expect reply_to("1 as q.ach")
      == "Refused: that's more than the 0 numbers left for 2027-01-07. None were issued."
  })
}

// ---- A batch that an earlier session left

test "a batch with no answer stays reserved for its own day" (is_sent: Bool) with scenarios {
  with_acme(() => {
    left = run_session("12345678\n3\n")
    expect left.exit_code == 1 and left.stderr.contains("the batch is still reserved")

    reply = if is_sent { "sent" } else { "abandon" }
    output = run_session("12345678\n{reply}\n", day: 8).stdout
    expect output.contains("Acme (batch reserved)") and output.contains("settling on 2027-01-07")
    expect runs_in(output) == ["123456780000001 to 123456780000003"]
    expect send(9_999_997).is_empty() == is_sent
  })
}

test "with plain lines, Ctrl-C's signal ends a session silently, and its batch stays reserved"
    with scenarios {
  with_acme(() => {
    session = start_command(arguments())
    answer(session, "12345678\n3\n", "[y/n]")
    session.signal(:int)
    expect session.wait_for_exit(5s) == 130
    expect session.stdout().ends_with("[y/n]\n") and session.stderr() == ""

    expect run_session("quit\n").stdout.contains("\n  12345678  Acme (batch reserved)\n")
    expect record_reserved() == ["123456780000001 to 123456780000003"]
    expect send(1) == ["123456780000004"]
  })
}

test "answers that were meant for a new batch don't settle an earlier one" with scenarios {
  reply = each("y", "n")
  with_acme(() => {
    leave_reserved()
    result = run_session("12345678\n40\n{reply}\nquit\n")
    expect run_session("quit\n").stdout.contains("Acme (batch reserved)")
    expect result.exit_code == 1 and result.stdout.contains(earlier_batch)
    expect result.stdout.count("Type sent or abandon.\n") == 3
    expect not result.stdout.contains(each("\nReserved", "\nRecorded", "\nAbandoned"))
  })
}

test "an earlier batch is recorded after the word sent, and a new one after y" with scenarios {
  with_acme(() => {
    leave_reserved()
    result = run_session("12345678\n\nyes\ns\n SENT \n12345678\n40\ny\nquit\n")
    (before, after) = result.stdout.cut_text("Recorded 250 numbers as sent.\n")
    rest = after else panic("the earlier batch is recorded")
    expect before.count("Type sent or abandon.\n") == 3 and result.exit_code == 0
    expect runs_in(rest) == ["123456780000251 to 123456780000290"]
    expect rest.contains("Recorded 40 numbers as sent.")
  })
}

test "an earlier batch is released after the word abandon, even on another day" with scenarios {
  with_acme(() => {
    leave_reserved()
    reply = each("abandon", "\tAbanDON \r")
    output = run_session("12345678\n{reply}\n12345678\n1\ny\nquit\n", day: 8).stdout
    expect output.contains("{earlier_batch}Abandoned the batch, and released 250 numbers.\n")
    expect output.contains("settling on 2027-01-08:\n  123456780000001\n")
    expect output.contains("Recorded 1 number as sent.")
  })
}

test "any other answer about an earlier batch gets the hint and the question" with scenarios {
  reply = each("no", "a", "sen", "sent it", "not sent", "abandoned", "sent abandon", "ſent")
  with_acme(() => {
    leave_reserved()
    before = read_acme_file()
    result = run_session(concat(["12345678\n{reply}\nsent", [0xff], "\n"]))
    again = "Type sent or abandon.\nType sent to record this batch, or abandon to release it:\n"
    expect result.stdout.ends_with("{earlier_batch}{again}{again}")
    expect result.exit_code == 1 and read_acme_file() == before
  })
}
