// The menu's `list`.
import time
import server/scenarios { move_clock, run_command, start_command }
import ./helpers { answer, listed, on_new_machine, send_for_acme_and_bolt, with_acme }

test "a day's list has each originator's recorded batches, in the menu's order" with scenarios {
  expected = """
    Batches settling on 2027-01-07:
    00000042 Bolt: 1 number sent
      Batch 1: 1 number, as payroll.ach
        000000420000001
    12345678 Acme: 290 numbers sent
      Batch 1: 250 numbers, as payroll.ach
        123456780000001 to 123456780000250
      Batch 2: 40 numbers
        123456780000251 to 123456780000290
    """
  with_acme(() => {
    send_for_acme_and_bolt()
    expect listed() == expected and listed(" 2027-01-07 ", day: 20) == expected
  })
}

test "a bad day gets the hint and the question, and an empty day says None" with scenarios {
  bad = each(concat(["2027-02-30"]), concat(["2027-2-1"]), concat(["today"]), concat([[0xff]]))
  with_acme(() => {
    send_for_acme_and_bolt()
    result = run_command("--data data --day 2027-02-01", input: concat(["list\n", bad, "\n\n"]))
    expected = """
      Settlement day (blank for 2027-02-01):
      A settlement day is a date like 2027-01-07.
      Settlement day (blank for 2027-02-01):
      Batches settling on 2027-02-01:
      None.
      Originator:
      """
    expect result.stdout.contains(expected)
  })
}

test "a blank day is the one that the question named, even after midnight" with scenarios {
  on_new_machine(() => {
    session = start_command("TZ=UTC0 --data data")
    today = time.date(Clock.now())
    answer(session, "list\n", "(blank for {today}):")
    move_clock(24h)
    answer(session, "\n", "Batches settling on {today}:\nNone.\n")
    tomorrow = today.plus_days(1) else panic("that's a date")
    answer(session, "list\n", "(blank for {tomorrow}):")
  })
}
