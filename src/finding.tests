// The menu's `find`.
import server/scenarios
import ./helpers {
  days_of, find_question, found_for, listed, run_session, send, send_for_acme_and_bolt, with_acme,
}

test "find answers until a blank, whatever the session's day is" with scenarios {
  cases = [
    (
      "123456780000250",
      "123456780000250 belongs to Acme.\n  2027-01-07: entry 250 of 250 in batch 1, as payroll.ach",
    ),
    ("123456780000251", "123456780000251 belongs to Acme.\n  2027-01-07: entry 1 of 40 in batch 2"),
    ("123456780000291", "123456780000291 belongs to Acme.\n  It isn't sent or reserved."),
    ("123456780000000", "123456780000000 belongs to Acme.\n  It isn't sent or reserved."),
    ("999999990000001", "No originator has the prefix 99999999."),
    ("12345678", "A trace number is exactly fifteen digits."),
    (" 876543210000001 ", "876543210000001 belongs to Cole.\n  It isn't sent or reserved."),
  ]
  with_acme(() => {
    send_for_acme_and_bolt()
    expect found_for(cases.map(case => case.0), day: 31) == cases.map(case => "{case.1}")

    output = run_session(concat(["find\n", [0xff], "\n"])).stdout
    expect output.ends_with("A trace number is exactly fifteen digits.\n{find_question}")
  })
}

test "a number is found on each of its days, and entries count across a wrap" with scenarios {
  expected = """
    Batches settling on 2027-01-07:
    12345678 Acme: 22 numbers sent
      Batch 1: 10 numbers
        123456780000001 to 123456780000010
      Batch 2: 12 numbers, as wrap.ach
        123456789999995 to 123456789999999
        123456780000011 to 123456780000017
    """
  with_acme(() => {
    _ = send(10)
    _ = send(9_999_984, day: 8)
    _ = run_session("12345678\n12 as wrap.ach\ny\n")
    expect listed() == expected
    expect days_of("123456780000012") == [
      "2027-01-08: entry 2 of 9,999,984 in batch 1",
      "2027-01-07: entry 7 of 12 in batch 2, as wrap.ach",
    ]
    expect days_of("123456780001012") == ["2027-01-08: entry 1,002 of 9,999,984 in batch 1"]
  })
}
