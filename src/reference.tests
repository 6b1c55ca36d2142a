// What's done with the reference that a clerk gives a batch.
import server/scenarios
import ./helpers {
  listed, read_acme_file, repeat_refusal, reply_to, run_session, runs_in, with_acme,
}

test "a reference is saved with its reservation" with scenarios {
  reference = each("late run.ach", `"A\B" {C}`, "Ærø 銀行 🏦", "null")
  with_acme(() => {
    expect run_session("12345678\n5 as {reference} \n").exit_code == 1
    expected = "Still reserved: 5 numbers for Acme, settling on 2027-01-07, as {reference}:\n"
    expect run_session("12345678\n", day: 8).stdout.contains(expected)
  })
}

test "a reference that was sent that day is refused, and no other is" with scenarios {
  with_acme(() => {
    _ = run_session("12345678\n250 as payroll.ach\ny\n")
    before = read_acme_file()
    output = run_session("12345678\n3 as payroll.ach\n12345678\n9999999 as payroll.ach\n").stdout
    refusal = "Refused: payroll.ach is already batch 1 of 2027-01-07. None were issued.\n"
    expect output.count("\n{refusal}Originator:") == 2
    expect runs_in(output).is_empty() and read_acme_file() == before

    for reply in ["n", "y"] {
      shown = runs_in(run_session("12345678\n3 as Payroll.ach\n{reply}\n").stdout)
      expect shown == ["123456780000251 to 123456780000253"]
    }

    next_day = runs_in(run_session("12345678\n3 as payroll.ach\n", day: 8).stdout)
    expect next_day == ["123456780000254 to 123456780000256"]
  })
}

test "a reference is refused however its accents and invisible characters are typed"
    with scenarios {
  with_acme(() => {
    _ = run_session("12345678\n3 as caf\u{e9}.ach\ny\n")
    for same in ["cafe\u{301}.ach", "caf\u{e9}.ach\u{200b}", "\u{feff}cafe\u{200b}\u{301}.ach"] {
      expect reply_to("3 as {same}") == repeat_refusal(same, 1)
    }

    for other in ["cafe.ach", "Caf\u{e9}.ach"] {
      expect runs_in(reply_to("3 as {other}")) == ["123456780000004 to 123456780000006"]
    }

    _ = run_session("12345678\n3 as cafe\u{301}.ach\ny\n", day: 8)
    expect listed(day: 8).contains("  Batch 1: 3 numbers, as cafe\u{301}.ach\n")
  })
}
