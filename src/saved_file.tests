// What a session reads back, whether this version saved it or an earlier one did.
import server/scenarios { run_command }
import ./helpers {
  days_of, format_1_after_sending, format_1_with_gaps, format_2_with_matches, listed,
  on_new_machine, read_acme_file, record_reserved, repeat_refusal, reply_to, run_session, send,
  with_acme, write_acme_file,
}

// ---- Today's files

test "an odd name or day is saved, and read back by the next session" with scenarios {
  (name, day) = each(
    (`"A\B" {C}`, "0000-01-01"),
    ("Ærø 銀行 🏦", "1969-12-31"),
    ("quit", "2028-02-29"),
    ("null", "9999-12-31"),
  )
  on_new_machine(() => {
    command = "--data data --day {day}"
    _ = run_command(command, input: "add\n12345678\n{name}\n12345678\n2\ny\n12345678\n1\n")
    output = run_session("12345678\nsent\n").stdout
    expect output.contains("for {name}, settling on {day}:\n  123456780000003\n")
    expect run_command(command, input: "12345678\n").stdout.contains("9,999,996 numbers left")
  })
}

test "a saved reservation keeps its numbers, and a saved setting follows it" with scenarios {
  with_acme(() => {
    write_acme_file(format_1_with_gaps.replace(`"counter":8`, `"counter":8,"next_counter":4500`))
    expect record_reserved() == ["123456780000008", "123456780000002 to 123456780000003"]
    expect send(1, day: 8) == ["123456780004500"]
  })
}

// ---- Earlier versions' files

// A reserved batch's numbers are worked out from the file, so later versions have to agree on them.
test "a saved reservation keeps its numbers" with scenarios {
  with_acme(() => {
    write_acme_file(format_1_with_gaps)
    expect record_reserved() == ["123456780000008", "123456780000002 to 123456780000003"]
  })
}

test "an earlier version's numbers are found, and its file is left as it is" with scenarios {
  on_new_machine(() => {
    write_acme_file(format_1_after_sending)
    expect days_of("123456780000100") == ["2027-01-07: sent before batches were kept"]
    expect days_of("123456780000290") == ["2027-01-07: entry 40 of 40 in the reserved batch"]
    expect days_of("123456780000000") == ["It isn't sent or reserved."]
    expect read_acme_file() == format_1_after_sending
  })
}

test "numbers that an earlier version recorded are listed before the kept batches" with scenarios {
  expected = """
    Batches settling on 2027-01-07:
    12345678 Acme: 290 numbers sent
      Before batches were kept: 250 numbers
      Batch 1: 40 numbers
        123456780000251 to 123456780000290
    """
  on_new_machine(() => {
    write_acme_file(format_1_after_sending)
    expect listed()
      == expected.replace("290 numbers", "250 numbers").replace("Batch 1", "Still reserved")
    expect read_acme_file() == format_1_after_sending
    _ = record_reserved()
    expect listed() == expected
  })
}

test "an earlier version's matching references are kept, and the first is named" with scenarios {
  expected = """
    Batches settling on 2027-01-07:
    12345678 Acme: 3 numbers sent
      Batch 1: 1 number, as caf\u{e9}.ach
        123456780000001
      Batch 2: 1 number, as cafe\u{301}.ach
        123456780000002
      Batch 3: 1 number, as caf\u{e9}.ach\u{200b}
        123456780000003
    """
  on_new_machine(() => {
    write_acme_file(format_2_with_matches)
    expect record_reserved() == ["123456780000003"]
    expect listed() == expected
    expect reply_to("1 as cafe\u{301}.ach") == repeat_refusal("cafe\u{301}.ach", 1)
    expect send(1) == ["123456780000004"]
  })
}
