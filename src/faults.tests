// Kills, power cuts, failing disks and lost output.
import io
import tasks
import server/scenarios {
  check_all_or_nothing, power_loss, run_command, set_disk_fault, start_command, write_file,
}
import ./helpers {
  acme_file, acme_folder, acme_unreadable, add_acme, answer, arguments, format_1_after_sending,
  leave_reserved, listed, next_question, numbers_in, on_new_machine, read_acme_file,
  record_reserved, run_session, runs_in, send, set_for_acme, with_acme, write_acme_file,
}

// ---- Adding an originator

test "an originator that can't be saved is an error" with scenarios {
  on_new_machine(() => {
    set_disk_fault(:full)
    result = run_session(add_acme)
    expect result.exit_code == 1 and result.stderr.contains("data/.adding-12345678")
    expect not result.stdout.contains("Added")
  })
}

test "whatever fails, adding an originator is all or nothing" with scenarios {
  on_new_machine(() => {
    check_all_or_nothing(arguments(), input: add_acme, reads: [arguments()])
  })
}

test "whatever fails in an add, a batch that's then sent survives a power cut" with scenarios {
  on_new_machine(() => {
    _ = simulate(() => run_session(add_acme))
    sent = send(1)

    power_loss()
    expect run_session(add_acme).stdout.contains("Added") == sent.is_empty()
    expect send(1) == ["12345678000000{sent.size + 1}"]
  })
}

test "whatever fails in the very first session, later batches survive a power cut" with scenarios {
  command = "HOME=/ann --day 2027-01-07"
  on_new_machine(() => {
    write_file("/ann/.profile", "")
    _ = simulate(() => run_command(command, input: add_acme))
    input = "{add_acme}12345678\n1\ny\n"
    expect runs_in(run_command(command, input: input).stdout) == ["123456780000001"]

    power_loss()
    expect runs_in(run_command(command, input: input).stdout) == ["123456780000002"]
  })
}

test "whatever fails while clerks add one prefix at once, no batch is forgotten" with scenarios {
  on_new_machine(() => {
    outputs = simulate(() => tasks.map(["Acme", "Bolt"], name => {
      run_session("add\n12345678\n{name}\n12345678\n1\ny\n").stdout
    }))

    expect outputs.count(output => output.contains("Added")) <= 1

    output = run_session("{add_acme}12345678\nsent\n\n12345678\n1\ny\n").stdout
    next = numbers_in(output).last() else panic("a batch is issued")
    expect outputs.all(earlier => numbers_in(earlier).all(number => number < next))
  })
}

// ---- Issuing a batch

test "a batch that can't be saved isn't shown" with scenarios {
  with_acme(() => {
    session = start_command(arguments())
    answer(session, "12345678\n", "Batch size")
    set_disk_fault(:full)
    session.type_text("3\ny\n")
    expect session.wait_for_exit(5s) == 1 and session.stderr().contains(acme_file.display())
    expect runs_in(session.stdout()).is_empty()
  })
}

test "an answer that can't be saved is an error, and the batch stays reserved" with scenarios {
  reply = each("y\n", "n\n")
  with_acme(() => {
    session = start_command(arguments())
    answer(session, "12345678\n3\n", "[y/n]")
    set_disk_fault(:full)
    session.type_text(reply)
    expect session.wait_for_exit(5s) == 1 and session.stdout().ends_with("[y/n]\n")

    set_disk_fault(:ok)
    expect record_reserved() == ["123456780000001 to 123456780000003"]
  })
}

test "a batch isn't recorded if its numbers couldn't be shown" with scenarios {
  with_acme(() => {
    session = start_command(arguments())
    answer(session, "12345678\n", "Batch size")
    session.close_output()
    session.type_text("3\ny\n")
    expect session.wait_for_exit(5s) == 1
    expect record_reserved() == ["123456780000001 to 123456780000003"]
  })
}

const wrapped_batch: List<Text> = ["123456789999999", "123456780000001 to 123456780000002"]

test "whatever fails, numbers that were shown aren't issued again" with scenarios {
  with_acme(() => {
    _ = send(9_999_998, day: 6)
    output = simulate(() => run_session("12345678\n3\ny\n")).stdout
    resumed = record_reserved()
    expect resumed.is_empty() or resumed == wrapped_batch
    expect resumed.is_empty() or not output.contains("Recorded")

    power_loss()
    next = send(1)
    was_shown = not runs_in(output).is_empty() or not resumed.is_empty()
    expect next == if was_shown { ["123456780000003"] } else { ["123456789999999"] }
  })
}

test "whatever fails, an abandoned batch is released in full or stays reserved" with scenarios {
  with_acme(() => {
    _ = send(9_999_998, day: 6)
    output = simulate(() => run_session("12345678\n3\nn\n")).stdout
    resumed = runs_in(run_session("12345678\nabandon\n").stdout)
    expect resumed.is_empty() or (resumed == wrapped_batch and not output.contains("Abandoned"))
    expect send(3) == wrapped_batch
  })
}

test "a batch that's shown again after a crash survives a power cut" with scenarios {
  with_acme(() => {
    _ = simulate(() => run_session("12345678\n3\n"))
    shown = runs_in(run_session("12345678\n").stdout)
    power_loss()
    expect record_reserved() == shown
  })
}

test "whatever fails while clerks work at once, no number is in two batches" with scenarios {
  with_acme(() => {
    outputs = simulate(() => tasks.map([1, 2], size => run_session("12345678\n{size}\ny\n").stdout))

    // A batch that was left reserved is shown again, so each one is counted only once.
    var batches = Set.of(outputs.map(output => numbers_in(output)))
    batches.add(numbers_in(run_session("12345678\nsent\n").stdout))
    power_loss()
    batches.add(numbers_in(run_session("12345678\n3\ny\n").stdout))

    issued = batches.keys().flat_map(batch => copy batch)
    expect issued.size >= 3 and issued.sorted() == List.filled_by(issued.size, at => at + 1)
  })
}

test "whatever fails while clerks work at once, a reference is only sent once" with scenarios {
  input = "12345678\n2 as payroll.ach\ny\n"
  with_acme(() => {
    var outputs = simulate(() => tasks.map_index(2, _ => run_session(input).stdout))
    _ = record_reserved()
    power_loss()
    outputs.push(run_session(input).stdout)
    expect outputs.count(output => output.contains("Recorded")) <= 1
    expect send(1) == ["123456780000003"]
  })
}

// ---- Finding and listing

test "whatever fails, what a list has shown survives a power cut" with scenarios {
  with_acme(() => {
    output = simulate(() => run_session("12345678\n3 as a.ach\ny\n")).stdout
    shown = listed()
    expect runs_in(output).is_empty() or runs_in(shown) == runs_in(output)
    expect not output.contains("Recorded") or shown.contains("Batch 1: 3 numbers, as a.ach")
    power_loss()
    expect listed() == shown
  })
}

test "whatever fails, finding and listing change nothing that's saved" with scenarios {
  on_new_machine(() => {
    write_acme_file(format_1_after_sending)
    _ = simulate(() => run_session("find\n123456780000290\n000000420000001\n\nlist\n\n"))
    expect io.list_names("data") == ["12345678"] and io.list_names(acme_folder).size == 1
    expect read_acme_file() == format_1_after_sending
  })
}

// ---- Setting the next number

test "a next number that can't be saved is an error, and not an unreadable file" with scenarios {
  with_acme(() => {
    set_disk_fault(:full)
    result = run_session("next\n123456780004500\nquit\n")
    expect result.exit_code == 1 and result.stderr.contains(acme_file.display())
    expect result.stdout.ends_with(next_question)
  })
}

test "whatever fails, a number that's said to be set survives a power cut" with scenarios {
  is_reserved = each(false, true)
  with_acme(() => {
    if is_reserved { leave_reserved() } else { _ = send(250) }
    output = simulate(() => run_session("next\n123456780004500\n")).stdout
    power_loss()
    _ = record_reserved()
    expect runs_in(listed()) == ["123456780000001 to 123456780000250"]

    next = send(1)
    if output.contains("carry on from") {
      expect next == ["123456780004500"]
    } else if output.contains(acme_unreadable) {
      expect next == ["123456780000251"]
    } else {
      expect next == ["123456780004500"] or next == ["123456780000251"]
    }
  })
}

test "whatever fails as an earlier batch is settled, the setting is kept" with scenarios {
  reply = each("sent", "abandon")
  with_acme(() => {
    leave_reserved()
    set_for_acme("123456780004500")
    _ = simulate(() => run_session("12345678\n{reply}\n"))
    power_loss()
    _ = record_reserved()
    expect send(1) == ["123456780004500"]
  })
}
