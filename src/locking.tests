// Several sessions at once, and files that change while a session is working on them.
import io
import tasks
import server/scenarios { start_command }
import ./helpers {
  acme_file, acme_unreadable, add_acme, answer, arguments, days_of, format_1_nearly_used_up,
  format_1_with_gaps, listed, on_new_machine, read_acme_file, remove_acme_file, run_session,
  runs_in, send, set_next, with_acme, write_acme_file,
}

// ---- Holding an originator

const acme_in_use = "Another session is working on 12345678. Try again when it has finished."

test "a second clerk can't touch an open batch, but can serve another originator" with scenarios {
  with_acme(() => {
    first = start_command(arguments())
    answer(first, "12345678\n3\n", "[y/n]")

    output = run_session("12345678\nadd\n00000042\nBolt\n00000042\n1\ny\n").stdout
    expect output.contains("Another session is working on 12345678.")
    expect runs_in(output) == ["000000420000001"] and output.contains("Recorded 1 number as sent.")

    // The first clerk is back at the menu, which holds nobody up.
    answer(first, "y\n", "Your choice:")
    expect send(1) == ["123456780000004"]
    answer(first, "12345678\n1\n", "123456780000005")
  })
}

test "an originator is held from the size question until the clerk is back at the menu"
    with scenarios {
  ending = each("\n", "10000000\n", "3\nn\n")
  with_acme(() => {
    first = start_command(arguments())
    answer(first, "12345678\n", "Batch size")
    expect run_session("12345678\n").stdout.contains("Another session is working on 12345678.")

    answer(first, ending, "Your choice:")
    expect send(1) == ["123456780000001"]
  })
}

test "the next number isn't set while another session has the originator" with scenarios {
  with_acme(() => {
    first = start_command(arguments())
    answer(first, "12345678\n", "Batch size")
    expect set_next("123456780004500") == acme_in_use
    answer(first, "1\n", "\n  123456780000001\n")
  })
}

test "an originator that's held is in use, even if its file can't be read either" with scenarios {
  with_acme(() => {
    first = start_command(arguments())
    answer(first, "12345678\n", "Batch size")
    io.rename(acme_file, "elsewhere.json")

    expect set_next("123456780004500") == acme_in_use
    picked = run_session("12345678\n")
    expect picked.stdout.contains("\n{acme_in_use}\nOriginator:") and picked.exit_code == 0

    answer(first, "\n", "Your choice:")
    expect set_next("123456780004500") == acme_unreadable
    io.rename("elsewhere.json", acme_file)
    expect send(1) == ["123456780000001"]
  })
}

test "another session's open batch is found and listed as reserved" with scenarios {
  expected = """
    Batches settling on 2027-01-07:
    12345678 Acme: 0 numbers sent
      Still reserved: 5 numbers, as late run.ach
        123456780000001 to 123456780000005
    """
  number = "123456780000003"
  with_acme(() => {
    first = start_command(arguments())
    answer(first, "12345678\n5 as late run.ach\n", "[y/n]")
    expect days_of(number) == ["2027-01-07: entry 3 of 5 in the reserved batch, as late run.ach"]
    expect listed() == expected

    // A clerk who stays at the question gets what's saved by then.
    finder = start_command(arguments())
    answer(finder, "find\n{number}\n", "in the reserved batch")
    first.signal(:kill)
    expect first.wait_for_exit(5s) is not none
    heading = "Still reserved: 5 numbers for Acme, settling on 2027-01-07, as late run.ach:\n"
    expect run_session("12345678\nsent\n", day: 8).stdout.contains(heading)
    answer(finder, "{number}\n", "  2027-01-07: entry 3 of 5 in batch 1, as late run.ach\n")
    expect listed(day: 8) == "Batches settling on 2027-01-08:\nNone."
  })
}

// ---- Races

test "clerks who work at once never get the same number" with scenarios {
  with_acme(() => {
    var issued = List<Text>()
    simulate(only: [], () => {
      for runs in tasks.map_index(3, _ => send(1)) { issued.extend(runs) }
    })

    issued.extend(send(1))
    expect issued.size >= 2
    expect issued.sorted() == List.filled_by(issued.size, at => "12345678000000{at + 1}")
  })
}

test "two clerks can't both add one prefix" with scenarios {
  on_new_machine(() => {
    outputs = simulate(only: [], () => { tasks.map_index(2, _ => run_session(add_acme).stdout) })

    expect outputs.count(output => output.contains("Added Acme")) == 1
  })
}

test "adding a prefix again doesn't disturb a clerk who's using it" with scenarios {
  with_acme(() => {
    results = simulate(only: [], () => {
      tasks.map(["12345678\n3\ny\n", "add\n12345678\nOther\n"], input => run_session(input))
    })

    expect results.all(result => result.exit_code == 0)
    expect results[0].stdout.contains("Recorded") and results[1].stdout.contains("Not added")
    expect send(1) == ["123456780000004"]
  })
}

test "when one clerk sets the number while another sends, neither is undone" with scenarios {
  with_acme(() => {
    outputs = simulate(only: [], () => {
      tasks.map(["next\n123456780004500\n", "12345678\n3\ny\n"], input => run_session(input).stdout)
    })

    is_set = outputs[0].contains("carry on from")
    expect is_set != outputs[0].contains("Another session")
    expect runs_in(listed()) == runs_in(outputs[1])

    expected = match (is_set, runs_in(outputs[1]).join(", ")) {
      (true, "123456780004500 to 123456780004502") => "123456780004503"
      (true, "123456780000001 to 123456780000003" | "") => "123456780004500"
      (false, "123456780000001 to 123456780000003") => "123456780000004"
      else => panic("one of the clerks goes first")
    }

    expect send(1) == [expected]
  })
}

test "a clerk who lists while another records sees a whole step, and holds nobody up"
    with scenarios {
  runs = "3 numbers\n    123456780000001 to 123456780000003"
  stages = [
    "None.",
    "12345678 Acme: 0 numbers sent\n  Still reserved: {runs}",
    "12345678 Acme: 3 numbers sent\n  Batch 1: {runs}",
  ]
  with_acme(() => {
    outputs = simulate(only: [], () => {
      tasks.map(["12345678\n3\ny\n", "list\n\n".repeat(3)], input => run_session(input).stdout)
    })

    expect outputs[0].contains("Recorded 3 numbers")
    expect stages.sum(stage => outputs[1].count("2027-01-07:\n{stage}\nOriginator:")) == 3
  })
}

// ---- A file that something else changes

test "a session never saves over a file that it hasn't seen" with scenarios {
  (typed, question, reply) = each(
    ("12345678\n", "Batch size", "3\ny\n"),
    ("12345678\n3\n", "[y/n]", "y\n"),
    ("12345678\n3\n", "[y/n]", "n\n"),
  )
  replacement: Text? = each(format_1_with_gaps, format_1_nearly_used_up("12345678"), "", none)
  with_acme(() => {
    session = start_command(arguments())
    answer(session, typed, question)
    if replacement is some(text) { write_acme_file(text) } else { remove_acme_file() }

    // The session shows no more numbers, and doesn't say that it has recorded or abandoned any.
    printed = session.stdout()
    session.type_text(reply)
    session.close_input()
    expect session.wait_for_exit(5s) is not none
    expect read_acme_file() == replacement and session.stdout() == printed
    expect session.exit_code() == 1 and session.stderr().contains("was changed by something else")
  })
}

test "a file that's replaced by an exact copy doesn't stop a session" with scenarios {
  with_acme(() => {
    session = start_command(arguments())
    for (typed, question) in [("12345678\n", "Batch size"), ("3\n", "[y/n]")] {
      answer(session, typed, question)
      contents = read_acme_file() else panic("Acme has a file")
      remove_acme_file()
      write_acme_file(contents)
    }

    answer(session, "y\n", "Recorded 3 numbers")
    expect send(1) == ["123456780000004"]
  })
}
