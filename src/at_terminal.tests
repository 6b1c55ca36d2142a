// Sessions at a terminal, where the questions have a menu and a line editor.
import extra/tui
import server/scenarios { HostProcess, becomes_true, start_command }
import ./helpers {
  answer, arguments, between, earlier_batch, leave_reserved, next_question, on_new_machine,
  read_acme_file, record_reserved, run_session, send, with_acme,
}

fn screen(session: HostProcess) -> Text {
  var pane = tui.Pane.new(80, 24, 0)
  _ = pane.push(session.terminal_output().bytes)
  pane.frame(0).text()
}

// Types the keys at a terminal, and waits for the screen to show the text.
fn press(session: HostProcess, keys: Str, expected: Str) {
  session.type_text(keys)
  expect becomes_true(5s, () => screen(session).contains(expected))
}

fn start_on_terminal() -> HostProcess {
  session = start_command(arguments(), has_terminal: true)
  press(session, "", "Close the program")
  session
}

// ---- Each of the menu's choices

test "on a terminal, a clerk picks from the menu, and abandons or records" with scenarios {
  with_acme(() => {
    session = start_on_terminal()
    press(session, "\r", "Batch size")
    press(session, "3\r", "123456780000001 to 123456780000003")
    press(session, "n\r", "Abandoned")
    press(session, "acme\r", "Batch size")
    press(session, "2\r", "123456780000001 to 123456780000002")
    press(session, "\ry\r", "Recorded 2 numbers")
    session.type_text("quit\r")
    expect session.wait_for_exit(5s) == 0
    expect send(1) == ["123456780000003"]
  })
}

test "on a terminal, an earlier batch takes a whole word too" with scenarios {
  key = each("\u{3}", "\u{4}")
  (reply, outcome) = each(("sent", "Recorded 250 numbers"), (" Abandon ", "released 250 numbers"))
  question = earlier_batch.trim()
  with_acme(() => {
    leave_reserved()
    first = start_on_terminal()
    press(first, "\r", question)
    press(first, "y\r", "Type sent or abandon.\nType sent to record this batch")
    first.type_text(key)
    expect first.wait_for_exit(5s) == 1

    second = start_on_terminal()
    expect screen(second).contains("Acme (batch reserved)")
    press(second, "\r", question)
    press(second, "{reply}\r", outcome)
  })
}

test "on a terminal, a clerk gives a reference, finds a number and lists a day" with scenarios {
  with_acme(() => {
    session = start_on_terminal()
    press(session, "\r3 as a.ach\r", "settling on 2027-01-07, as a.ach:")
    press(session, "y\r", "Recorded 3 numbers")
    press(session, "find\r", "Trace number (blank to go back):")
    press(session, "123456780000002\r", "Acme.\n  2027-01-07: entry 2 of 3 in batch 1, as a.ach\n")
    press(session, "\rlist\r", "Settlement day (blank for 2027-01-07):")
    press(session, "\r", "sent\n  Batch 1: 3 numbers, as a.ach\n    123456780000001 to")
    session.type_text("quit\r")
    expect session.wait_for_exit(5s) == 0
  })
}

test "on a terminal, a clerk sets the next number" with scenarios {
  with_acme(() => {
    session = start_on_terminal()
    press(session, "next\r", next_question.trim())
    press(session, " 123456780004500 \r", "Acme's numbers carry on from 123456780004500.")
    press(session, "acme\r1\r", "  123456780004500\n")
  })
}

// ---- Searching the menu

test "on a terminal, arrows or a search pick the right one of several originators" with scenarios {
  (keys, name, number) = each(
    ("\r", "Bolt", "000000420000001"),
    ("\u{1b}[B\r", "Acme", "123456780000001"),
    ("\u{1b}[B\u{1b}[B\r", "Cargo", "900000000000001"),
    ("cargo\r", "Cargo", "900000000000001"),
    ("12345678\r", "Acme", "123456780000001"),
  )
  with_acme(() => {
    _ = run_session("add\n90000000\nCargo\nadd\n00000042\nBolt\n")
    session = start_on_terminal()
    expect screen(session).contains("{number[..8]}  {name}")
    press(session, keys, "{name} has 9,999,999 numbers left")
    press(session, " 1 \r", "  {number}")
  })
}

test "on a terminal, a reserved batch is shown, and the usual keys still work" with scenarios {
  (keys, expected) = each(
    (
      "Acme\r",
      "for Acme, settling on 2027-01-07:\n  123456780000001 to 123456780000005\nType sent",
    ),
    ("Acme E\r", "Acme East has 9,999,999 numbers left"),
    ("reserve\r", "First Reserve Bank of Ohio has 9,999,999 numbers left"),
  )
  with_acme(() => {
    _ = run_session("add\n87654321\nAcme East\nadd\n11111111\nFirst Reserve Bank of Ohio\n")
    expect run_session("12345678\n5\n").exit_code == 1
    expect run_session("quit\n").stdout.starts_with(
      "Originator:\n  11111111  First Reserve Bank of Ohio\n  12345678  Acme (batch reserved)\n"
    )

    session = start_on_terminal()
    expect screen(session).contains("12345678  Acme (batch reserved)")
    expect screen(session).count("reserved") == 1
    press(session, keys, expected)
  })
}

test "on a terminal, each reserved batch has a note until it's settled" with scenarios {
  acme_note = "Note: 12345678  Acme (batch reserved)\n"
  bolt_note = "Note: 87654321  Bolt (batch reserved)\n"
  with_acme(() => {
    expect run_session("add\n87654321\nBolt\n87654321\n2\n").exit_code == 1
    expect run_session("12345678\n3\n").exit_code == 1

    session = start_on_terminal()
    expect screen(session).starts_with("{acme_note}{bolt_note}Originator:")
    press(session, "Bolt\r", "Type sent to record")
    press(
      session,
      "abandon\r",
      "Abandoned the batch, and released 2 numbers.\n{acme_note}Originator:",
    )
  })
}

// Names and searches are made of the same few words, so that several lines often match.
table Word | text: Str {
  acme     | "Acme"
  east     | "East"
  reserve  | "reserve"
  batch    | "batch"
  bracket  | "("
  letter   | "d"
  digit    | "1"
}

type Phrase = List<Word> where 1 <= it.size <= 2
data Member { name: Phrase, is_reserved: Bool }
type Members = List<Member> where 1 <= it.size <= 4

fn spell(phrase: Phrase) -> Text { phrase.map(word => word.text).join(" ") }

// The menu's line once a search has been entered. It has the pick, or says that nothing matches.
fn picked_by(search: Str) -> Text {
  session = start_on_terminal()
  press(session, "{search}\r", "Originator: ")
  scenarios.wait(1s)
  shown = screen(session)
  session.signal(:kill)
  expect session.wait_for_exit(5s) is not none

  // Only the first word is kept, since that tells the lines apart however they're marked.
  between(shown, "Originator: ", " ")
}

test "a search picks the same line, whichever batches are reserved" (
  members: Members,
  search: Phrase,
) with scenarios {
  on_new_machine(() => {
    for at, member in members { _ = run_session("add\n1000000{at}\n{spell(member.name)}\n") }
    usual = picked_by(spell(search))

    for at, member in members {
      if member.is_reserved { expect run_session("1000000{at}\n5\n").exit_code == 1 }
    }

    expect picked_by(spell(search)) == usual
  })
}

// ---- Leaving

test "on a terminal, Esc, Ctrl-C or Ctrl-D before a size ends the session quietly" with scenarios {
  keys = each("\u{1b}", "\u{3}", "\u{4}", "\r12\u{3}", "\r\u{4}")
  with_acme(() => {
    before = read_acme_file()
    session = start_on_terminal()
    session.type_text(keys)
    expect session.wait_for_exit(5s) == 0 and read_acme_file() == before
  })
}

test "Ctrl-C or Ctrl-D at the last question leaves the batch reserved" with scenarios {
  key = each("\u{3}", "\u{4}")
  with_acme(() => {
    session = start_on_terminal()
    press(session, "\r3\r", "Record this batch")
    press(session, key, "the batch is still reserved")
    expect session.wait_for_exit(5s) == 1
    expect record_reserved() == ["123456780000001 to 123456780000003"]
  })
}

// ---- Falling back to plain lines

test "a terminal that can't be drawn on gets plain lines" with scenarios {
  with_acme(() => {
    session = start_command("TERM=dumb {arguments()}", has_terminal: true)
    press(session, "", "Your choice:")
    press(session, "12345678\r1\ry\r", "Recorded 1 number")
  })
}

test "with the output redirected, each question goes where the numbers do" with scenarios {
  with_acme(() => {
    session = start_command(arguments(), has_piped_output: true, has_terminal: true)
    answer(session, "12345678\r1\r", "  123456780000001\nRecord this batch")
    expect not session.terminal_output().contains("Record this batch")
  })
}

test "answers that are piped in are read, even if there's a terminal" with scenarios {
  with_acme(() => {
    session = start_command(arguments(), piped_input: "12345678\n1\ny\n".bytes, has_terminal: true)
    expect session.wait_for_exit(5s) == 0
    expect send(1) == ["123456780000002"]
  })
}
