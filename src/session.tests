// The menu, and adding an originator.
import file_details
import io
import server/scenarios { CommandResult, read_file, write_file }
import ./helpers {
  add_acme, found_for, listed, on_new_machine, read_acme_file, run_session, send, with_acme,
}

test "an originator that's added is in the next session's menu" with scenarios {
  with_acme(() => {
    expected = """
      Originator:
        12345678  Acme
        add       Add an originator
        find      Find a trace number
        list      List a day's batches
        next      Set the next trace number
        quit      Close the program
      Your choice:

      """
    expect run_session("quit\n") == CommandResult { stdout: expected }
  })
}

test "the menu leaves out whatever else is in the data folder" with scenarios {
  with_acme(() => {
    menu = run_session("quit\n")
    for stray in ["notes.txt", "backup/originator.json", "00000042", "0000004/notes.txt"] {
      write_file("data/{stray}", "x")
    }

    file_details.make_symlink("notes.txt", "data/00000043")
    file_details.make_symlink("gone", "data/0000005")
    expect run_session("quit\n") == menu
  })
}

test "a bad choice, prefix or name is asked for again" with scenarios {
  on_new_machine(() => {
    typed = concat(["7\n ADD \n1234567\n../../xy\n00000001\na\tb\n", [0xff], "\n Café \r\n"])
    output = run_session(typed).stdout
    expect output.count("Type the first word") == 1
    expect output.count("A prefix is exactly eight digits.") == 2
    expect output.count("A name can't have control characters.") == 1
    expect output.count("That isn't UTF-8 text.") == 1
    expect output.contains("Added Café, with the prefix 00000001.\n")
  })
}

test "a blank answer goes back, and adds nothing" with scenarios {
  on_new_machine(() => {
    expect run_session("add\n\nadd\n12345678\n\n").stdout.count("Originator:") == 3
    expect read_acme_file() is none
  })
}

test "a prefix can't be added twice" with scenarios {
  with_acme(() => {
    before = read_acme_file()
    expect run_session("add\n12345678\nOther\n").stdout.contains("Not added")
    expect read_acme_file() == before
  })
}

test "what's left of an add that was cut short isn't an originator, and is cleared away"
    with scenarios {
  on_new_machine(() => {
    write_file(
      "data/.adding-12345678/originator.json",
      `{"prefix":"12345678","name":"Old","counter":500,"unused":{}}`,
    )
    expect run_session("quit\n").stdout.starts_with("Originator:\n  add ")
    expect found_for(["123456780000001"]) == ["No originator has the prefix 12345678."]
    expect listed() == "Batches settling on 2027-01-07:\nNone."

    output = run_session("{add_acme}12345678\n1\ny\n").stdout
    expect output.contains("for Acme, settling on 2027-01-07:\n  123456780000001\n")
    expect io.list_names("data") == ["12345678"]
  })
}

test "a plain file with a prefix for its name isn't an originator, and is never replaced"
    with scenarios {
  with_acme(() => {
    write_file("data/00000042", "x")
    expect found_for(["000000420000001"]) == ["No originator has the prefix 00000042."]

    result = run_session("add\n00000042\nBolt\n")
    expect result.exit_code == 1 and result.stderr.contains("data/00000042")
    expect result.stderr.contains("it already exists") and read_file("data/00000042") == "x"
    expect run_session("quit\n").stdout.starts_with("Originator:\n  12345678  Acme\n  add ")
    expect send(1) == ["123456780000001"]
  })
}
