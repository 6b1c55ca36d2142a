// These tests run the real main on a simulated machine.
import file_details
import io
import server/scenarios { CommandResult, read_file, run_command, write_file }
import ./helpers { add_acme, on_new_machine, read_acme_file, run_session, runs_in, with_acme }

test "an originator that's added is in the next session's menu" with scenarios {
  with_acme(() => {
    expected = """
      Originator:
        12345678  Acme
        add       Add an originator
        find      Find a trace number
        list      List a day's batches
        next      Set the next trace number
        quit      Close the program
      Your choice:

      """
    expect run_session("quit\n") == CommandResult { stdout: expected }
  })
}

test "the menu leaves out whatever else is in the data folder" with scenarios {
  with_acme(() => {
    menu = run_session("quit\n")
    for stray in ["notes.txt", "backup/originator.json", "00000042", "0000004/notes.txt"] {
      write_file("data/{stray}", "x")
    }

    file_details.make_symlink("notes.txt", "data/00000043")
    file_details.make_symlink("gone", "data/0000005")
    expect run_session("quit\n") == menu
  })
}

test "a bad choice, prefix or name is asked for again" with scenarios {
  on_new_machine(() => {
    typed = concat(["7\n ADD \n1234567\n../../xy\n00000001\na\tb\n", [0xff], "\n Café \r\n"])
    output = run_session(typed).stdout
    expect output.count("Type the first word") == 1
    expect output.count("A prefix is exactly eight digits.") == 2
    expect output.count("A name can't have control characters.") == 1
    expect output.count("That isn't UTF-8 text.") == 1
    expect output.contains("Added Café, with the prefix 00000001.\n")
  })
}

test "a blank answer goes back, and adds nothing" with scenarios {
  on_new_machine(() => {
    expect run_session("add\n\nadd\n12345678\n\n").stdout.count("Originator:") == 3
    expect read_acme_file() is none
  })
}

test "a prefix can't be added twice" with scenarios {
  with_acme(() => {
    before = read_acme_file()
    expect run_session("add\n12345678\nOther\n").stdout.contains("Not added")
    expect read_acme_file() == before
  })
}

test "the state is under the home folder, unless another is named" with scenarios {
  on_new_machine(() => {
    input = add_acme
    expect run_command("HOME=/ann", input: input).exit_code == 0
    expect read_file("/ann/.local/share/trace-numbers/12345678/originator.json") is not none
    expect run_command("HOME=/ann XDG_DATA_HOME=/xdg", input: input).exit_code == 0
    expect read_file("/xdg/trace-numbers/12345678/originator.json") is not none
  })
}

test "with no home folder, the program doesn't start a second set of counters" with scenarios {
  on_new_machine(() => {
    result = run_command("HOME=", input: add_acme)
    expect result.exit_code == 2 and result.stdout == "" and result.stderr.contains("HOME")
  })
}

test "the default folder never depends on the working folder" with scenarios {
  (name, below) = each(("XDG_DATA_HOME", "trace-numbers"), ("HOME", ".local/share/trace-numbers"))
  value = each("/ann", "/", "/home/~ann/", "ann", "ann/", ".", "./ann", "../ann", "~", "~/ann")
  on_new_machine(() => {
    // An XDG_DATA_HOME that can't be used isn't passed over, since it may hold counters already.
    other = if name == "HOME" { "XDG_DATA_HOME=" } else { "HOME=/home" }
    result = run_command("{other} {name}={value}", input: add_acme)
    if value.starts_with("/") {
      expect result.exit_code == 0
      expect read_file("{value.trim_suffix("/")}/{below}/12345678/originator.json") is not none
    } else {
      expect result.exit_code == 2 and result.stdout == "" and result.stderr.contains(" {name}: ")
      expect run_command("{name}={value} --data data").exit_code == 0
    }
  })
}

const tilde_refusal = CommandResult {
  exit_code: 2,
  stderr: "trace-numbers: --data can't start with ~, so give the folder's full path\n",
}

test "a --data that starts with ~ is refused, and nothing is made" with scenarios {
  option = each("--data=~/traces", "--data '~/traces'", "--data '~'")
  on_new_machine(() => {
    write_file("/ann/.profile", "")
    before = io.list_names(".")
    expect run_command("HOME=/ann {option}", input: add_acme) == tilde_refusal
    expect io.list_names(".") == before and io.list_names("/ann") == [".profile"]
  })
}

test "data that's already in a folder named ~ is reached through ./~" with scenarios {
  command = "--data './~/traces' --day 2027-01-07"
  on_new_machine(() => {
    _ = run_command(command, input: "{add_acme}12345678\n250\ny\n")
    expect run_command("--data=~/traces", input: "12345678\n1\ny\n") == tilde_refusal
    expect runs_in(run_command(command, input: "12345678\n1\ny\n").stdout) == ["123456780000251"]
    expect run_command("--data 'old~'", input: add_acme).stdout.contains("Added")
  })
}

test "a bad day or time zone stops the program before it starts" with scenarios {
  on_new_machine(() => {
    result = run_command(each("--data data --day 2027-02-30", "TZ=Nowhere/Land --data data"))
    expect result.exit_code == 2 and result.stdout == ""
  })
}
