// These tests run the real main on a simulated machine.
import server/scenarios { CommandResult, read_file, run_command, set_disk_fault }

const acme_file = "data/12345678/originator.json"

fn on_new_machine(scene: fn()) { scenarios.run(main, autostart: false, scene) }

fn with_acme(scene: fn()) {
  on_new_machine(() => {
    expect run_session("add\n12345678\nAcme\n").exit_code == 0
    scene()
  })
}

fn run_session(input: [u8]) -> CommandResult { run_command("--data data", input: input) }

test "an originator that's added is in the next session's menu" with scenarios {
  with_acme(() => {
    expected = """
      Originator:
        12345678  Acme
        add       Add an originator
        quit      Close the program
      Your choice:

      """
    expect run_session("quit\n") == CommandResult { stdout: expected }
  })
}

test "a bad choice, prefix or name is asked for again" with scenarios {
  on_new_machine(() => {
    typed = concat(["7\n ADD \n1234567\n../../xy\n00000001\na\tb\n", [0xff], "\n Café \r\n"])
    output = run_session(typed).stdout
    expect output.count("Type the first word") == 1
    expect output.count("A prefix is exactly eight digits.") == 2
    expect output.count("A name can't have control characters.") == 1
    expect output.count("That isn't UTF-8 text.") == 1
    expect output.contains("Added Café, with the prefix 00000001.\n")
  })
}

test "a blank answer goes back, and adds nothing" with scenarios {
  on_new_machine(() => {
    expect run_session("add\n\nadd\n12345678\n\n").stdout.count("Originator:") == 3
    expect read_file(acme_file) is none
  })
}

test "a prefix can't be added twice" with scenarios {
  with_acme(() => {
    before = read_file(acme_file)
    expect run_session("add\n12345678\nOther\n").stdout.contains("Not added")
    expect read_file(acme_file) == before
  })
}

test "the state is under the home folder, unless another is named" with scenarios {
  on_new_machine(() => {
    input = "add\n12345678\nAcme\n"
    expect run_command("HOME=ann", input: input).exit_code == 0
    expect read_file("ann/.local/share/trace-numbers/12345678/originator.json") is not none
    expect run_command("HOME=ann XDG_DATA_HOME=/xdg", input: input).exit_code == 0
    expect read_file("/xdg/trace-numbers/12345678/originator.json") is not none
  })
}

test "an originator that can't be saved is an error" with scenarios {
  on_new_machine(() => {
    set_disk_fault(:full)
    result = run_session("add\n12345678\nAcme\n")
    expect result.exit_code == 1 and result.stderr.contains(acme_file)
    expect not result.stdout.contains("Added")
  })
}
