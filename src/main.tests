// The command line and the settings: where the data is kept, and which day it is.
import io
import server/scenarios { CommandResult, read_file, run_command, write_file }
import ./helpers { add_acme, on_new_machine, runs_in }

test "the state is under the home folder, unless another is named" with scenarios {
  on_new_machine(() => {
    input = add_acme
    expect run_command("HOME=/ann", input: input).exit_code == 0
    expect read_file("/ann/.local/share/trace-numbers/12345678/originator.json") is not none
    expect run_command("HOME=/ann XDG_DATA_HOME=/xdg", input: input).exit_code == 0
    expect read_file("/xdg/trace-numbers/12345678/originator.json") is not none
  })
}

test "with no home folder, the program doesn't start a second set of counters" with scenarios {
  on_new_machine(() => {
    result = run_command("HOME=", input: add_acme)
    expect result.exit_code == 2 and result.stdout == "" and result.stderr.contains("HOME")
  })
}

test "the default folder never depends on the working folder" with scenarios {
  (name, below) = each(("XDG_DATA_HOME", "trace-numbers"), ("HOME", ".local/share/trace-numbers"))
  value = each("/ann", "/", "/home/~ann/", "ann", "ann/", ".", "./ann", "../ann", "~", "~/ann")
  on_new_machine(() => {
    // An XDG_DATA_HOME that can't be used isn't passed over, since it may hold counters already.
    other = if name == "HOME" { "XDG_DATA_HOME=" } else { "HOME=/home" }
    result = run_command("{other} {name}={value}", input: add_acme)
    if value.starts_with("/") {
      expect result.exit_code == 0
      expect read_file("{value.trim_suffix("/")}/{below}/12345678/originator.json") is not none
    } else {
      expect result.exit_code == 2 and result.stdout == "" and result.stderr.contains(" {name}: ")
      expect run_command("{name}={value} --data data").exit_code == 0
    }
  })
}

const tilde_refusal = CommandResult {
  exit_code: 2,
  stderr: "trace-numbers: --data can't start with ~, so give the folder's full path\n",
}

test "a --data that starts with ~ is refused, and nothing is made" with scenarios {
  option = each("--data=~/traces", "--data '~/traces'", "--data '~'")
  on_new_machine(() => {
    write_file("/ann/.profile", "")
    before = io.list_names(".")
    expect run_command("HOME=/ann {option}", input: add_acme) == tilde_refusal
    expect io.list_names(".") == before and io.list_names("/ann") == [".profile"]
  })
}

test "data that's already in a folder named ~ is reached through ./~" with scenarios {
  command = "--data './~/traces' --day 2027-01-07"
  on_new_machine(() => {
    _ = run_command(command, input: "{add_acme}12345678\n250\ny\n")
    expect run_command("--data=~/traces", input: "12345678\n1\ny\n") == tilde_refusal
    expect runs_in(run_command(command, input: "12345678\n1\ny\n").stdout) == ["123456780000251"]
    expect run_command("--data 'old~'", input: add_acme).stdout.contains("Added")
  })
}

test "a bad day or time zone stops the program before it starts" with scenarios {
  on_new_machine(() => {
    result = run_command(each("--data data --day 2027-02-30", "TZ=Nowhere/Land --data data"))
    expect result.exit_code == 2 and result.stdout == ""
  })
}
