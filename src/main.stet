// Reads the command line, runs a clerk's session, and turns how it ended into an exit code.
import cli
import io
import settings
import system
import ./clerk { Gone }
import ./session
import ./store { Store }

// Issues trace numbers for batches of payments.
data Options {
  data: cli.File?,  // keep the state in this folder, instead of ~/.local/share/trace-numbers
}

Options is cli.Cli { data as "--data FOLDER" }

// The default doesn't depend on the working folder, where a clerk could find a second set of
// counters just by starting the program from somewhere else.
fn data_folder(options: Options) -> Path {
  if options.data is some(folder) { return folder.path() }
  settings.path("XDG_DATA_HOME/trace-numbers")
    else settings.path("HOME/.local/share/trace-numbers")
    else fail settings.invalid("HOME", "it isn't set, so name a folder with --data")
}

fn report(exit_code: u8, message: Str) -> u8 {
  io.report(exit_code, "trace-numbers: {system.unquoted_line(message)}")
}

fn main() -> u8 {
  options = cli.read<Options>("trace-numbers") catch e { return cli.report(e) }
  folder = data_folder(options) catch e { return report(2, "{e}") }

  session.run(Store.open(folder)) catch e {
    return match e {
      Gone(_) => 0
      io.Error(problem) => report(1, "{problem}")
    }
  }

  0
}
