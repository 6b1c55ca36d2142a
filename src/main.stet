// Reads the command line, runs a clerk's session, and turns how it ended into an exit code.
import cli
import error
import io
import screen_io { Interrupted }
import settings
import system
import time { Date }
import zone
import ./clerk
import ./issuing { Calendar, StillReserved }
import ./listing
import ./locking { Changed, Locked, Reservation }
import ./originator { Originator }
import ./request
import ./saved_file { Unreadable }
import ./session
import ./store { Store }
import ./trace_number

// A batch belongs to the originator that was picked, and has the size and the reference that were
// typed.
claim before Locked.reserve(locked, _) { session.is_picked(locked.originator.prefix) }

claim before Locked.reserve(_, batch) {
  last clerk.ask returned typed and request.asks_for(typed, batch.size, batch.reference)
}

// No routing prefix is ever taken as a batch size, whatever its digits are. request.parse refuses
// one that starts with 0, and claims that any other doesn't meet pool.fits_in_a_day. Pool.size,
// Originator.reserve and Locked.reserve then claim, in turn, that such a size is never reserved.
claim before issuing.settle(_, _) inside issuing.serve {
  if Locked.reserve returned _ {
    last clerk.ask returned typed and not trace_number.is_prefix(request.first_word(typed))
  }
}

// Only the picked originator's numbers are issued, and only once their reservation has been saved.
claim before issuing.show(shown, _) { session.is_picked(shown.prefix) }

claim before issuing.show(shown, _) {
  last Locked.save(saved) returned _ and identical(saved.originator, shown)
}

claim never uses trace_number.format except [issuing.show, listing.describe]

// Only a clerk's answer settles a batch. No error or interruption does. A yes or a no only counts
// for a batch that was reserved since the originator was picked, and an earlier one takes a word.
claim before Reservation.record(_) inside issuing.serve {
  if Locked.reserve returned _ { last clerk.confirm returned true } else { was_typed("sent") }
}

claim before Reservation.release(_) inside issuing.serve {
  if Locked.reserve returned _ { last clerk.confirm returned false } else { was_typed("abandon") }
}

spec fn was_typed(word: Str) -> Bool {
  last clerk.ask returned typed and typed.lower_ascii() == word
}

// The next number is the one that was just typed, for the originator that has its prefix.
claim before Locked.set_next(locked, next) {
  last clerk.ask returned typed
    and trace_number.parse(typed) is some(number)
    and number.prefix == locked.originator.prefix
    and number.ending == next
}

// No save forgets a used number or a kept batch that was in the file that it replaces.
claim before Locked.save(saved) {
  last Store.load(_, _) returned loaded and saved.originator.remembers(loaded.originator)
}

// The file that a save replaces is the one that the session last read or saved.
claim before Locked.save(saved) { saved.expects_latest() }

// A save repeats what was read, or makes one change to the save before it. That reserves, records
// or releases a batch, or sets the next number to the one that was just typed.
claim before Locked.save(saved) {
  (last Store.load(_, _) returned loaded and identical(saved.originator, loaded.originator))
    or (last Locked.save(earlier) returned _
      and (saved.is_batch_change_from(earlier) or is_typed_setting(saved, earlier)))
}

spec fn is_typed_setting(saved: Locked, earlier: Locked) -> Bool {
  last clerk.ask returned typed
    and trace_number.parse(typed) is some(number)
    and saved.originator.prefix == number.prefix
    and saved.is_setting_from(earlier, number.ending)
}

// However the data folder was named, a ~ that no shell has expanded is never taken for a folder.
claim before Store.open(folder) { not folder.display().starts_with("~") }

// Only adding an originator starts it afresh.
claim never uses Originator.new except [Store.add]

// Nothing else changes a file, and each of these has claims about what it saves.
claim never uses files except [
  files.read,
  io.lock,
  io.make_folders,
  io.sync_parent,
  Store.add,
  Locked.save,
]

claim never uses Locked.save except [
  locking.lock_originator,
  Locked.reserve,
  Locked.set_next,
  Reservation.record,
  Reservation.release,
]

// Issues trace numbers for batches of payments.
data Options {
  data: cli.File?,  // keep the state in this folder, instead of ~/.local/share/trace-numbers
  day: Date?,       // issue numbers for this settlement day, instead of today
}

Options is cli.Cli { data as "--data FOLDER", day as "--day YYYY-MM-DD" }

// The default doesn't depend on the working folder, where a clerk could find a second set of
// counters just by starting the program from somewhere else.
fn data_folder(options: Options) -> Path {
  if options.data is some(folder) { return named_path(folder.path()) }
  if settings.path("XDG_DATA_HOME/trace-numbers") is some(folder) {
    return full_path("XDG_DATA_HOME", folder)
  }

  folder = settings.path("HOME/.local/share/trace-numbers")
    else fail settings.invalid("HOME", "it isn't set, so name a folder with --data")
  full_path("HOME", folder)
}

// A shell leaves the ~ of --data=~/traces alone, which would name a folder in the working folder.
fn named_path(folder: Path) -> Path {
  if not folder.display().starts_with("~") { return folder }
  fail error.other("--data can't start with ~, so give the folder's full path")
}

// A relative path is refused, and not passed over, since counters may have been kept there.
fn full_path(variable: Literal, folder: Path) -> Path {
  if folder.display().starts_with("/") { return folder }
  fail settings.invalid(
    variable,
    "it doesn't start with /, so mend it or name a folder with --data",
  )
}

fn calendar_for(options: Options) -> Calendar {
  if options.day is some(day) { :fixed(day) } else { :local(zone.local(system.time_zone())) }
}

fn report(exit_code: u8, message: Str) -> u8 {
  io.report(exit_code, "trace-numbers: {system.unquoted_line(message)}")
}

fn main() -> u8 {
  options = cli.read<Options>("trace-numbers") catch e { return cli.report(e) }
  folder = data_folder(options) catch e { return report(2, "{e}") }
  calendar = calendar_for(options) catch e { return report(2, "{e}") }

  session.run(Store.open(folder), calendar) catch e {
    return match e {
      Interrupted(_) => 0
      StillReserved(batch) => {
        report(1, "the batch is still reserved. Pick {batch.prefix} again to record or abandon it")
      }
      system.FsError(problem) => report(1, "the terminal failed: {problem}")
      Changed(problem) => report(1, "{problem}")
      Unreadable(problem) => report(1, "{problem}")
      io.Error(problem) => report(1, "{problem}")
    }
  }

  0
}
