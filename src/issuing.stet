// What happens when a clerk picks an originator: a batch is reserved, shown, and then settled.
import io
import screen_io { Interrupted }
import time { Date }
import zone { Zone }
import ./clerk { Question, tell }
import ./locking { InUse, Locked, Reservation, lock_originator }
import ./originator { AlreadySent, Batch, Name, Originator, TooLarge }
import ./pool { Run }
import ./request { LooksLikePrefix, Request }
import ./store { Store }
import ./trace_number { Prefix, run_text }
import ./wording { as_reference, in_use, numbers, ordinal }

const verdict_question = Question {
  subject: "Type sent to record this batch, or abandon to release it",
  hint: "Type sent or abandon.",
}

// Where the settlement day comes from.
pub type Calendar = fixed(Date) | local(Zone)

pub fn Calendar.day(self) -> Date {
  claim if self is :fixed(day) { result == day }

  match self {
    :fixed(day) => day
    :local(time_zone) => time_zone.to_local(Clock.now()).date
  }
}

// The clerk has left while a batch was waiting for an answer.
pub data StillReserved { prefix: Prefix }

// Whether the clerk has just asked for a batch, or an earlier session left it reserved.
table Origin    | label: Str {
  just_reserved | "Reserved"
  left_reserved | "Still reserved:"
}

pub fn serve(data: Store, prefix: Prefix, calendar: Calendar) {
  locked = lock_originator(data, prefix) catch InUse {} { return tell(in_use(prefix)) }
  if locked.originator.reserved is none { return issue_batch(locked, calendar) }

  tell("This batch was never recorded or abandoned. Find out whether its file was sent.")
  settle(locked.resume(), :left_reserved)
}

fn issue_batch(take locked: Locked, calendar: Calendar) {
  proved require locked.originator.reserved is none
  claim before Locked.reserve(_, batch) { last Calendar.day(calendar) returned batch.day }

  // A size that was typed ends in a settled batch, unless it's refused or something fails.
  claim if succeeds {
    (last clerk.ask returned "")
      or request.parse failed LooksLikePrefix
      or Locked.reserve failed TooLarge
      or Locked.reserve failed AlreadySent
      or settle returned _
  }

  reserved = reserve_batch(locked, calendar) catch e {
    reason = match e {
      LooksLikePrefix { prefix } => "{prefix} looks like a routing prefix"
      AlreadySent { day, reference, index } =>
        "{reference} is already batch {ordinal(index)} of {day}"
      TooLarge { day, left } => "that's more than the {numbers(left)} left for {day}"
      else => fail e
    }

    return tell("Refused: {reason}. None were issued.")
  }

  if take reserved is some(reservation) { settle(reservation, :just_reserved) }
}

// Reserves the batch that the clerk asks for. Returns none if the clerk goes back instead.
fn reserve_batch(take locked: Locked, calendar: Calendar) -> Reservation? {
  proved require locked.originator.reserved is none

  // The proof that only the picked originator's numbers are shown relies on this.
  claim if succeeds and result is some(reservation) {
    reservation.locked.originator.prefix == old locked.originator.prefix
  }

  day = calendar.day()
  tell("{locked.originator.name} has {numbers(locked.originator.left_on(day))} left for {day}.")
  Request { size, reference } = try clerk.ask_for(request.question, typed => request.parse(typed))

  // The question may have been open since yesterday, so the day is read again.
  locked.reserve(Batch { day: calendar.day(), size, reference })
}

// Shows a batch's numbers, and records or releases it as the clerk says.
fn settle(take reservation: Reservation, origin: Origin) {
  // The clerk is only asked once all of this batch's numbers have been printed.
  claim before clerk.confirm(_) { was_shown(old reservation.locked.originator) }
  claim before clerk.ask(_, _) { was_shown(old reservation.locked.originator) }

  claim if succeeds {
    Reservation.record returned _ or Reservation.release returned _
  }

  batch = reservation.batch()
  prefix = copy reservation.locked.originator.prefix
  is_sent = {
    show(reservation.locked.originator, origin)
    match origin {
      :just_reserved => clerk.confirm("Record this batch as sent? (n abandons it)")
      :left_reserved => ask_if_sent()
    }
  } catch e {
    reservation.postpone()
    if e is Interrupted(_) { fail StillReserved { prefix } }
    fail e
  }

  if is_sent {
    reservation.record()
    tell("Recorded {numbers(batch.size)} as sent.")
  } else {
    reservation.release()
    tell("Abandoned the batch, and released {numbers(batch.size)}.")
  }
}

spec fn was_shown(originator: Originator) -> Bool {
  last show(shown, _) returned _ and identical(shown, originator)
}

// This takes no y or n, which may have been typed ahead or piped in for a new batch.
fn ask_if_sent() -> Bool {
  clerk.ask_until(verdict_question, typed => match typed.lower_ascii() {
    "sent" => true
    "abandon" => false
    else => none
  })
}

// Prints a heading, and then all of the batch's runs under its own prefix, and nothing else.
fn show(originator: Originator, origin: Origin) {
  proved require originator.reserved is not none
  claim if succeeds {
    originator.reserved is some(batch)
      and io.printed()
        == "{heading(originator.name, batch, origin)}\n".bytes
          + printed_runs(originator.prefix, originator.reserved_runs())
  }

  batch = originator.reserved else panic("a batch is reserved")
  tell(heading(originator.name, batch, origin))
  show_runs(originator.prefix, originator.reserved_runs())
}

fn heading(name: Name, batch: Batch, origin: Origin) -> Text {
  "{origin.label} {numbers(batch.size)} for {name}, settling on {batch.day}"
    + "{as_reference(batch.reference)}:"
}

spec fn printed_runs(prefix: Prefix, runs: [Run]) -> [u8] {
  runs.flat_map(part => "  {run_text(prefix, part)}\n".bytes)
}

fn show_runs(prefix: Prefix, runs: [Run]) {
  claim if succeeds { io.printed() == printed_runs(prefix, runs) }

  for part in runs { tell("  {run_text(prefix, part)}") }
}
