// What happens when a clerk picks an originator: a batch is reserved, shown, and then settled.
import screen_io { Interrupted }
import time { Date }
import zone { Zone }
import ./clerk { tell }
import ./originator { Batch, TooLarge }
import ./pool { BatchSize, Run }
import ./store { InUse, Locked, Reservation, Store }
import ./trace_number { Prefix }

const size_hint = "A batch size is a whole number from 1 to 9999999."

// Where the settlement day comes from.
pub type Calendar = fixed(Date) | local(Zone)

fn Calendar.day(self) -> Date {
  claim if self is :fixed(day) { result == day }

  match self {
    :fixed(day) => day
    :local(time_zone) => time_zone.to_local(Clock.now()).date
  }
}

// The clerk has left while a batch was waiting for an answer.
pub data StillReserved { prefix: Prefix }

pub fn serve(data: Store, prefix: Prefix, calendar: Calendar) {
  locked = data.lock(prefix) catch InUse {} {
    return tell("Another session is working on {prefix}. Try again when it has finished.")
  }

  if locked.originator.reserved is none { return issue_batch(locked, calendar) }

  tell("This batch was never recorded or abandoned. Find out whether its file was sent.")
  settle(locked.resume())
}

fn issue_batch(take locked: Locked, calendar: Calendar) {
  proved require locked.originator.reserved is none
  claim before Locked.reserve(_, batch) { last Calendar.day(calendar) returned batch.day }

  day = calendar.day()
  tell("{locked.originator.name} has {numbers(locked.originator.left_on(day))} left for {day}.")
  size = clerk.ask_for("Batch size", size_hint, parse_size) else return

  // The question may have been open since yesterday, so the day is read again.
  batch = Batch { day: calendar.day(), size }
  reservation = locked.reserve(batch) catch TooLarge { left } {
    return tell(
      "Refused: that's more than the {numbers(left)} left for {batch.day}. None were issued."
    )
  }

  settle(reservation)
}

fn parse_size(typed: Str) -> BatchSize? { BatchSize.of(try typed.parse_digits(10)) }

// Shows a batch's numbers, and records or releases it as the clerk says.
fn settle(take reservation: Reservation) {
  batch = reservation.batch()
  prefix = copy reservation.locked.originator.prefix
  is_sent = {
    show(reservation)
    clerk.confirm("Record this batch as sent? (n abandons it)")
  } catch e {
    reservation.postpone()
    if e is Interrupted(_) { fail StillReserved { prefix } }
    fail e
  }

  if is_sent {
    reservation.record()
    tell("Recorded {numbers(batch.size)} as sent.")
  } else {
    reservation.release()
    tell("Abandoned the batch, and released {numbers(batch.size)}.")
  }
}

fn show(reservation: Reservation) {
  batch = reservation.batch()
  originator = reservation.locked.originator
  tell("Reserved {numbers(batch.size)} for {originator.name}, settling on {batch.day}:")
  for part in originator.reserved_runs() { tell("  {run_text(originator.prefix, part)}") }
}

fn run_text(prefix: Prefix, part: Run) -> Text {
  first = trace_number.format(prefix, part.first)
  if part.size() == 1 { first } else { "{first} to {trace_number.format(prefix, part.last)}" }
}

fn numbers(count: Int) -> Text { count.with_noun("number", "numbers") }
