// What happens when a clerk picks `next`: an originator's numbers carry on from the one typed.
import ./clerk { BadAnswer, Question, tell }
import ./locking { InUse, Locked, lock_originator }
import ./pool { Sequence }
import ./saved_file { Unreadable }
import ./store { Store }
import ./trace_number { Prefix, TraceNumber }
import ./wording { in_use, number_hint, unknown_prefix, unreadable }

const question = Question { subject: "Next trace number", hint: number_hint }

// The digits that were typed, and the originator and the sequence number that they name.
data NextNumber { digits: Text, prefix: Prefix, next: Sequence }

pub fn run(data: Store) {
  chosen = ask_for_next_number(data) else return
  tell(set(data, chosen))
}

fn ask_for_next_number(data: Store) -> NextNumber? {
  claim if succeeds and result is some(chosen) {
    last clerk.ask returned typed
      and trace_number.parse(typed) is some(number)
      and number.prefix == chosen.prefix
      and number.ending == chosen.next
  }

  clerk.ask_for(question, typed => read_next_number(data, typed))
}

// Returns none unless the answer is a trace number.
fn read_next_number(data: Store, typed: Str) -> NextNumber? {
  TraceNumber { digits, prefix, ending } = try trace_number.parse(typed)
  next = Sequence.of(ending)
    else fail BadAnswer { hint: "A sequence number is from 0000001 to 9999999." }
  if not data.prefixes().has(prefix) { fail BadAnswer { hint: unknown_prefix(prefix) } }
  NextNumber { digits, prefix, next }
}

// Returns what to tell the clerk.
fn set(data: Store, chosen: NextNumber) -> Text {
  // The clerk is either told why nothing was set, or the setting has been saved.
  claim if succeeds {
    Locked.set_next returned _
      or (Locked.set_next never called
        and (result == in_use(chosen.prefix) or result == unreadable(chosen.prefix)))
  }

  NextNumber { digits, prefix, next } = chosen
  locked = lock_originator(data, prefix) catch e {
    return match e {
      InUse(_) => in_use(prefix)
      Unreadable(_) => unreadable(prefix)
      else => fail e
    }
  }

  name = locked.originator.name
  locked.set_next(next)
  "{name}'s numbers carry on from {digits}."
}
