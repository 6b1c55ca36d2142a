// What happens when a clerk picks `next`: an originator's numbers carry on from the one typed.
import ./clerk { tell }
import ./pool { Sequence }
import ./store { Damaged, InUse, Locked, Missing, Store, Unreadable }
import ./trace_number { Prefix }
import ./wording { in_use, number_hint, unknown_prefix, unreadable }

pub fn run(data: Store) {
  loop {
    typed = clerk.ask("Next trace number (blank to go back):", not_text_hint: number_hint)
    if typed.is_empty() { return }

    (prefix, ending) = trace_number.parse(typed) else {
      tell(number_hint)
      continue
    }

    next = Sequence.of(ending) else {
      tell("A sequence number is from 0000001 to 9999999.")
      continue
    }

    if data.prefixes().has(prefix) { return tell(set(data, prefix, next, typed)) }
    tell(unknown_prefix(prefix))
  }
}

// Returns what to tell the clerk.
fn set(data: Store, prefix: Prefix, next: Sequence, typed: Str) -> Text {
  // The clerk is either told why nothing was set, or the setting has been saved.
  claim if succeeds {
    Locked.set_next returned _
      or (Locked.set_next never called
        and (result == in_use(prefix) or result == unreadable(prefix)))
  }

  locked = data.lock(prefix) catch e {
    return match e {
      InUse(_) => in_use(prefix)
      Missing(_) | Damaged(_) | Unreadable(_) => unreadable(prefix)
      else => fail e
    }
  }

  name = locked.originator.name
  locked.set_next(next)
  "{name}'s numbers carry on from {typed}."
}
