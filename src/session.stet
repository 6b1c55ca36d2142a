// A clerk's session: the menu of originators, and adding one.
import ./clerk { Choice, tell }
import ./issuing { Calendar }
import ./originator { Name }
import ./store { AlreadyAdded, Store }
import ./trace_number { Prefix }

const prefix_hint = "A prefix is exactly eight digits."
const name_hint = "A name can't have control characters."

pub fn run(data: Store, calendar: Calendar) {
  loop {
    prefixes = data.prefixes()
    var choices = prefixes.map(prefix => Choice { key: prefix, label: describe(data, prefix) })
    choices.push(Choice { key: "add", label: "Add an originator" })
    choices.push(Choice { key: "quit", label: "Close the program" })

    index = clerk.choose("Originator", choices)
    if index < prefixes.size {
      issuing.serve(data, prefixes[index], calendar)
    } else if index == prefixes.size {
      add_originator(data)
    } else {
      return
    }
  }
}

// One originator's bad file doesn't hold up the others. Picking it says what's wrong.
fn describe(data: Store, prefix: Prefix) -> Text {
  originator = data.load(prefix) catch _ { return "(its file can't be read)" }
  if originator.reserved is none { originator.name } else { "{originator.name} (batch reserved)" }
}

fn add_originator(data: Store) {
  prefix = clerk.ask_for("Routing prefix", prefix_hint, typed => Prefix.of(typed)) else return
  name = clerk.ask_for("Name", name_hint, typed => Name.of(typed)) else return

  data.add(prefix, name) catch AlreadyAdded {} {
    return tell("Not added: there's already an originator with the prefix {prefix}.")
  }

  tell("Added {name}, with the prefix {prefix}.")
}
