// A clerk's session: the menu, and what each of its choices does.
import ./clerk { Choice, tell }
import ./originator { Name }
import ./store { AlreadyAdded, Damaged, Store }
import ./trace_number { Prefix }

pub fn run(data: Store) {
  loop {
    prefixes = data.prefixes()
    var choices = prefixes.map(prefix => Choice { key: prefix, label: describe(data, prefix) })
    choices.push(Choice { key: "add", label: "Add an originator" })
    choices.push(Choice { key: "quit", label: "Close the program" })

    index = clerk.choose("Originator", choices)
    if index < prefixes.size {
      tell(describe(data, prefixes[index]))
    } else if index == prefixes.size {
      add_originator(data)
    } else {
      return
    }
  }
}

// One originator's bad file doesn't hold up the others. Picking it says what's wrong.
fn describe(data: Store, prefix: Prefix) -> Text {
  originator = data.load(prefix) catch _ { return "(its file can't be read)" }
  originator.name
}

fn add_originator(data: Store) {
  prefix = ask_until_valid("Routing prefix", "A prefix is exactly eight digits.", typed => {
    Prefix.of(typed)
  }) else return

  name = ask_until_valid("Name", "A name can't have control characters.", typed => {
    Name.of(typed)
  }) else return

  data.add(prefix, name) catch AlreadyAdded {} {
    return tell("Not added: there's already an originator with the prefix {prefix}.")
  }

  tell("Added {name}, with the prefix {prefix}.")
}

// Returns none if the clerk gives a blank answer, to go back to the menu.
fn ask_until_valid<T: Owned>(subject: Str, hint: Str, parse: fn(Str) -> T?) -> T? {
  loop {
    answer = clerk.ask("{subject} (blank to go back):")
    if answer.is_empty() { return none }
    if parse(answer) is some(value) { return value }
    tell(hint)
  }
}
