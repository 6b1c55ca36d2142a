// A clerk's session: the menu of originators, and adding one.
import ./clerk { Choice, Question, tell }
import ./finding
import ./issuing { Calendar }
import ./listing
import ./next_number
import ./originator { Name }
import ./store { AlreadyAdded, Store }
import ./trace_number { Prefix }

const prefix_question = Question {
  subject: "Routing prefix",
  hint: "A prefix is exactly eight digits.",
  if_not_text: :say_so,
}

const name_question = Question {
  subject: "Name",
  hint: "A name can't have control characters.",
  if_not_text: :say_so,
}

// Whether the clerk's latest choice was the menu's line for this prefix.
pub spec fn is_picked(prefix: Prefix) -> Bool {
  last clerk.choose(_, choices) returned index
    and index < choices.size
    and choices[index].key == prefix
}

pub fn run(data: Store, calendar: Calendar) {
  claim before issuing.serve(_, prefix, _) { is_picked(prefix) }

  loop {
    prefixes = data.prefixes()
    var choices = originator_choices(data, prefixes)
    choices.push(Choice { key: "add", label: "Add an originator" })
    choices.push(Choice { key: "find", label: "Find a trace number" })
    choices.push(Choice { key: "list", label: "List a day's batches" })
    choices.push(Choice { key: "next", label: "Set the next trace number" })
    choices.push(Choice { key: "quit", label: "Close the program" })

    index = clerk.choose("Originator", choices)
    if index < prefixes.size {
      issuing.serve(data, prefixes[index], calendar)
      continue
    }

    match choices[index].key {
      "add" => add_originator(data)
      "find" => finding.run(data)
      "list" => listing.run(data, calendar.day())
      "next" => next_number.run(data)
      else => return
    }
  }
}

fn originator_choices(data: Store, prefixes: [Prefix]) -> List<Choice> {
  claim result.size == prefixes.size and every at, choice in result { choice.key == prefixes[at] }

  var choices = List<Choice>()
  for prefix in prefixes { choices.push(choice_for(data, prefix)) }
  choices
}

// One originator's bad file doesn't hold up the others. Picking it says what's wrong.
fn choice_for(data: Store, prefix: Prefix) -> Choice {
  // What's searched is just the prefix and the name, whatever else is saved.
  claim result.key == prefix
  claim every Store.load(_, _) returned loaded { result.label == loaded.originator.name }

  originator = (data.load(prefix).originator) catch _ {
    return Choice { key: prefix, label: "(its file can't be read)" }
  }

  mark: Text? = if originator.reserved is none { none } else { "batch reserved" }
  Choice { key: prefix, label: originator.name, mark }
}

fn add_originator(data: Store) {
  prefix = clerk.ask_for(prefix_question, typed => Prefix.of(typed)) else return
  name = clerk.ask_for(name_question, typed => Name.of(typed)) else return

  data.add(prefix, name) catch AlreadyAdded {} {
    return tell("Not added: there's already an originator with the prefix {prefix}.")
  }

  tell("Added {name}, with the prefix {prefix}.")
}
