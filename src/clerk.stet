// How the program talks to the clerk.
import io
import system
import unicode

// The clerk has left without answering.
pub data Gone {}

// One line of a menu. The clerk picks it by typing its key.
pub data Choice { key: Text, label: Text }

fn Choice.line(self) -> Text { "{@key.pad_end(8)}  {@label}" }

// Fails if the line can't be written, so that nobody is asked about numbers that weren't shown.
pub fn tell(line: Str) { io.write_stdout("{line}\n") }

// Returns the answer, without the spaces around it.
fn ask(question: Str) -> Text {
  loop {
    tell(question)
    line = io.read_stdin_line(system.no_limit) else fail Gone {}
    if line.utf8() is some(answer) { return unicode.trim(answer) }
    tell("That isn't UTF-8 text.")
  }
}

// Asks until `parse` accepts the answer. Returns none if the clerk gives a blank answer.
pub fn ask_for<T: Owned>(subject: Str, hint: Str, parse: fn(Str) -> T?) -> T? {
  loop {
    answer = ask("{subject} (blank to go back):")
    if answer.is_empty() { return none }
    if parse(answer) is some(value) { return value }
    tell(hint)
  }
}

// Returns the index of the choice.
pub fn choose(title: Str, choices: [Choice]) -> Size {
  claim if succeeds { result < choices.size }

  tell("{title}:")
  for choice in choices { tell("  {choice.line()}") }
  loop {
    answer = ask("Your choice:")
    if choices.find_where(choice => choice.key.equals_no_case_ascii(answer)) is some(index) {
      return index
    }

    tell("Type the first word of one of the menu's lines.")
  }
}

// There's no default, so that a stray Enter decides nothing.
pub fn confirm(question: Str) -> Bool {
  loop {
    match ask("{question} [y/n]").lower_ascii() {
      "y" | "yes" => return true
      "n" | "no" => return false
      else => tell("Type y or n.")
    }
  }
}
