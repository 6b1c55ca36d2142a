// How the program talks to the clerk. On a terminal, questions have a menu and a line editor.
// Anywhere else, each question is a line of output, and each answer is a line of input.
// A question fails with Interrupted if the clerk leaves without answering it.
import io
import screen_io { Interrupted, ScreenIo }
import system
import terminal { NoTerminal }
import unicode
import extra/prompt

const utf8_hint = "That isn't UTF-8 text."

// The subject is asked with a colon after it. A bad answer gets the hint, and the question again.
pub data Question { subject: Text, hint: Text, if_not_text: NotText = :give_hint }

// What an answer gets if it isn't UTF-8: the question's hint, or a line that says just that.
pub type NotText = give_hint | say_so

// What a parser fails with, to give a hint that's more to the point than the question's.
pub data BadAnswer { hint: Text }

// One line of a menu. The clerk can pick it by typing its key or, on a terminal, by searching its
// key and label. A mark is for what comes and goes, and is shown but never searched.
pub data Choice { key: Text, label: Text, mark: Text? = none }

fn Choice.line(self) -> Text { "{@key.pad_end(8)}  {@label}" }

fn Choice.marked_line(self) -> Text {
  if @mark is some(mark) { "{@line()} ({mark})" } else { @line() }
}

// Fails if the line can't be written, so that nobody is asked about numbers that weren't shown.
pub fn tell(line: Str) { io.write_stdout("{line}\n") }

// Asks until `parse` accepts the answer. It rejects one by returning none or failing with
// BadAnswer, and any other failure ends the question.
pub fn ask_until<T: Owned, E>(question: Question, parse: fn(Str) -> T? fails E | BadAnswer) -> T {
  claim if succeeds {
    last ask returned answer and identical(some(result), parse(answer))
  }

  not_text_hint = match question.if_not_text {
    :give_hint => question.hint
    :say_so => utf8_hint
  }

  loop {
    answer = ask("{question.subject}:", not_text_hint)
    parsed = parse(answer) catch BadAnswer { hint } {
      tell(hint)
      continue
    }

    if take parsed is some(value) { return value }
    tell(question.hint)
  }
}

// Like ask_until, but offers the clerk a blank answer to go back, and then returns none.
pub fn ask_for<T: Owned, E>(question: Question, parse: fn(Str) -> T? fails E | BadAnswer) -> T? {
  claim if succeeds {
    last ask returned answer
      and if answer.is_empty() {
        result is none
      } else {
        result is not none and identical(result, parse(answer))
      }
  }

  // A blank is a good answer whose value is none, and so isn't asked for again.
  subject = "{question.subject} (blank to go back)"
  ask_until<T?, E>(Question { ..question, subject }, answer => {
    if answer.is_empty() { some(none) } else { some(some(try parse(answer))) }
  })
}

// Returns the answer without the spaces around it. One that isn't text gets the hint.
fn ask(question: Str, not_text_hint: Str) -> Text {
  claim if succeeds {
    (last edit_line returned result) or (last read_answer returned result)
  }

  on_terminal(screen => with ScreenIo = screen { edit_line(question) })
    else read_answer(question, not_text_hint)
}

// Returns the index of the choice.
pub fn choose(title: Str, choices: [Choice]) -> Size {
  claim if succeeds { result < choices.size }
  claim if succeeds {
    (last select(_, choices) returned result) or (last read_choice(_, choices) returned result)
  }

  on_terminal(screen => with ScreenIo = screen { select(title, choices) })
    else read_choice(title, choices)
}

// There's no default, so that a stray Enter decides nothing.
pub fn confirm(question: Str) -> Bool {
  claim before prompt.confirm(_, default) { default is none }
  claim if succeeds {
    (last prompt.confirm returned result) or (last read_yes_or_no returned result)
  }

  on_terminal(screen => with ScreenIo = screen { prompt.confirm(question, none) })
    else read_yes_or_no(question)
}

// Returns none, without asking, unless the clerk is at a terminal that can be drawn on. With
// redirected output, a question that's drawn on the terminal would be about numbers that aren't.
fn on_terminal<T: Owned>(draw: fn(terminal.PromptIo) -> T fails Interrupted) -> T? {
  if not Terminal.is_terminal(:input) or not Terminal.is_terminal(:output) { return none }

  terminal.prompt(draw) catch NoTerminal(_) { return none }
}

fn edit_line(question: Str) -> Text {
  claim if succeeds {
    last prompt.Input.read returned :text(typed) and result == unicode.trim(typed)
  }

  var input = prompt.Input.new("{question} ", [])
  :text(answer) = input.read() else fail Interrupted {}
  unicode.trim(answer)
}

fn select(title: Str, choices: [Choice]) -> Size {
  claim before prompt.Menu.new(_, lines) {
    lines.size == choices.size and every at, line in lines { line == choices[at].line() }
  }

  claim if succeeds {
    last prompt.Menu.select returned some(index) and index == result
  }

  // A menu searches the whole of each line, so the marks go above it.
  var notes = ""
  for choice in choices {
    if choice.mark is not none { notes += "Note: {choice.marked_line()}\n" }
  }

  var menu = prompt.Menu.new("{notes}{title}:", choices.map(choice => choice.line()))
  menu.select() else fail Interrupted {}
}

fn read_answer(question: Str, not_text_hint: Str = utf8_hint) -> Text {
  claim if succeeds {
    last io.read_stdin_line returned some(line)
      and line.utf8() is some(typed)
      and result == unicode.trim(typed)
  }

  loop {
    tell(question)
    line = io.read_stdin_line(system.no_limit) else fail Interrupted {}
    if line.utf8() is some(answer) { return unicode.trim(answer) }
    tell(not_text_hint)
  }
}

fn read_choice(title: Str, choices: [Choice]) -> Size {
  claim if succeeds {
    result < choices.size
      and last read_answer returned typed
      and choices[result].key.equals_no_case_ascii(typed)
  }

  tell("{title}:")
  for choice in choices { tell("  {choice.marked_line()}") }
  loop {
    answer = read_answer("Your choice:")
    if choices.find_where(choice => choice.key.equals_no_case_ascii(answer)) is some(index) {
      return index
    }

    tell("Type the first word of one of the menu's lines.")
  }
}

fn read_yes_or_no(question: Str) -> Bool {
  claim if succeeds {
    last read_answer returned typed
      and if result {
        typed.lower_ascii() is "y" | "yes"
      } else {
        typed.lower_ascii() is "n" | "no"
      }
  }

  loop {
    match read_answer("{question} [y/n]").lower_ascii() {
      "y" | "yes" => return true
      "n" | "no" => return false
      else => tell("Type y or n.")
    }
  }
}
