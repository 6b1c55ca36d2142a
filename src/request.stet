// What a clerk types to ask for a batch: a size, like 250, or a size and a reference, like 250 as
// payroll.ach.
import unicode
import ./clerk { BadAnswer, Question }
import ./pool { BatchSize, fits_in_a_day }
import ./reference { Reference }
import ./trace_number { Prefix, is_prefix }

pub data Request { size: BatchSize, reference: Reference? }

pub const question = Question {
  subject: "Batch size, like 250 or 250 as payroll.ach",
  hint: "A batch size is a whole number from 1 to 9999999.",
  if_not_text: :say_so,
}

const bad_reference = BadAnswer { hint: "A reference can't be blank or have control characters." }

// The answer may have been meant for the menu, so it isn't asked for again.
pub data LooksLikePrefix { prefix: Prefix }

pub spec fn first_word(typed: Str) -> Str { cut_word(typed).0 }

// The size is the first word, and a reference is all that follows the word "as".
pub spec fn asks_for(typed: Str, size: Int, reference: Reference?) -> Bool {
  (digits, rest) = cut_word(typed)
  digits.parse_digits(10) == size
    and if reference is some(text) {
      cut_word(rest).0.lower_ascii() == "as" and cut_word(rest).1 == text
    } else {
      rest.is_empty()
    }
}

// Takes an answer with no spaces around it. Returns none unless it's a size, alone or followed by
// the word "as".
pub fn parse(typed: Str) -> Request? {
  claim if succeeds and result is some(request) { asks_for(typed, request.size, request.reference) }

  // A prefix that starts with 0 is refused here. Any other is left to be refused as too large.
  claim (fails LooksLikePrefix) == (is_prefix(first_word(typed)) and typed.starts_with("0"))
  claim if succeeds and result is some(request) and is_prefix(first_word(typed)) {
    not fits_in_a_day(request.size)
  }

  (digits, rest) = cut_word(typed)
  if Prefix.of(digits) is some(prefix) and prefix.starts_with("0") {
    fail LooksLikePrefix { prefix }
  }

  size = try parse_size(digits)
  if rest.is_empty() { return Request { size, reference: none } }

  (word, label) = cut_word(rest)
  if word.lower_ascii() != "as" { return none }
  reference = Reference.of(label) else fail bad_reference
  Request { size, reference }
}

fn parse_size(digits: Str) -> BatchSize? { BatchSize.of(try digits.parse_digits(10)) }

// Returns the first word, and the rest without the spaces around it.
fn cut_word(text: Str) -> (Str, Str) {
  claim text.starts_with(result.0) and result.1 == unicode.trim(text[result.0.size..])

  // A word is never cut short, so 250 can't be read as 25.
  claim text[result.0.size..].chars.first()?.is_space() != false

  (word, rest) = unicode.split_prefix_where(text, char => not char.is_space())
  (word, unicode.trim(rest))
}
