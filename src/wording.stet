// The phrases that more than one of the menu's choices print.
import ./reference { Reference }
import ./trace_number { Prefix }

pub const number_hint = "A trace number is exactly fifteen digits."

pub fn numbers(count: Int) -> Text { count.with_noun("number", "numbers") }

// Batches and their entries are counted from 1.
pub fn ordinal(index: Int) -> Text { (index + 1).with_commas() }

// What follows a batch's description, which is nothing if it has no reference.
pub fn as_reference(reference: Reference?) -> Text {
  if reference is some(text) { ", as {text}" } else { "" }
}

pub fn unreadable(prefix: Prefix) -> Text { "{prefix}: its file can't be read." }

pub fn unknown_prefix(prefix: Prefix) -> Text { "No originator has the prefix {prefix}." }

pub fn in_use(prefix: Prefix) -> Text {
  "Another session is working on {prefix}. Try again when it has finished."
}
