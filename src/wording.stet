// The phrases that batches are described in, wherever they're shown.
import ./originator { Reference }

pub fn numbers(count: Int) -> Text { count.with_noun("number", "numbers") }

// What follows a batch's description, which is nothing if it has no reference.
pub fn as_reference(reference: Reference?) -> Text {
  if reference is some(text) { ", as {text}" } else { "" }
}
