// What a clerk calls a batch, such as the name of its file.
import unicode
import ./printable { is_printable }

pub type Reference = Text where is_printable(it), "must be printable text that isn't blank"

// Two references match if they have the same key. Invisible characters are dropped first, since one
// may be keeping a letter and its accent apart.
pub fn match_key(reference: Str) -> Text {
  var visible = ""
  for char in reference.chars {
    if not unicode.is_default_ignorable(char) { visible.push_char(char) }
  }

  unicode.nfc(visible)
}
