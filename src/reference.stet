// What a clerk calls a batch, such as the name of its file. References are compared in two ways,
// and each function that compares them says which in its name:
// - "Matching" is for a new batch, which is refused if its reference matches a sent one. It ignores
//   invisible characters and how accents are encoded, which a clerk can't see.
// - "Exact", or byte for byte, is for a saved file, which is damaged if a day repeats a reference.
//   Earlier versions saved references that match, and their files still have to open.
import unicode
import ./printable { is_printable }

pub type Reference = Text where is_printable(it), "must be printable text that isn't blank"

// Two references match if they have the same key. Invisible characters are dropped first, since one
// may be keeping a letter and its accent apart.
pub fn match_key(reference: Str) -> Text {
  var visible = ""
  for char in reference.chars {
    if not unicode.is_default_ignorable(char) { visible.push_char(char) }
  }

  unicode.nfc(visible)
}
