// The text that a clerk may give as a name or a reference, which is later printed as it is.

pub fn is_printable(text: Str) -> Bool {
  not text.is_blank() and not text.chars.any(char => char.is_unsafe_to_print())
}

test "printable text can't be blank, or act on the terminal" {
  expect is_printable("Café Müller & Co")
  expect not is_printable(each("", "  ", "a\nb", "\u{1b}[2J"))
}
