test "a size may come alone" {
  expect parse(each("250", "0250")) == Request { size: 250, reference: none }
}

test "a reference is the rest of the line after the word as" {
  start = each("2 as ", "2  AS  ", "2\tAs\t", "2\u{a0}aS\u{3000}")
  label = each("payroll.ach", "same as  before", "as", "7", "Ærø 銀行")
  expect parse("{start}{label}") == Request { size: 2, reference: Reference.of(label) }
}

test "a reference can't be blank, or act on the terminal" {
  typed = each("250 as", "250 AS \u{200b}", "250 as a\tb", "250 as \u{1b}[2J", "250 as x\u{7f}")
  expect parse(typed) fails BadAnswer { hint: bad_reference.hint }
}

test "any other mistake is left to the question's own hint, which is about the size" {
  typed = each("250 x", "1 000", "0 as x", "0 as", "as x", "250as x", "250 asx", "+1 as x", "1,000")
  expect parse(typed) is none
}

type SevenDigits = Int where 0 <= it <= 9_999_999

test "a prefix that starts with 0 isn't a size, whatever follows it" (ending: SevenDigits) {
  prefix = Prefix("0{ending.zero_pad(7)}")
  rest = each("", " as p.ach", " as", " as a\tb", " x", "\u{a0}1")
  expect parse("{prefix}{rest}") fails LooksLikePrefix { prefix }
}

test "a word that's nearly a prefix is a bad size" {
  expect parse(each("0110000x", "01100001x", "0110 0001", "0000000", "000000000")) is none
}
