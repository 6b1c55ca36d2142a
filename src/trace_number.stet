// A trace number is an originator's routing prefix followed by a sequence number.
import ./pool { Run, Sequence }

pub type Prefix = Text where is_prefix(it), "must be eight digits"

pub fn is_prefix(text: Str) -> Bool { text.size == 8 and text.bytes.all(byte => byte.is_digit()) }

pub fn format(prefix: Prefix, sequence: Sequence) -> Text {
  claim result.size == 15 and every byte in result.bytes { '0' <= byte <= '9' }
  claim result.bytes[..8] == prefix.bytes

  // The sequence number can be read back, so two of them never give the same trace number.
  claim result.bytes[8..].parse_digits(10) == sequence

  "{prefix}{sequence.zero_pad(7)}"
}

// Fifteen digits, and their two parts. The ending may be 0000000, which is never issued.
pub data TraceNumber { digits: Text, prefix: Prefix, ending: Int }

pub fn parse(text: Str) -> TraceNumber? {
  claim if result is some(number) {
    text.size == 15
      and text == number.digits
      and text.bytes[..8] == number.prefix.bytes
      and text.bytes[8..].parse_digits(10) == number.ending
  }

  if text.size != 15 { return none }
  TraceNumber {
    digits: text,
    prefix: try Prefix.of(text.first_bytes(8)),
    ending: try text.bytes[8..].parse_digits(10),
  }
}

pub fn run_text(prefix: Prefix, part: Run) -> Text {
  claim result.bytes[..15] == format(prefix, part.first).bytes
  claim result.bytes[result.size - 15..] == format(prefix, part.last).bytes
  claim if part.first == part.last {
    result.size == 15
  } else {
    result.size == 34 and result.bytes[15..19] == " to ".bytes
  }

  first = format(prefix, part.first)
  if part.size() == 1 { first } else { "{first} to {format(prefix, part.last)}" }
}

test "the sequence number is padded to seven digits" {
  expect format("01100001", 1) == "011000010000001"
  expect format("01100001", 9_999_999) == "011000019999999"
}

test "a prefix is exactly eight digits" {
  expect is_prefix("00000000")
  expect not is_prefix(each("", "1234567", "123456789", "1234567x", "+1234567", "١٢٣٤"))
}

test "a trace number is exactly fifteen digits" {
  expect parse("011000010000012")
    == TraceNumber { digits: "011000010000012", prefix: "01100001", ending: 12 }
  expect parse(each("12345678000001", "1234567800000001", "12345678+000001", "1234567é000001"))
    is none
}
