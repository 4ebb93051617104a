// The kinds of value that the user types, which are checked here as they come in.
import unicode

// A title, or a person's name.
pub type Name = Text where is_name(it), "must be one line of text, and not blank"

// A number of pages or sheets. The largest is a stack of paper some 30 feet high.
pub type Sheets = Int where 1 <= it <= 99_999

// Something that the user asked for and can't have, with the reason in their words.
pub data Refusal { reason: Text }

pub fn is_name(text: Str) -> Bool {
  not unicode.trim(text).is_empty() and not text.char_list().any(char => char.is_unsafe_to_print())
}

// Pasted text often has tabs, doubled spaces or invisible marks, so those are tidied away.
pub fn parse_name(typed: Str) -> Name {
  words = unicode.split_where(typed, char => char.is_space() or char.is_unsafe_to_print())
  name = words.filter(word => not word.is_empty()).join(" ")
  if not is_name(name) { fail Refusal { reason: "It can't be blank." } }
  name
}

pub fn parse_sheets(typed: Str) -> Sheets {
  if typed.trim().to_int() is some(number) and Sheets.of(number) is some(sheets) { return sheets }
  fail Refusal { reason: "Type a whole number from 1 to 99999." }
}

expect parse_name("  Dépôt \t of\u{200e} Smith ") == "Dépôt of Smith"
expect parse_name(" \u{a0}") fails Refusal { .. }
expect parse_sheets(" 12 ") == 12 and parse_sheets("99999") == 99_999

test "a number of sheets is whole and in range" {
  expect parse_sheets(each("", "0", "-1", "1.5", "ten", "100000")) fails Refusal { .. }
}
