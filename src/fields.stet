// The kinds of value that the user types, which are checked here as they come in.
import unicode

// A title, or a person's name.
pub type Name = Text where is_name(it), "must be one line of text, and not blank"

// A number of pages or sheets. The largest is a stack of paper some 30 feet high.
pub type Sheets = Int where 1 <= it <= 99_999

// Something that the user asked for and can't have, with the reason in their words.
pub data Refusal { reason: Text }

pub fn is_name(text: Str) -> Bool {
  not unicode.trim(text).is_empty() and not text.char_list().any(char => char.is_unsafe_to_print())
}

// Pasted text often has tabs, doubled spaces or direction marks, so those are tidied away. Other
// invisible marks stay, since some scripts need them.
pub fn parse_name(typed: Str) -> Name {
  name =
    tidy(without(typed, char => char.is_unsafe_to_print() and unicode.is_default_ignorable(char)))
  if name_key(name).is_empty() { fail Refusal { reason: "It can't be blank." } }
  name
}

// Names that differ only in their capitals, or in marks that can't be seen, have the same key.
pub fn name_key(name: Str) -> Text {
  unicode.name_key(tidy(without(name, unicode.is_default_ignorable)))
}

fn without(text: Str, is_dropped: fn(Char) -> Bool) -> Text {
  unicode.split_where(text, is_dropped).join("")
}

fn tidy(text: Str) -> Text {
  words = unicode.split_where(text, char => char.is_space() or char.is_unsafe_to_print())
  words.filter(word => not word.is_empty()).join(" ")
}

pub fn parse_sheets(typed: Str) -> Sheets {
  if typed.trim().to_int() is some(number) and Sheets.of(number) is some(sheets) { return sheets }
  fail Refusal { reason: "Type a whole number from 1 to 99999." }
}

expect parse_name("  Dépôt \t of\u{200e} Smith ") == "Dépôt of Smith"
expect parse_name("Smith\u{200e}'s co\u{200c}op") == "Smith's co\u{200c}op"
expect parse_name(" \u{a0}") fails Refusal { .. }
expect parse_sheets(" 12 ") == 12 and parse_sheets("99999") == 99_999

test "a number of sheets is whole and in range" {
  expect parse_sheets(each("", "0", "-1", "1.5", "ten", "100000")) fails Refusal { .. }
}
