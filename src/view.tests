// What the screens share: prompts, the title and printing, and what holds whatever is pressed.
import json
import random
import ./cases { Case }
import ./desk { Desk, desk_with, escape, line_with }
import ./preview { Preview }
import ./sketch { case_of }
import ./versions

test "an answer that's refused can be corrected or given up" {
  var desk = desk_with("")
  expect desk.press("aAnswer\r3x\r").contains("Type a whole number")
  _ = desk.press("\x7f\raReply\r{escape}")
  expect desk.sketch() == "1:3" and desk.state.dialog is none
}

test "a pasted zero-width space doesn't make a name, or make it a new one" {
  var desk = desk_with("Motions")
  expect desk.press("sMotions\u{200b}\r").contains("already a section")
  expect desk.press("\x15\u{200b}\r").contains("can't be blank")
}

test "q in a prompt is only a letter" {
  var desk = desk_with("")
  _ = desk.press("sq\r")
  expect desk.sketch() == "q" and not desk.session.has_quit()
}

test "the case has a title" {
  var desk = desk_with("")
  expect line_with(desk.press("t\x15Ames v. Boyd\r"), "Ames") == "Ames v. Boyd Nothing issued yet"
}

test "printing issues the changes, after y, and undo stops there" {
  var desk = desk_with("1 2", ["1 2"])
  expect desk.press("jJp").contains("Issue edition 2")
  expect desk.press("n").contains("Since edition 1") and not desk.has_printed
  expect desk.press("py").contains("Edition 2, issued") and desk.has_printed
  expect desk.press("u").contains("nothing to undo")
}

test "nothing is printed while a volume is too thick" {
  var desk = desk_with("1 | 2:500")
  expect desk.press("p").contains("Volume 2 is too thick") and not desk.has_printed
}

// A prompt needs an answer before anything comes of it, so some of these are several keys.
const moves: List<Str> = [
  "j",
  "k",
  "J",
  "K",
  " ",
  "\r",
  "\t",
  "x",
  "u",
  "U",
  "v",
  "f",
  "R",
  "A",
  "p",
  "y",
  "1",
  "2",
  "3",
  "a",
  "s",
  "e",
  "r",
  "b",
  "w",
  "o",
  "Z\r",
  "9\r",
  "300\r",
  "\x1b[F",
  "\x1b[H",
  "\x1b[C",
  escape,
]

test "no keys leave a selection off its list, or the screen behind the case" (seed: u64) {
  var rng = random.new(seed), desk = desk_with("A 1 2:300 | B 3", ["4 3 2 1", "A 1 2:300 | B 3"])
  _ = desk.press("2aAnn\r\r\r1")
  for _ in 0..40 {
    _ = desk.press(moves[rng.below(moves.size)])
    case = desk.state.case.value
    expect desk.state.cursor < case.draft.rows.size
    expect desk.state.holder < max(case.holders.size, 1)
    expect desk.state.picked.all(at => case.draft.rows[at] is :item(_))
    expect desk.state.preview.value == Preview(case)
  }
}

// Returns an issued case of three documents, whose ids, versions and tabs are near their limits.
fn case_with_extreme_numbers(edit rng: random.Rng) -> Case {
  var numbers = [Int.min_value(), -1, 0, 1, 2, Int.max_value() - 1, Int.max_value()]
  var tabs = [1, Size.largest() - 1, Size.largest()].flat_map(part => [
    "{part}",
    "1.{part}",
    "{Size.largest()}.0.{part}",
  ])

  rng.shuffle(edit numbers)
  rng.shuffle(edit tabs)
  var saved = json.encode(case_of(["11 12 13"]))
  for at in 0..3 {
    (id, version) = (numbers[at], numbers[rng.below(numbers.size)])
    saved = saved
      .replace(`"id":` + "{11 + at},", `"id":` + "{id},")
      .replace(
        `Paper ` + "{11 + at}" + `","pages":1,"version":1`,
        "Paper\",\"pages\":1,\"version\":{version}",
      )
      .replace("[{11 + at},\"{1 + at}\"]", "[{id},\"{tabs[at]}\"]")
  }

  json.decode_saved<Case>(saved) catch _ { panic("any such numbers can be read") }
}

test "whatever numbers were saved, documents are added, and revised unless no version is left" (
  seed: u64,
) {
  var rng = random.new(seed), desk = Desk { state: App(case_with_extreme_numbers(edit rng)) }
  for added in 1..=4 {
    desk.state.cursor = 1 + rng.below(desk.state.case.draft.rows.size - 1)
    before = desk.state.case.draft.documents()[desk.state.cursor - 1]
    screen = desk.press("r\r")
    after = desk.state.case.draft.documents()[desk.state.cursor - 1]
    if before.version == Int.max_value() {
      expect after == before and screen.contains("as a new document")
      _ = desk.press(escape)
    } else {
      expect after.version == before.version + 1
    }

    _ = desk.press("aNew\r1\rpy")
    reopened = json.decode_saved<Case>(json.encode(desk.state.case.value))
    expect versions.check(reopened) and not reopened.has_changes()
    expect reopened.draft.documents().size == 3 + added and reopened.register.tabs.size == 3 + added
  }
}

test "every screen and dialog can be drawn at any size" (columns: u8, rows: u8) {
  var desk = desk_with("A 2:600 | 3", ["1 2"])
  desk.session.resize((Int(columns), Int(rows)))
  for keys in ["R", escape, "2", "aAnn", "\r", "\r", "\r", "x", "n", "3"] { _ = desk.press(keys) }
}
