// What holds on every screen, whichever keys are pressed.
import json
import random
import ./cases { Case }
import ./desk { Desk, desk_with, down, escape, line_with }
import ./preview { Preview }
import ./sketch { case_of, random_sketch }
import ./versions

test "sections, documents and volumes are added below the cursor" {
  var desk = desk_with("1")
  screen = desk.press("{down}sPleadings\raComplaint\r12\rv")
  expect desk.sketch() == "1 Pleadings 2:12 |"
  expect screen.contains("Complaint") and screen.contains("12 pp") and screen.contains("VOLUME 2")
}

test "an answer that's refused can be corrected or given up" {
  var desk = desk_with("")
  expect desk.press("aAnswer\r3x\r").contains("Type a whole number")
  _ = desk.press("\x7f\raReply\r{escape}")
  expect desk.sketch() == "1:3" and desk.state.dialog is none
}

test "a pasted zero-width space doesn't make a name, or make it a new one" {
  var desk = desk_with("Motions")
  expect desk.press("sMotions\u{200b}\r").contains("already a section")
  expect desk.press("\x15\u{200b}\r").contains("can't be blank")
}

test "q in a prompt is only a letter" {
  var desk = desk_with("")
  _ = desk.press("sq\r")
  expect desk.sketch() == "q" and not desk.session.has_quit()
}

test "J, K and the arrows with Shift carry the selected row" {
  var desk = desk_with("1 2 | 3")
  _ = desk.press("jJJ\x1b[1;2B")
  expect desk.sketch() == "2 | 3 1"
  _ = desk.press("K\x1b[1;2A")
  expect desk.sketch() == "2 1 | 3"
}

test "a volume isn't carried if that would put a document in another section" {
  (sketch, keys) = each(
    ("A 1 | 2 | B 3", "J"),
    ("A 1 | 2 | B 3", "jjjK"),
    ("A 1 | 2 | B 3", "jjjJ"),
    ("1 | A 2", "J"),
  )

  var desk = desk_with(sketch)
  screen = desk.press(keys)
  expect desk.sketch() == sketch and desk.state.is_saved
  expect screen.contains(`Section "A" is in the way`) and screen.contains("sections or documents")
  expect desk.press("u").contains("nothing to undo")
}

test "a volume is carried if every document keeps its section" {
  (sketch, keys, expected) =
    each(("A 1 | 2 | B 3", "jjjjjK", "B 3 | A 1 | 2"), ("A 1 | 2 | 3", "jjjJ", "A 1 | 3 | 2"))

  var desk = desk_with(sketch)
  _ = desk.press(keys)
  expect desk.sketch() == expected
}

test "what's picked up is dropped below the cursor" {
  var desk = desk_with("A 1 2 B 3 | 4")
  expect desk.press("\r").contains("Pick something up")
  expect desk.press("j j ").contains("2 rows picked up")
  _ = desk.press("jjjjj\r")
  expect desk.sketch() == "1 B 3 | 4 A 2" and desk.state.picked.is_empty()
}

test "a row is renamed or removed" {
  var desk = desk_with("A 1 2")
  expect desk.press("jeB\rjxe, signed\r").contains("Paper 2, signed")
  expect desk.sketch() == "AB 2"
}

test "changes are undone and redone, and a key that changed nothing doesn't count" {
  var desk = desk_with("1 2")
  _ = desk.press("jJJxu")
  expect desk.sketch() == "2 1"
  expect desk.press("uu").contains("nothing to undo") and desk.sketch() == "1 2"
  expect not desk.press("U").contains("nothing to undo") and desk.sketch() == "2 1"
  expect desk.press("vU").contains("nothing to redo")
}

test "a volume that's too thick says so, and f splits it" {
  var desk = desk_with("Exhibits 1:300 2:209")
  screen = desk.press("jjj")
  expect screen.contains("12 OVER 512/500 sheets")
  expect desk.press("f").contains("VOLUME 2 Exhibits, continued")
  expect desk.sketch() == "Exhibits 1:300 | 2:209" and desk.state.cursor == 4
}

test "f uses the empty volume that was added for the overflow" {
  var desk = desk_with("1:300", ["1:300"])
  screen = desk.press("2aAnn\r\r\r1jaDeposition\r300\rvf3")
  expect desk.sketch() == "1:300 | 2:300" and screen.contains("1 empty binder")
}

test "a document that's thicker than a binder isn't split" {
  var desk = desk_with("1:600")
  expect desk.press("f").contains("thicker than a binder") and desk.sketch() == "1:600"
  expect desk.press("b\x15750\r").contains("601/750 sheets")
}

test "the outline shows each tab, and what a holder of the last edition would do" {
  var desk = desk_with("1 2 3 4", ["1 2 3 4"])
  expect desk.press("").contains("Edition 1, issued 2027-01-09")
  screen = desk.press("jaReply\r7\rkJJJkx")
  expect desk.sketch() == "5:7 2 1 4"
  expect line_with(screen, "Reply") == "0.1 Reply insert 7 pp"
  expect line_with(screen, "Paper 4") == "4 Paper 4 1 pp"
  expect screen.contains("Since edition 1: 1 to pull, 1 to move, 1 to insert")
}

test "the outline's hints allow for the sizes of the latest edition's binders" {
  var desk = desk_with("1:20")
  _ = desk.press("b\x15100\rpyb\x15500\rjvaDeposition\r300\rpy")
  screen = desk.press("kx")
  expect line_with(screen, "Paper 1") == "1 Paper 1 move 20 pp"
  expect line_with(screen, "Deposition") == "2 Deposition 300 pp"
}

test "the case has a title" {
  var desk = desk_with("")
  expect line_with(desk.press("t\x15Ames v. Boyd\r"), "Ames") == "Ames v. Boyd Nothing issued yet"
}

test "printing issues the changes, after y, and undo stops there" {
  var desk = desk_with("1 2", ["1 2"])
  expect desk.press("jJp").contains("Issue edition 2")
  expect desk.press("n").contains("Since edition 1") and not desk.has_printed
  expect desk.press("py").contains("Edition 2, issued") and desk.has_printed
  expect desk.press("u").contains("nothing to undo")
}

test "nothing is printed while a volume is too thick" {
  var desk = desk_with("1 | 2:500")
  expect desk.press("p").contains("Volume 2 is too thick") and not desk.has_printed
}

test "a revised document keeps its tab, and its old copy is pulled" {
  var desk = desk_with("1:5 2", ["1:5 2"])
  screen = desk.press("2aAnn\r\r\r1jr\rr\r2")
  expect screen.contains("Volume 1: Tab 1, Paper 1 (5 pages)")
  expect line_with(screen, "Ann") == "Ann team edition 1 1 to pull, 1 to insert"
  expect desk.press("3").contains("1 x Tab 1, Paper 1, version 2 (5 pages)")
  expect desk.press("1pyr\x156\r").contains("Paper 1, version 3") and desk.sketch() == "1:6 2"
}

test "a document that was never issued stays at its first version" {
  var desk = desk_with("1:5")
  expect line_with(desk.press("jr0\r"), "Paper") == "1 Paper 1 50 pp"
}

test "a pulled document comes back with its tab, and a holder who never pulled it keeps it" {
  var desk = desk_with("3", ["1 2 3", "3"])
  expect line_with(desk.press("Rj\r"), "Paper 2") == "2 Paper 2 insert 1 pp"
  expect desk.press("kR\rR").contains("Every document") and desk.sketch() == "1 2 3"
  expect line_with(desk.press("2aAnn\r\rj\r"), "Ann") == "Ann team edition 1 no documents to handle"
}

test "a document that's revised, pulled and restored still has its old copy replaced" {
  var desk = desk_with("1:5 2", ["1:5 2"])
  _ = desk.press("2aAnn\r\r\r1jr\x159\re, signed\rx")
  expect line_with(desk.press("R"), "Tab 1").contains("Paper 1, signed, version 2 (9 pages)")
  expect line_with(desk.press("\r2"), "Ann") == "Ann team edition 1 1 to pull, 1 to insert"
}

test "w marks a section or a volume, or clears it if it's all marked" {
  var desk = desk_with("A 1 2* | 3 B 4")
  _ = desk.press("jw")
  expect desk.sketch() == "A 1* 2* | 3* B 4"
  _ = desk.press("w")
  expect desk.sketch() == "A 1 2 | 3 B 4"
  _ = desk.press("uu")
  expect desk.sketch() == "A 1 2* | 3 B 4"
  _ = desk.press("jjjw")
  expect desk.sketch() == "A 1 2* | 3* B 4*"
  _ = desk.press("kk jjjjj\r")
  expect desk.sketch() == "A 2* | 3* B 4* 1"
  _ = desk.press("kkx")
  expect desk.sketch() == "A 2* | 3* 4* 1"
}

test "a mark is shown, and is a change to issue, but makes no new version" {
  var desk = desk_with("1 2", ["1 2"])
  screen = desk.press("jw")
  expect line_with(screen, "Paper 1") == "1 Paper 1 team only 1 pp"
  expect line_with(screen, "Paper 2") == "2 Paper 2 1 pp"
  expect desk.press("p").contains("Issue edition 2")
  expect line_with(desk.press("yw"), "Paper 1") == "1 Paper 1 1 pp"
}

test "w on a row that has no documents changes nothing" {
  var desk = desk_with("A | B 1")
  expect desk.press("wjwu").contains("nothing to undo") and desk.sketch() == "A | B 1"
}

test "w on a section or a volume with no documents says to add one" {
  var desk = desk_with("1 Work |")
  expect desk.press(each("jjw", "jjjw")).contains("add a document and then mark it")
  expect desk.sketch() == "1 Work |" and desk.press("u").contains("nothing to undo")
}

test "w marks nothing while rows are picked up, and says to put them back" {
  var desk = desk_with("1 2 3")
  screen = desk.press("j j jw")
  expect desk.sketch() == "1 2 3" and screen.count("»") == 2
  expect screen.contains("put them back first") and desk.press("u").contains("nothing to undo")
  _ = desk.press(escape)
  _ = desk.press("w")
  expect desk.sketch() == "1 2 3*"
}

test "w either does all that was selected, or changes nothing and says why" (seed: u64) {
  var rng = random.new(seed), desk = desk_with(random_sketch(edit rng))
  for _ in 0..20 {
    desk.state.cursor = rng.below(desk.state.case.draft.rows.size)
    _ = desk.press(["w", " ", escape, escape][rng.below(4)])
    desk.state.cursor = rng.below(desk.state.case.draft.rows.size)
    var before = copy desk.state
    _ = desk.press("w")

    meant = before.picked.keys() + before.case.draft.family(before.cursor)
    marks = marks_at(meant, desk.state)
    if desk.state.notice is some(notice) {
      expect notice.is_problem and (marks.is_empty() or not before.picked.is_empty())
      expect desk.state.case.value == before.case.value and desk.state.picked == before.picked

      var after = copy desk.state
      before.undo()
      after.undo()
      expect after.case.value == before.case.value
    } else {
      were_all_marked = not marks_at(meant, before).has(false)
      expect not marks.is_empty() and not marks.has(were_all_marked)
    }
  }
}

// Returns whether each document among these rows is marked.
fn marks_at(places: [Size], state: App) -> List<Bool> {
  places.filter_map(at => {
    :item(:document(document)) = state.case.draft.rows[at] else return none
    document.is_team_only()
  })
}

test "a document keeps its mark when it's moved, renamed, revised, pulled and restored" {
  var desk = desk_with("1 2", ["1 2"])
  _ = desk.press("jwJe, draft\rr0\rxpyR\r")
  expect desk.sketch() == "2 1:10*"
}

test "a new document starts marked if its section has others, and all are marked" {
  (sketch, keys, expected) = each(
    ("A 1 B 2*", "jjjj", "A 1 B 2* 3*"),
    ("A 1 B 2*", "jjj", "A 1 B 3* 2*"),
    ("A 1* B 2", "jj", "A 1* 3* B 2"),
    ("A 1* | B 2", "jjj", "A 1* | 3* B 2"),
    ("1* A 2", "", "3* 1* A 2"),
    ("A 1* | 2", "jj", "A 1* 3 | 2"),
    ("A 1 | 2*", "jjjj", "A 1 | 2* 3"),
    ("1* A | B 2*", "jj", "1* A 3 | B 2*"),
    ("A 1* 2*", "", "3 A 1* 2*"),
  )

  var desk = desk_with(sketch)
  _ = desk.press("{keys}aNew\r1\r")
  expect desk.sketch() == expected
}

test "a document that's restored among marked ones isn't marked" {
  var desk = desk_with("A 1*", ["A 1* 2", "A 1*"])
  _ = desk.press("jjR\r")
  expect desk.sketch() == "A 1* 2"
}

// A prompt needs an answer before anything comes of it, so some of these are several keys.
const moves: List<Str> = [
  "j",
  "k",
  "J",
  "K",
  " ",
  "\r",
  "\t",
  "x",
  "u",
  "U",
  "v",
  "f",
  "R",
  "A",
  "p",
  "y",
  "1",
  "2",
  "3",
  "a",
  "s",
  "e",
  "r",
  "b",
  "w",
  "o",
  "Z\r",
  "9\r",
  "300\r",
  "\x1b[F",
  "\x1b[H",
  "\x1b[C",
  escape,
]

test "no keys leave a selection off its list, or the screen behind the case" (seed: u64) {
  var rng = random.new(seed), desk = desk_with("A 1 2:300 | B 3", ["4 3 2 1", "A 1 2:300 | B 3"])
  _ = desk.press("2aAnn\r\r\r1")
  for _ in 0..40 {
    _ = desk.press(moves[rng.below(moves.size)])
    case = desk.state.case.value
    expect desk.state.cursor < case.draft.rows.size
    expect desk.state.holder < max(case.holders.size, 1)
    expect desk.state.picked.all(at => case.draft.rows[at] is :item(_))
    expect desk.state.preview.packet == Preview(case).packet
  }
}

// Returns an issued case of three documents, whose ids, versions and tabs are near their limits.
fn case_with_extreme_numbers(edit rng: random.Rng) -> Case {
  var numbers = [Int.min_value(), -1, 0, 1, 2, Int.max_value() - 1, Int.max_value()]
  var tabs = [1, Size.largest() - 1, Size.largest()].flat_map(part => [
    "{part}",
    "1.{part}",
    "{Size.largest()}.0.{part}",
  ])

  rng.shuffle(edit numbers)
  rng.shuffle(edit tabs)
  var saved = json.encode(case_of(["11 12 13"]))
  for at in 0..3 {
    (id, version) = (numbers[at], numbers[rng.below(numbers.size)])
    saved = saved
      .replace(`"id":` + "{11 + at},", `"id":` + "{id},")
      .replace(
        `Paper ` + "{11 + at}" + `","pages":1,"version":1`,
        "Paper\",\"pages\":1,\"version\":{version}",
      )
      .replace("[{11 + at},\"{1 + at}\"]", "[{id},\"{tabs[at]}\"]")
  }

  json.decode_saved<Case>(saved) catch _ { panic("any such numbers can be read") }
}

test "whatever numbers were saved, documents are added, and revised unless no version is left" (
  seed: u64,
) {
  var rng = random.new(seed), desk = Desk { state: App(case_with_extreme_numbers(edit rng)) }
  for added in 1..=4 {
    desk.state.cursor = 1 + rng.below(desk.state.case.draft.rows.size - 1)
    before = desk.state.case.draft.documents()[desk.state.cursor - 1]
    screen = desk.press("r\r")
    after = desk.state.case.draft.documents()[desk.state.cursor - 1]
    if before.version == Int.max_value() {
      expect after == before and screen.contains("as a new document")
      _ = desk.press(escape)
    } else {
      expect after.version == before.version + 1
    }

    _ = desk.press("aNew\r1\rpy")
    reopened = json.decode_saved<Case>(json.encode(desk.state.case.value))
    expect versions.check(reopened) and not reopened.has_changes()
    expect reopened.draft.documents().size == 3 + added and reopened.register.tabs.size == 3 + added
  }
}

test "every screen and dialog can be drawn at any size" (columns: u8, rows: u8) {
  var desk = desk_with("A 2:600 | 3", ["1 2"])
  desk.session.resize((Int(columns), Int(rows)))
  for keys in ["R", escape, "2", "aAnn", "\r", "\r", "\r", "x", "n", "3"] { _ = desk.press(keys) }
}
