// The outline's keys, but for w, which is in marking.tests.
import ./desk { desk_with, down, line_with }

test "sections, documents and volumes are added below the cursor" {
  var desk = desk_with("1")
  screen = desk.press("{down}sPleadings\raComplaint\r12\rv")
  expect desk.sketch() == "1 Pleadings 2:12 |"
  expect screen.contains("Complaint") and screen.contains("12 pp") and screen.contains("VOLUME 2")
}

test "a row is renamed or removed" {
  var desk = desk_with("A 1 2")
  expect desk.press("jeB\rjxe, signed\r").contains("Paper 2, signed")
  expect desk.sketch() == "AB 2"
}

test "changes are undone and redone, and a key that changed nothing doesn't count" {
  var desk = desk_with("1 2")
  _ = desk.press("jJJxu")
  expect desk.sketch() == "2 1"
  expect desk.press("uu").contains("nothing to undo") and desk.sketch() == "1 2"
  expect not desk.press("U").contains("nothing to undo") and desk.sketch() == "2 1"
  expect desk.press("vU").contains("nothing to redo")
}

test "J, K and the arrows with Shift carry the selected row" {
  var desk = desk_with("1 2 | 3")
  _ = desk.press("jJJ\x1b[1;2B")
  expect desk.sketch() == "2 | 3 1"
  _ = desk.press("K\x1b[1;2A")
  expect desk.sketch() == "2 1 | 3"
}

test "a volume isn't carried if that would put a document in another section" {
  (sketch, keys) = each(
    ("A 1 | 2 | B 3", "J"),
    ("A 1 | 2 | B 3", "jjjK"),
    ("A 1 | 2 | B 3", "jjjJ"),
    ("1 | A 2", "J"),
  )

  var desk = desk_with(sketch)
  screen = desk.press(keys)
  expect desk.sketch() == sketch and desk.state.is_saved
  expect screen.contains(`Section "A" is in the way`) and screen.contains("sections or documents")
  expect desk.press("u").contains("nothing to undo")
}

test "a volume is carried if every document keeps its section" {
  (sketch, keys, expected) =
    each(("A 1 | 2 | B 3", "jjjjjK", "B 3 | A 1 | 2"), ("A 1 | 2 | 3", "jjjJ", "A 1 | 3 | 2"))

  var desk = desk_with(sketch)
  _ = desk.press(keys)
  expect desk.sketch() == expected
}

test "what's picked up is dropped below the cursor" {
  var desk = desk_with("A 1 2 B 3 | 4")
  expect desk.press("\r").contains("Pick something up")
  expect desk.press("j j ").contains("2 rows picked up")
  _ = desk.press("jjjjj\r")
  expect desk.sketch() == "1 B 3 | 4 A 2" and desk.state.picked.is_empty()
}

test "a volume that's too thick says so, and f splits it" {
  var desk = desk_with("Exhibits 1:300 2:209")
  screen = desk.press("jjj")
  expect screen.contains("12 OVER 512/500 sheets")
  expect desk.press("f").contains("VOLUME 2 Exhibits, continued")
  expect desk.sketch() == "Exhibits 1:300 | 2:209" and desk.state.cursor == 4
}

test "f uses the empty volume that was added for the overflow" {
  var desk = desk_with("1:300", ["1:300"])
  screen = desk.press("2aAnn\r\r\r1jaDeposition\r300\rvf3")
  expect desk.sketch() == "1:300 | 2:300" and screen.contains("1 empty binder")
}

test "a document that's thicker than a binder isn't split" {
  var desk = desk_with("1:600")
  expect desk.press("f").contains("thicker than a binder") and desk.sketch() == "1:600"
  expect desk.press("b\x15750\r").contains("601/750 sheets")
}

test "the outline shows each tab, and what a holder of the last edition would do" {
  var desk = desk_with("1 2 3 4", ["1 2 3 4"])
  expect desk.press("").contains("Edition 1, issued 2027-01-09")
  screen = desk.press("jaReply\r7\rkJJJkx")
  expect desk.sketch() == "5:7 2 1 4"
  expect line_with(screen, "Reply") == "0.1 Reply insert 7 pp"
  expect line_with(screen, "Paper 4") == "4 Paper 4 1 pp"
  expect screen.contains("Since edition 1: 1 to pull, 1 to move, 1 to insert")
}

test "the outline's hints allow for the sizes of the latest edition's binders" {
  var desk = desk_with("1:20")
  _ = desk.press("b\x15100\rpyb\x15500\rjvaDeposition\r300\rpy")
  screen = desk.press("kx")
  expect line_with(screen, "Paper 1") == "1 Paper 1 move 20 pp"
  expect line_with(screen, "Deposition") == "2 Deposition 300 pp"
}

test "a revised document keeps its tab, and its old copy is pulled" {
  var desk = desk_with("1:5 2", ["1:5 2"])
  screen = desk.press("2aAnn\r\r\r1jr\rr\r2")
  expect screen.contains("Volume 1: Tab 1, Paper 1 (5 pages)")
  expect line_with(screen, "Ann") == "Ann team edition 1 1 to pull, 1 to insert"
  expect desk.press("3").contains("1 x Tab 1, Paper 1, version 2 (5 pages)")
  expect desk.press("1pyr\x156\r").contains("Paper 1, version 3") and desk.sketch() == "1:6 2"
}

test "a document that was never issued stays at its first version" {
  var desk = desk_with("1:5")
  expect line_with(desk.press("jr0\r"), "Paper") == "1 Paper 1 50 pp"
}

test "a pulled document comes back with its tab, and a holder who never pulled it keeps it" {
  var desk = desk_with("3", ["1 2 3", "3"])
  expect line_with(desk.press("Rj\r"), "Paper 2") == "2 Paper 2 insert 1 pp"
  expect desk.press("kR\rR").contains("Every document") and desk.sketch() == "1 2 3"
  expect line_with(desk.press("2aAnn\r\rj\r"), "Ann") == "Ann team edition 1 no documents to handle"
}

test "a document that's revised, pulled and restored still has its old copy replaced" {
  var desk = desk_with("1:5 2", ["1:5 2"])
  _ = desk.press("2aAnn\r\r\r1jr\x159\re, signed\rx")
  expect line_with(desk.press("R"), "Tab 1").contains("Paper 1, signed, version 2 (9 pages)")
  expect line_with(desk.press("\r2"), "Ann") == "Ann team edition 1 1 to pull, 1 to insert"
}
