// What w does in the outline, and which documents start as team only.
import random
import ./app { App }
import ./desk { desk_with, escape, line_with }
import ./sketch { random_sketch }

test "w marks a section or a volume, or clears it if it's all marked" {
  var desk = desk_with("A 1 2* | 3 B 4")
  _ = desk.press("jw")
  expect desk.sketch() == "A 1* 2* | 3* B 4"
  _ = desk.press("w")
  expect desk.sketch() == "A 1 2 | 3 B 4"
  _ = desk.press("uu")
  expect desk.sketch() == "A 1 2* | 3 B 4"
  _ = desk.press("jjjw")
  expect desk.sketch() == "A 1 2* | 3* B 4*"
  _ = desk.press("kk jjjjj\r")
  expect desk.sketch() == "A 2* | 3* B 4* 1"
  _ = desk.press("kkx")
  expect desk.sketch() == "A 2* | 3* 4* 1"
}

test "a mark is shown, and is a change to issue, but makes no new version" {
  var desk = desk_with("1 2", ["1 2"])
  screen = desk.press("jw")
  expect line_with(screen, "Paper 1") == "1 Paper 1 team only 1 pp"
  expect line_with(screen, "Paper 2") == "2 Paper 2 1 pp"
  expect desk.press("p").contains("Issue edition 2")
  expect line_with(desk.press("yw"), "Paper 1") == "1 Paper 1 1 pp"
}

test "w on a row that has no documents changes nothing" {
  var desk = desk_with("A | B 1")
  expect desk.press("wjwu").contains("nothing to undo") and desk.sketch() == "A | B 1"
}

test "w on a section or a volume with no documents says to add one" {
  var desk = desk_with("1 Work |")
  expect desk.press(each("jjw", "jjjw")).contains("add a document and then mark it")
  expect desk.sketch() == "1 Work |" and desk.press("u").contains("nothing to undo")
}

test "w marks nothing while rows are picked up, and says to put them back" {
  var desk = desk_with("1 2 3")
  screen = desk.press("j j jw")
  expect desk.sketch() == "1 2 3" and screen.count("»") == 2
  expect screen.contains("put them back first") and desk.press("u").contains("nothing to undo")
  _ = desk.press(escape)
  _ = desk.press("w")
  expect desk.sketch() == "1 2 3*"
}

test "w either does all that was selected, or changes nothing and says why" (seed: u64) {
  var rng = random.new(seed), desk = desk_with(random_sketch(edit rng))
  for _ in 0..20 {
    desk.state.cursor = rng.below(desk.state.case.draft.rows.size)
    _ = desk.press(["w", " ", escape, escape][rng.below(4)])
    desk.state.cursor = rng.below(desk.state.case.draft.rows.size)
    var before = copy desk.state
    _ = desk.press("w")

    meant = before.picked.keys() + before.case.draft.family(before.cursor)
    marks = marks_at(meant, desk.state)
    if desk.state.notice is some(notice) {
      expect notice.is_problem and (marks.is_empty() or not before.picked.is_empty())
      expect desk.state.case.value == before.case.value and desk.state.picked == before.picked

      var after = copy desk.state
      before.undo()
      after.undo()
      expect after.case.value == before.case.value
    } else {
      were_all_marked = not marks_at(meant, before).has(false)
      expect not marks.is_empty() and not marks.has(were_all_marked)
    }
  }
}

// Returns whether each document among these rows is marked.
fn marks_at(places: [Size], state: App) -> List<Bool> {
  places.filter_map(at => {
    :item(:document(document)) = state.case.draft.rows[at] else return none
    document.is_marked()
  })
}

test "a document keeps its mark when it's moved, renamed, revised, pulled and restored" {
  var desk = desk_with("1 2", ["1 2"])
  _ = desk.press("jwJe, draft\rr0\rxpyR\r")
  expect desk.sketch() == "2 1:10*"
}

test "a new document starts marked if its section has others, and all are marked" {
  (sketch, keys, expected) = each(
    ("A 1 B 2*", "jjjj", "A 1 B 2* 3*"),
    ("A 1 B 2*", "jjj", "A 1 B 3* 2*"),
    ("A 1* B 2", "jj", "A 1* 3* B 2"),
    ("A 1* | B 2", "jjj", "A 1* | 3* B 2"),
    ("1* A 2", "", "3* 1* A 2"),
    ("A 1* | 2", "jj", "A 1* 3 | 2"),
    ("A 1 | 2*", "jjjj", "A 1 | 2* 3"),
    ("1* A | B 2*", "jj", "1* A 3 | B 2*"),
    ("A 1* 2*", "", "3 A 1* 2*"),
  )

  var desk = desk_with(sketch)
  _ = desk.press("{keys}aNew\r1\r")
  expect desk.sketch() == expected
}

test "a document that's restored among marked ones isn't marked" {
  var desk = desk_with("A 1*", ["A 1* 2", "A 1*"])
  _ = desk.press("jjR\r")
  expect desk.sketch() == "A 1* 2"
}
