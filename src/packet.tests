import ./reading { index_in, printing_list_in }
import ./sketch { ann_and_judge, case_of, outline_of, today }

// The holders are called H0, H1 and so on.
fn case_for(editions: [Str], held: [Int?]) -> Case {
  var case = case_of(editions)
  for at, edition in held {
    case.add_holder("H{at}") catch _ { panic("the names differ") }
    case.record_edition(at, edition)
  }

  case
}

fn packet_for(editions: [Str], held: [Int?]) -> Packet { Packet(case_for(editions, held)) }

test "the printing list adds up what holders of different editions need" {
  made = packet_for(["1:2", "1:2 2:10", "A 1:2 2:10 | 3:100"], [1, 2, 3, none])
  expect printing_list_in(made).lines()[3..].join("\n") == """
    For: H0; H1; H3

    PRINT, on one side, with a tab for each document
    [ ] 3 x divider "A"
    [ ] 1 x Tab 1, Paper 1 (2 pages)
    [ ] 2 x Tab 2, Paper 2 (10 pages)
    [ ] 3 x Tab 3, Paper 3 (100 pages)

    IN ALL
    [ ] 322 pages
    [ ] 6 tabs
    [ ] 3 dividers
    [ ] 4 empty binders
    [ ] 3 contents lists
    [ ] 3 update sheets
    """
  expect made.team_text.count("\x0c") == 4
}

test "a reordering prints no documents" {
  expect not printing_list_in(packet_for(["1 2", "2 1"], [1])).contains("Tab")
  expect printing_list_in(packet_for(["1 2"], [1])).contains("Nobody needs an update.")
}

test "one printing list serves both sets, and the outside set's pages are kept apart" {
  case = ann_and_judge("A 1:10 2:10* 3:10 | B 4:10* 5:10* | C 6:10")
  made = Packet(case)
  expect printing_list_in(made).lines()[3..].join("\n") == """
    For: Ann; Judge

    PRINT, on one side, with a tab for each document
    [ ] 2 x divider "A"
    [ ] 2 x Tab 1, Paper 1 (10 pages)
    [ ] 1 x Tab 2, Paper 2 (10 pages) - team only
    [ ] 2 x Tab 3, Paper 3 (10 pages)
    [ ] 1 x divider "B"
    [ ] 1 x Tab 4, Paper 4 (10 pages) - team only
    [ ] 1 x Tab 5, Paper 5 (10 pages) - team only
    [ ] 2 x divider "C"
    [ ] 2 x Tab 6, Paper 6 (10 pages)

    IN ALL
    [ ] 90 pages
    [ ] 9 tabs
    [ ] 5 dividers
    [ ] 5 empty binders
    [ ] 1 contents list
    [ ] 1 outside contents list
    [ ] 2 update sheets
    """
  expect made.team_text.contains("Paper 1 (10 pages)\n    Tab 2      Paper 2 (10 pages) - team")
  expect made.team_text.contains("sheet for Ann") and not made.team_text.contains("sheet for Judge")
  expect not made.team_text.contains("outside set")

  outside = made.outside_text else panic("Judge needs a sheet")
  [listed, sheet] = outside.split('\x0c').list() else panic("there are two parts")
  expect listed.lines()[1..].filter(line => not line.starts_with("=")).join("\n") == """
    Contents of the outside set of edition 1

    VOLUME 1 (23 sheets)
      A
        Tab 1      Paper 1 (10 pages)
        Tab 3      Paper 3 (10 pages)

    VOLUME 2 (12 sheets)
      C
        Tab 6      Paper 6 (10 pages)

    INDEX BY TAB
        Tab 1      Paper 1 - Volume 1, A
        Tab 3      Paper 3 - Volume 1, A
        Tab 6      Paper 6 - Volume 2, C
    """
  expect sheet.contains("sheet for Judge") and sheet.contains("a new outside set of edition 1")
  for word in ["Tab 2", "Tab 4", "Tab 5", "Paper 2", "Paper 4", "Paper 5", `"B"`, "Ann"] {
    expect not outside.contains(word)
  }
}

test "the contents list is in the binders' order, and its index is in the tabs'" {
  expect contents(case_of(["1 2:5", "A 2:5 | 1"]), :team).lines[4..].join("\n") == """
    VOLUME 1 (7 sheets)
      A
        Tab 2      Paper 2 (5 pages)

    VOLUME 2 (2 sheets)
        Tab 1      Paper 1 (1 page)

    INDEX BY TAB
        Tab 1      Paper 1 - Volume 2, A
        Tab 2      Paper 2 - Volume 1, A
    """
}

test "a file's name as a title stays on the paper" {
  var case = case_of(["1"])
  case.draft.rename(
    1,
    "2026-03-15_Defendants_Opposition_to_Motion_for_Summary_Judgment_CORRECTED.pdf",
  )
  case.add_holder("Ann")
  expect contents(case, :team).lines.all(line => line.size <= 74)
}

test "the index compares tab numbers part by part" {
  (added, rest) = ("11 12 13 14 15 16 17 18 19 20", "3 4 5 6 7 8 9 10")
  case = case_of(["1 2 {rest}", "1 2 {added} {rest}", "1 2 21 {added} {rest}"])
  lines = index_in(contents(case, :team).text())
  expect lines.map(line => "{line.words().list()[1]}").join(" ")
    == "1 2 2.0.99 2.1 2.2 2.3 2.4 2.5 2.6 2.7 2.8 2.9 2.10 {rest}"
  expect lines.all(line => line.ends_with(" - Volume 1"))
}

test "each set's index has its own volumes, and no versions or marks" {
  var case = case_of(["Exhibits 1:10 | | 2:10"])
  expect index_in(contents(case, :team).text())[1] == "Tab 2      Paper 2 - Volume 3, Exhibits"
  expect index_in(contents(case, :outside).text())[1] == "Tab 2      Paper 2 - Volume 2, Exhibits"

  case.draft.revise(2, 12, version: 2)
  case.draft.toggle_marks(2)
  expect index_in(contents(case, :team).text())[0] == "Tab 1      Paper 1 - Volume 1, Exhibits"
  expect index_in(contents(case, :outside).text()) == ["Tab 2      Paper 2 - Volume 2, Exhibits"]
}

test "an index with no lines has no heading" {
  expect not contents(case_of(["Exhibits"]), :team).text().contains("INDEX")
  expect not contents(case_of(["Exhibits 1*"]), :outside).text().contains("INDEX")
}

test "a long line of the index wraps under its title" {
  var case = case_of(["Motions 1"])
  case.draft.rename(2, "Defendant's Opposition to Motion for Summary Judgment")
  expect index_in(contents(case, :team).text()) == [
    "Tab 1      Defendant's Opposition to Motion for Summary Judgment -\n"
      + "           Volume 1, Motions",
  ]
}

test "a withdrawn tab keeps its line, even in empty binders" {
  editions: List<Str> = ["Exhibits", "Exhibits 1:10", "Exhibits", "Exhibits |"]
  case = case_of(editions[..each(3, 4)])
  expect index_in(contents(case, :team).text()) == ["Tab 1      Paper 1 - withdrawn in edition 3"]
  expect index_in(contents(case, :outside).text()) == ["Tab 1      withdrawn in edition 3"]
}

test "the outside index has no line for a team-only document, in the edition or out of it" {
  var case = Case()
  history = each(
    "1 2 / 1 2*",
    "1 2* / 1",
    "1 2 / 1 2* / 1",
    "1 2 / 1 2* unissued / 1",
    "1 2 / 1 / 1 2*",
    "1 2 / 1 / 1 2* unissued / 1",
    "1 2* / 1 2 unissued / 1",
  )

  for step in history.split('/') {
    case.set_draft(outline_of(step.replace("unissued", "")))
    if not step.contains("unissued") { case.issue(today()) }
  }

  expect index_in(contents(case, :outside).text()) == ["Tab 1      Paper 1 - Volume 1"]
  [_, line] = index_in(contents(case, :team).text()) else panic("the team has both tabs")
  expect line.contains("Paper 2 - withdrawn") == history.ends_with("/ 1")
}

test "a document that was issued with its mark cleared is withdrawn from both sets" {
  case = case_of(["1 2*", "1 2", "1"])
  expect index_in(contents(case, :team).text())[1] == "Tab 2      Paper 2 - withdrawn in edition 3"
  expect index_in(contents(case, :outside).text())[1] == "Tab 2      withdrawn in edition 3"
}
