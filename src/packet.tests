import ./sketch { case_of }

// The holders are called H0, H1 and so on.
fn packet_for(editions: [Str], held: [Int?]) -> Packet {
  var case = case_of(editions)
  for at, edition in held {
    case.add_holder("H{at}") catch _ { panic("the names differ") }
    case.record_edition(at, edition)
  }

  Packet(case, case.current_register())
}

test "the printing list adds up what holders of different editions need" {
  made = packet_for(["1:2", "1:2 2:10", "A 1:2 2:10 | 3:100"], [1, 2, 3, none])
  expect made.printing_list.lines[3..].join("\n") == """
    For: H0; H1; H3

    PRINT, on one side, with a tab for each document
    [ ] 3 x divider "A"
    [ ] 1 x Tab 1, Paper 1 (2 pages)
    [ ] 2 x Tab 2, Paper 2 (10 pages)
    [ ] 3 x Tab 3, Paper 3 (100 pages)

    IN ALL
    [ ] 322 pages
    [ ] 6 tabs
    [ ] 3 dividers
    [ ] 4 empty binders
    [ ] 3 contents lists
    [ ] 3 update sheets
    """
  expect made.text().count("\x0c") == 4
}

test "a reordering prints no documents" {
  expect not packet_for(["1 2", "2 1"], [1]).printing_list.text().contains("Tab")
  expect packet_for(["1 2"], [1]).printing_list.text().contains("Nobody needs an update.")
}

test "the contents list is in the binders' order" {
  expect packet_for(["1 2:5", "A 2:5 | 1"], []).contents.lines[4..].join("\n") == """
    VOLUME 1 (7 sheets)
      A
        Tab 2      Paper 2 (5 pages)

    VOLUME 2 (2 sheets)
        Tab 1      Paper 1 (1 page)
    """
}

test "a file's name as a title stays on the paper" {
  var case = case_of(["1"])
  case.draft.rename(
    1,
    "2026-03-15_Defendants_Opposition_to_Motion_for_Summary_Judgment_CORRECTED.pdf",
  )
  case.add_holder("Ann")
  expect Packet(case, case.register).contents.lines.all(line => line.size <= 74)
}
