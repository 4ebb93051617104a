import ./sketch { case_of, outline_of, today }

// Document 1 has 5 pages at version 2, and was then pulled.
fn case_with_draft(pages: Int, version: Int) -> Case {
  var case = case_of(["1:4"])
  case.draft.revise(1, 5, 2)
  for next in ["2", "1"] {
    case.issue(today()) catch _ { panic("it fits") }
    case.draft = outline_of(next)
  }

  case.draft.revise(1, pages, version)
  case
}

test "a document comes back as it was, or at a higher version" {
  expect check(case_with_draft(5, 2)) and check(case_with_draft(each(4, 5), 3))
  expect not check(case_with_draft(6, 2)) and not check(case_with_draft(4, 1))
}

test "a document that's set aside is held to the same rule, and isn't in the outline too" {
  for version in [2, 3] {
    var case = case_with_draft(6, version)
    case.set_draft(outline_of("2"))
    expect check(case) == (version == 3)
    case.draft = case_with_draft(5, 2).draft
    expect not check(case)
  }
}

expect case_with_draft(5, 2).next_version(DocumentId(1)) == 3
