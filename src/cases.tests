import ./sketch { case_of, outline_of, today }

test "an outline that hasn't changed isn't issued again" {
  var case = case_of(["1 2", "1 2", "2 1"])
  expect case.editions.size == 2 and case.current_number() == 2
  case.draft = outline_of("1 2")
  expect case.current_number() == 3
}

test "a volume that's too thick can't be issued" {
  var case = case_of(["1:499"])
  case.draft = outline_of("2 | A 1:499")
  expect case.issue(today()) fails Refusal { reason: "Volume 2 is too thick for its binder." }
}

test "a newcomer's number is only fixed when it's issued" {
  var case = case_of(["1 2"])
  case.draft = outline_of("1 3 2")
  expect "{case.current_register().tab_of(DocumentId(3))}" == "1.1"
  case.draft = outline_of("1 2 3")
  case.issue(today())
  expect "{case.register.tab_of(DocumentId(3))}" == "3"
}

test "a new document never has the id of one that was pulled, or that's waiting to be issued" {
  var case = case_of(["1 2", "1"])
  expect case.unused_id() == DocumentId(3)
  case.draft = outline_of("1 3")
  expect case.unused_id() == DocumentId(4)
}

test "a pulled document's changes outlast a restart and later editions" {
  var case = case_of(["1:5 2"])
  case.draft.revise(1, 9, 2)
  revised = case.draft.documents()[0]
  case.set_draft(outline_of("2 3"))
  case.set_draft(outline_of("2"))
  case.issue(today())
  expect json.decode_saved<Case>(json.encode(case)).pulled() == [revised]
}

test "a case that was saved with nothing set aside restores what was last issued" {
  saved = json.encode(case_of(["1:5 2", "2"])).replace(`,"set_aside":[]`, "")
  expect not saved.contains("set_aside")
  expect json.decode_saved<Case>(saved).pulled() == outline_of("1:5").documents()
}

test "holders have different names, and keep their editions" {
  var case = case_of(["1", "2"])
  for name in ["Ann", "Bo", "Cy"] { case.add_holder(name) }
  expect case.add_holder("ann") fails Refusal { .. }
  case.record_edition(1, 2)
  case.remove_holder(0)
  expect case.holders == [Holder { name: "Bo", edition: 2 }, Holder { name: "Cy" }]
}

test "a holder who's recorded as having nothing has no set either" {
  var case = case_of(["1 2*"])
  case.add_holder("Ann")
  case.record_edition(0, 1)
  case.record_edition(0, none)
  case.switch_set(0)
  expect case.holders == [Holder { name: "Ann" }]
}

test "a case reads back as it was saved, unless it has been edited to break a rule" {
  var case = case_of(["A 1:7 2", "A 1:7 3 | 2"])
  case.add_holder("Ann")
  case.record_edition(0, 2)
  saved = json.encode(case)
  expect json.encode(json.decode_saved<Case>(saved)) == saved

  edits: List<(Str, Str)> = [
    (`[3,"1.1"]`, `[3,"2"]`),
    (`[3,"1.1"]`, `[4,"1.1"]`),
    (`"id":3`, `"id":2`),
    (`"edition":2`, `"edition":3`),
    (`"pages":7`, `"pages":700`),
    (`"Ann"`, `"Ann\u001b[2J"`),
  ]

  for (from, to) in edits {
    expect json.decode_saved<Case>(saved.replace(from, to)) fails json.Error { .. }
  }
}
