import ../sketch { outline_of, row_of, sketch_of }

test "a row goes in after the one that's named" {
  var draft = outline_of("A 1 | 2")
  draft.insert_after(1, row_of("3:40"))
  expect sketch_of(draft) == "A 3:40 1 | 2"
  expect draft.volume_number(3) == 1 and draft.volume_number(4) == 2
}

test "two sections can't have the same name" {
  var draft = outline_of("Motions 1")
  expect draft.insert_after(2, row_of("MOTIONS")) fails Refusal { .. }
}

test "a section can be renamed, but not to another's name" {
  var draft = outline_of("a B")
  draft.rename(1, "A")
  expect draft.rename(2, "a") fails Refusal { .. }
  expect sketch_of(draft) == "A B"
}

test "of two look-alike sections in an older case, one can't be given the other's very name" {
  var draft = Outline { rows: [:volume, row_of("A"), row_of("A\u{200b}")] }
  expect draft.rename(2, "A") fails Refusal { .. }
  draft.rename(2, "B")
}

test "removing a divider or a volume leaves its documents" {
  var draft = outline_of("| 1 | A 2")
  draft.remove(4)
  draft.remove(3)
  draft.remove(0)
  expect sketch_of(draft) == "1 2"
  expect draft.remove(0) fails Refusal { .. }
}
