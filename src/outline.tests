import ./sketch { outline_of, row_of, sketch_of }

test "a row goes in after the one that's named" {
  var draft = outline_of("A 1 | 2")
  draft.insert_after(1, row_of("3:40"))
  expect sketch_of(draft) == "A 3:40 1 | 2"
  expect draft.volume_number(3) == 1 and draft.volume_number(4) == 2
}

test "two sections can't have the same name" {
  var draft = outline_of("Motions 1")
  expect draft.insert_after(2, row_of("MOTIONS")) fails Refusal { .. }
}

test "an outline begins with a volume, and has nothing twice" {
  expect is_well_formed([:volume, row_of("A"), row_of("1")])
  expect not is_well_formed([]) and not is_well_formed([row_of("1")])
  expect not is_well_formed([:volume, row_of("1"), :volume, row_of("1:2")])
  expect not is_well_formed([:volume, row_of("A"), row_of("A")])
}
