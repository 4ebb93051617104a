import ./sketch { row_of }

test "an outline begins with a volume, and has nothing twice" {
  expect is_well_formed([:volume, row_of("A"), row_of("1")])
  expect not is_well_formed([]) and not is_well_formed([row_of("1")])
  expect not is_well_formed([:volume, row_of("1"), :volume, row_of("1:2")])
  expect not is_well_formed([:volume, row_of("A"), row_of("A")])
}
