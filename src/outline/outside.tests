import ../sketch { every_sketch, outline_of, plain_outside, sketch_of }

fn outside(sketch: Str) -> Text { sketch_of(outline_of(sketch).outside_set()) }

expect outside("A 1 2* 3 | B 4* 5* | C 6") == "A 1 3 | C 6"
expect outside("A 1* | 2 B") == "A | 2"
expect outside("A 1* | 2*") == ""
expect outside("| A B 1 | | C") == "B 1"

test "every small outline's outside set is the plain model's" {
  for sketch in every_sketch(each(0..=7), ["", "*"]) {
    expect outside(sketch) == plain_outside(sketch)
  }
}

test "two small outlines have the same outside set just if the plain model's are the same" {
  sketches = every_sketch(4, ["", "*"])
  for one in sketches {
    for other in sketches {
      expect outline_of(one).has_outside_set_of(outline_of(other))
        == (plain_outside(one) == plain_outside(other))
    }
  }
}
