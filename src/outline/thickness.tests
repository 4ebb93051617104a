import ../sketch { every_sketch, outline_of, row_of, sketch_of }

test "tabs and dividers count toward a volume's thickness" {
  var draft = outline_of("1 | A 2:4 3:3")
  draft.capacity = 10
  expect draft.volumes().map(items => thickness(items)) == [2, 10]
    and draft.first_too_thick() is none
  draft.capacity = 9
  expect draft.first_too_thick() == 2
}

fn fitted_to_10(sketch: Str) -> Text {
  var draft = outline_of(sketch)
  draft.capacity = 10
  draft.fit()
  sketch_of(draft)
}

expect fitted_to_10("1:4 2:4 3:4 4:4 5:4") == "1:4 2:4 | 3:4 4:4 | 5:4"
expect fitted_to_10("1:4 2:4 3:4 | 4:4 | 5") == "1:4 2:4 | 3:4 4:4 | 5"
expect fitted_to_10("1:4 2:4 3:4 | 4:5 | 5") == "1:4 2:4 | 3:4 | 4:5 | 5"
expect fitted_to_10("1:4 2:4 3:4 | | 4:4") == "1:4 2:4 | 3:4 | 4:4"
expect fitted_to_10("1:4 2:4 3:4 4:4 5:4 | |") == "1:4 2:4 | 3:4 4:4 | 5:4"
expect fitted_to_10("1:4 2:4 3:4 4:4 5:4 | | 6:4") == "1:4 2:4 | 3:4 4:4 | 5:4 6:4"
expect fitted_to_10("| 1:4 2:4 3:4 | |") == "| 1:4 2:4 | 3:4 |"
expect fitted_to_10("1:7 A 2:3") == "1:7 | A 2:3"
expect fitted_to_10("1:7 A 2:9") == "1:7 A | 2:9"
expect fitted_to_10("1 2:10 3") == "1 | 2:10 | 3"

type Small = Int where 0 <= it <= 11

test "after a fit, only a volume of one document can be too thick" (choices: List<Small>) {
  var draft = Outline { capacity: 10 }
  for id, choice in choices {
    word = if choice == 0 { "|" } else if choice == 1 { "S{id}" } else { "{id}:{choice - 1}" }
    draft.insert_after(id, row_of(word))
  }

  before = copy draft
  draft.fit()
  expect draft.volumes().all(items => thickness(items) <= 10 or items.size == 1)
  if before.first_too_thick() is none { expect draft == before }
}

// Splits each volume by itself, and then finds a place for each piece after the first.
fn plain_fit(sketch: Str) -> Text {
  var volumes = sketch.split('|').map(volume => "{volume.trim()}"), at = 0
  while at < volumes.size {
    pieces = fitted_to_10(volumes[at]).split('|').map(piece => "{piece.trim()}")
    volumes[at] = pieces[0]
    for index in 1..pieces.size {
      at += 1
      joined = "{pieces[index]} {volumes.get(at) else ""}"
      is_last_and_fits =
        index == pieces.size - 1 and thickness(outline_of(joined).items_of(0)) <= 10
      if at < volumes.size and (volumes[at].is_empty() or is_last_and_fits) {
        volumes[at] = joined
      } else {
        volumes.insert(at, pieces[index])
      }
    }

    at += 1
  }

  sketch_of(outline_of(volumes.join(" | ")))
}

test "a fit starts a volume only for what the ones behind can't take, in every small outline" {
  for sketch in every_sketch(each(0..=7), [":3", ":7"]) {
    expect fitted_to_10(sketch) == plain_fit(sketch)
  }
}
