import ../sketch { every_sketch, outline_of, sketch_of }

fn after_moving(sketch: Str, at: Size, is_up: Bool) -> (Text, Size) {
  var draft = outline_of(sketch)
  place = if is_up { draft.move_up(at) } else { draft.move_down(at) }
  (sketch_of(draft), place)
}

fn up(sketch: Str, at: Size) -> (Text, Size) { after_moving(sketch, at, true) }
fn down(sketch: Str, at: Size) -> (Text, Size) { after_moving(sketch, at, false) }

test "a document steps past documents, dividers and volumes" {
  expect down("1 2", 1) == ("2 1", 2) and up("1 2", 2) == ("2 1", 1)
  expect down("1 A", 1) == ("A 1", 2) and up("A 1", 2) == ("1 A", 1)
  expect down("1 | 2", 1) == ("| 1 2", 2) and up("1 | 2", 3) == ("1 2 |", 2)
}

test "a section steps past sections and volumes, and keeps just its own documents" {
  expect down("A 1 B 2 3", 1) == ("B 2 3 A 1", 4) and up("A 1 B 2 3", 3) == ("B 2 3 A 1", 1)
  expect down("A 1 | B 2", 1) == ("| A 1 B 2", 2) and up("A 1 | B 2", 4) == ("A 1 B 2 |", 3)
  expect down("A 1 B 2 | 3", 1) == ("B 2 | 3 A 1", 5)
  expect down("A 1 | 2 B 3", 1) == ("| B 3 A 1 2", 4)
  expect up("1 A 2", 2) == ("1 A 2", 2)
}

test "a volume changes places with the next" {
  expect down("1 | 2 3 | 4", 0) == ("2 3 | 1 | 4", 3) and up("1 | 2 3", 2) == ("2 3 | 1", 0)
}

test "nothing moves past either end" {
  expect up("A 1", each(0, 1)).0 == "A 1" and down("A 1", each(0, 1, 2)).0 == "A 1"
}

test "chosen rows are gathered from both sides" {
  var draft = outline_of("1 2 | 3 4 5")
  expect draft.move_after(Set.of([6, 1]), 4) == 4 and sketch_of(draft) == "2 | 3 1 5 4"
}

test "a section that's dropped inside another lands after it" {
  var draft = outline_of("A 1 B 2 3 C")
  expect draft.move_after(Set.of([1, 2]), 3) == 4 and sketch_of(draft) == "B 2 3 A 1 C"
}

test "a section that's dropped behind a loose document takes over nothing" {
  var draft = outline_of("1 A 2 B 3 4")
  _ = draft.move_after(Set.of([1, 2, 3]), 5)
  expect sketch_of(draft) == "B 3 4 1 A 2"
}

test "a volume that has a divider doesn't land in the middle of another section" {
  expect up("A 1 | 2 | B 3", 5) == ("B 3 | A 1 | 2", 0)
  expect down("A 1 | B 2 | 3", 0) == ("B 2 | 3 | A 1", 5)
  expect up("A 1 | 2 | 3", 5) == ("A 1 | 3 | 2", 3)
  expect up("A 1 | | 2 B 3", 4) == ("A 1 | 2 B 3 |", 3)
}

// The rest tries every move on every small outline, and looks at what became of the rows that
// weren't picked.

fn section_of(rows: [Row], row: Row) -> Row? {
  ahead = rows[..rows.find(row) else panic("a row was lost")]
  copy ahead.last_where(other => other is :item(:divider(_)))
}

// Returns the dividers of the sections that documents have left or joined.
fn sections_crossed(before: [Row], after: [Row]) -> List<Row> {
  before.filter(row => row is :item(:document(_))).flat_map(row => {
    (was, now) = (section_of(before, row), section_of(after, row))
    if was == now { List<Row>() } else { [was, now].filter_map(divider => divider) }
  })
}

fn expect_only_moved(before: Outline, after: Outline, chosen: [Size], start: Size) {
  picked = chosen.map(at => copy before.rows[at])
  var others = copy before.rows
  for at in reverse chosen { others.remove(at) }
  expect after.rows == others[..start] + picked + others[start..]

  for row in others.filter(row => row is :item(:document(_))) {
    section = section_of(before.rows, row)
    if not (section is some(divider) and picked.has(divider)) {
      expect section_of(after.rows, row) == section
    }
  }
}

test "carrying a row disturbs no other" {
  is_up = each(true, false)
  for sketch in every_sketch(each(0..=6)) {
    before = outline_of(sketch)
    for at, row in before.rows {
      var after = copy before
      start = (if is_up { after.move_up(at) } else { after.move_down(at) }) catch _ {
        expect row is :volume
        at
      }

      expect if is_up { start <= at } else { start >= at }
      if start == at {
        expect after == before
      } else {
        expect_only_moved(before, after, before.family(at), start)
      }

      if row is :volume {
        expect before.volumes().all(items => after.volumes().has(items))
        expect sections_crossed(before.rows, after.rows).is_empty()
      } else if row is :item(:document(_)) {
        expect start == if is_up { max(at - 1, 1) } else { min(at + 1, before.rows.size - 1) }
      }
    }
  }
}

// Returns the rows with the volume at `at` moved to the nearest place between volumes. If it has a
// divider, it goes past any place that another volume's document follows before any divider does.
fn volume_stepped(before: Outline, at: Size, is_up: Bool) -> List<Row> {
  end = at + before.family(at).size
  (volume, others) = (before.rows[at..end], before.rows[..at] + before.rows[end..])
  has_divider = volume.any(row => row is :item(:divider(_)))
  places = List.filled_by(others.size + 1, place => place).filter(place => {
    ahead = if is_up { others[min(place, at)..at] } else { others[place..] }
    is_in_section = ahead.first_where(row => row is :item(_)) is some(:item(:document(_)))
    others.get(place) is none | some(:volume) and not (has_divider and is_in_section)
  })

  nearest = if is_up { places.last_where(it => it < at) } else { places.first_where(it => it > at) }
  place = nearest else return before.rows
  others[..place] + volume + others[place..]
}

test "a volume takes its step unless that changes a section, which is then named" {
  is_up = each(true, false)
  for sketch in every_sketch(each(0..=7)) {
    before = outline_of(sketch)
    for at, row in before.rows {
      if row is not :volume { continue }
      stepped = volume_stepped(before, at, is_up)
      crossed = sections_crossed(before.rows, stepped)
      var after = copy before
      _ = (if is_up { after.move_up(at) } else { after.move_down(at) }) catch refusal {
        expect after == before
        expect crossed.any(head => head is :item(:divider(name)) and refusal.reason.contains(name))
        continue
      }

      expect crossed.is_empty() and after.rows == stepped
    }
  }
}

test "dropping any rows anywhere disturbs no other" {
  for sketch in every_sketch(each(1..=5)) {
    before = outline_of(sketch)
    var choices: List<List<Size>> = [[]]
    for at, row in before.rows {
      if row is :item(_) { choices += choices.map(choice => choice + [at]) }
    }

    for chosen in choices[1..] {
      for at in 0..before.rows.size {
        var after = copy before
        start = after.move_after(Set.of(chosen), at)
        expect_only_moved(before, after, chosen, start)

        just_below = at + 1 - chosen.count(member => member <= at)
        expect start >= just_below
        if chosen.all(member => before.rows[member] is :item(:document(_))) {
          expect start == just_below
        }
      }
    }
  }
}
