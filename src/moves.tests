// Tries every move on every small outline, and looks at what became of the rows that weren't
// picked.
import ./outline { Outline, Row }
import ./sketch { every_sketch, outline_of }

fn section_of(rows: [Row], row: Row) -> Row? {
  ahead = rows[..rows.find(row) else panic("a row was lost")]
  copy ahead.last_where(other => other is :item(:divider(_)))
}

// Returns the dividers of the sections that documents have left or joined.
fn sections_crossed(before: [Row], after: [Row]) -> List<Row> {
  before.filter(row => row is :item(:document(_))).flat_map(row => {
    (was, now) = (section_of(before, row), section_of(after, row))
    if was == now { List<Row>() } else { [was, now].filter_map(divider => divider) }
  })
}

fn expect_only_moved(before: Outline, after: Outline, chosen: [Size], start: Size) {
  picked = chosen.map(at => copy before.rows[at])
  var others = copy before.rows
  for at in reverse chosen { others.remove(at) }
  expect after.rows == others[..start] + picked + others[start..]

  for row in others.filter(row => row is :item(:document(_))) {
    section = section_of(before.rows, row)
    if not (section is some(divider) and picked.has(divider)) {
      expect section_of(after.rows, row) == section
    }
  }
}

test "carrying a row disturbs no other" {
  is_up = each(true, false)
  for sketch in every_sketch(each(0..=6)) {
    before = outline_of(sketch)
    for at, row in before.rows {
      var after = copy before
      start = (if is_up { after.move_up(at) } else { after.move_down(at) }) catch _ {
        expect row is :volume
        at
      }

      expect if is_up { start <= at } else { start >= at }
      if start == at {
        expect after == before
      } else {
        expect_only_moved(before, after, before.family(at), start)
      }

      if row is :volume {
        expect before.volumes().all(items => after.volumes().has(items))
        expect sections_crossed(before.rows, after.rows).is_empty()
      } else if row is :item(:document(_)) {
        expect start == if is_up { max(at - 1, 1) } else { min(at + 1, before.rows.size - 1) }
      }
    }
  }
}

// Returns the rows with the volume at `at` moved to the nearest place between volumes. If it has a
// divider, it goes past any place that another volume's document follows before any divider does.
fn volume_stepped(before: Outline, at: Size, is_up: Bool) -> List<Row> {
  end = at + before.family(at).size
  (volume, others) = (before.rows[at..end], before.rows[..at] + before.rows[end..])
  has_divider = volume.any(row => row is :item(:divider(_)))
  places = List.filled_by(others.size + 1, place => place).filter(place => {
    ahead = if is_up { others[min(place, at)..at] } else { others[place..] }
    is_in_section = ahead.first_where(row => row is :item(_)) is some(:item(:document(_)))
    others.get(place) is none | some(:volume) and not (has_divider and is_in_section)
  })

  nearest = if is_up { places.last_where(it => it < at) } else { places.first_where(it => it > at) }
  place = nearest else return before.rows
  others[..place] + volume + others[place..]
}

test "a volume takes its step unless that changes a section, which is then named" {
  is_up = each(true, false)
  for sketch in every_sketch(each(0..=7)) {
    before = outline_of(sketch)
    for at, row in before.rows {
      if row is not :volume { continue }
      stepped = volume_stepped(before, at, is_up)
      crossed = sections_crossed(before.rows, stepped)
      var after = copy before
      _ = (if is_up { after.move_up(at) } else { after.move_down(at) }) catch refusal {
        expect after == before
        expect crossed.any(head => head is :item(:divider(name)) and refusal.reason.contains(name))
        continue
      }

      expect crossed.is_empty() and after.rows == stepped
    }
  }
}

test "dropping any rows anywhere disturbs no other" {
  for sketch in every_sketch(each(1..=5)) {
    before = outline_of(sketch)
    var choices: List<List<Size>> = [[]]
    for at, row in before.rows {
      if row is :item(_) { choices += choices.map(choice => choice + [at]) }
    }

    for chosen in choices[1..] {
      for at in 0..before.rows.size {
        var after = copy before
        start = after.move_after(Set.of(chosen), at)
        expect_only_moved(before, after, chosen, start)

        just_below = at + 1 - chosen.count(member => member <= at)
        expect start >= just_below
        if chosen.all(member => before.rows[member] is :item(:document(_))) {
          expect start == just_below
        }
      }
    }
  }
}
