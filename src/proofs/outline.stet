// Why a move leaves the other documents in their sections.
part of outline

spec fn picks_no_divider(rows: [Row], chosen: Set<Size>) -> Bool {
  every at, row in rows { not (row is :item(:divider(_)) and chosen.has(at)) }
}

// If a divider is chosen, then each document that stays behind the gap has a divider in between.
spec fn takes_over_nothing(rows: [Row], chosen: Set<Size>, gap: Size) -> Bool {
  picks_no_divider(rows, chosen) or every at in gap..rows.size {
    if rows[at] is :item(:document(_)) and not chosen.has(at) {
      any head in gap..at { rows[head] is :item(:divider(_)) }
    }
  }
}

proof fn last_divider_of_join(front: [Row], back: [Row]) {
  claim last_divider(front + back) == (last_divider(back) else last_divider(front))

  if back.size > 0 { last_divider_of_join(front, back[..back.size - 1]) }
}

proof fn no_divider_is_picked(rows: [Row], chosen: Set<Size>) {
  require picks_no_divider(rows, chosen)
  claim last_divider(picked(rows, chosen)) is none

  if rows.size > 0 { no_divider_is_picked(rows[..rows.size - 1], chosen) }
}

proof fn none_is_picked(rows: [Row], chosen: Set<Size>) {
  require every at in 0..rows.size { not chosen.has(at) }
  claim unpicked(rows, chosen) == rows
}

proof fn unpicked_grows(rows: [Row], chosen: Set<Size>, from: Int, to: Int) {
  require 0 <= from <= to <= rows.size
  claim unpicked(rows[..from], chosen).is_prefix_of(unpicked(rows[..to], chosen))
  decreases to

  if from < to { unpicked_grows(rows, chosen, from, to - 1) }
}

// The divider of a document that's left alone is still the nearest one among the unpicked rows.
proof fn divider_stays(rows: [Row], chosen: Set<Size>, at: Int, from: Int, to: Int) {
  require is_left_alone(rows, chosen, at), 0 <= from <= to <= at
  require every between in to..at { rows[between] is not :item(:divider(_)) }
  claim unpicked(rows[..from], chosen).size <= unpicked(rows[..to], chosen).size
  claim last_divider(unpicked(rows[..to], chosen)[unpicked(rows[..from], chosen).size..])
    == last_divider(rows[from..to])
  decreases to

  if from < to {
    unpicked_grows(rows, chosen, from, to - 1)
    if rows[to - 1] is not :item(:divider(_)) { divider_stays(rows, chosen, at, from, to - 1) }
  }
}

proof fn divider_is_found(rows: [Row]) {
  claim (last_divider(rows) is none) == every row in rows { row is not :item(:divider(_)) }
}

proof fn section_is_kept(before: [Row], after: [Row], chosen: Set<Size>, gap: Size, was: Int) {
  require gap <= before.size,
    takes_over_nothing(before, chosen, gap),
    is_left_alone(before, chosen, was)
  require is_move(before, after, chosen, unpicked(before[..gap], chosen).size)
  claim any now in 0..after.size {
    after[now] == before[was] and last_divider(after[..now]) == last_divider(before[..was])
  }

  front = unpicked(before[..gap], chosen)
  moved = picked(before, chosen)
  ahead = unpicked(before[..was], chosen)
  divider_stays(before, chosen, was, 0, was)
  prove last_divider(ahead) == last_divider(before[..was])
  prove unpicked(before[..was + 1], chosen) == ahead + [before[was]]
  unpicked_grows(before, chosen, was + 1, before.size)
  if was < gap {
    unpicked_grows(before, chosen, was + 1, gap)
  } else {
    unpicked_grows(before, chosen, gap, was)
    rest = ahead[front.size..]
    last_divider_of_join(front, rest)
    last_divider_of_join(front + moved, rest)
    if picks_no_divider(before, chosen) {
      no_divider_is_picked(before, chosen)
    } else {
      divider_stays(before, chosen, was, gap, was)
      divider_is_found(before[gap..was])
    }
  }
}

proof fn sections_are_kept(before: [Row], after: [Row], chosen: Set<Size>, gap: Size) {
  require gap <= before.size, takes_over_nothing(before, chosen, gap)
  require is_move(before, after, chosen, unpicked(before[..gap], chosen).size)
  claim keeps_sections(before, after, chosen)

  prove every was, row in before {
    if is_left_alone(before, chosen, was) {
      any now in 0..after.size {
        after[now] == row and last_divider(after[..now]) == last_divider(before[..was])
      }
    }
  } by {
    section_is_kept(before, after, chosen, gap, was)
  }
}

// Whether these rows end in this section.
spec fn is_section(section: Text?, rows: [Row]) -> Bool {
  match last_divider(rows) {
    some(row) => row is :item(:divider(name)) and section is some(other) and other == name
    none => section is none
  }
}

// Whether the map has the section of each document that comes before `end`.
spec fn are_sections(sections: Map<DocumentId, Text?>, rows: [Row], end: Int) -> Bool {
  every at, row in rows {
    if at < end and row is :item(:document(document)) {
      sections.get(document.id) is some(section) and is_section(section, rows[..at])
    }
  }
}
