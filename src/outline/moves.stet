// Carrying a row one place, and dropping rows that were picked up.
part of outline

spec fn picked(rows: [Row], chosen: Set<Size>) -> [Row] {
  last = rows.last() else return []
  picked(rows[..rows.size - 1], chosen) + if chosen.has(rows.size - 1) { [last] } else { [] }
}

spec fn unpicked(rows: [Row], chosen: Set<Size>) -> [Row] {
  last = rows.last() else return []
  unpicked(rows[..rows.size - 1], chosen) + if chosen.has(rows.size - 1) { [] } else { [last] }
}

// The chosen rows are together at `start`, in their order, and all the others keep theirs.
spec fn is_move(before: [Row], after: [Row], chosen: Set<Size>, start: Int) -> Bool {
  others = unpicked(before, chosen)
  0 <= start <= others.size and after == others[..start] + picked(before, chosen) + others[start..]
}

// Returns the divider of the section that these rows end in.
spec fn last_divider(rows: [Row]) -> Row? {
  last = try rows.last()
  if last is :item(:divider(_)) { last } else { last_divider(rows[..rows.size - 1]) }
}

// Whether the row at `at` is a document that wasn't chosen, and nor was its divider.
spec fn is_left_alone(rows: [Row], chosen: Set<Size>, at: Int) -> Bool {
  0 <= at < rows.size
    and rows[at] is :item(:document(_))
    and not chosen.has(at)
    and every head in 0..at {
      if rows[head] is :item(:divider(_)) and is_under(rows, head, at) { not chosen.has(head) }
    }
}

spec fn keeps_sections(before: [Row], after: [Row], chosen: Set<Size>) -> Bool {
  every was, row in before {
    if is_left_alone(before, chosen, was) {
      any now in 0..after.size {
        after[now] == row and last_divider(after[..now]) == last_divider(before[..was])
      }
    }
  }
}

// Having no section counts as having one.
spec fn keeps_every_section(before: [Row], after: [Row]) -> Bool {
  every was, row in before {
    every now in 0..after.size {
      if row is :item(:document(_)) and after[now] == row {
        last_divider(after[..now]) == last_divider(before[..was])
      }
    }
  }
}

// Whether the chosen rows, which begin with `first`, could go just before the row at `gap` without
// taking over documents that belong to another section or volume.
fn Outline.is_gap_for(self, chosen: Set<Size>, first: Row, gap: Size) -> Bool {
  claim if result { takes_over_nothing(@rows, chosen, gap) }
  claim if first is :item(_) and picks_no_divider(@rows, chosen) { result == (gap > 0) }

  is_open = if first is :volume { @rows.get(gap) is none | some(:volume) } else { gap > 0 }
  is_open and not (@leads_to_document(chosen, gap) and @has_divider(chosen))
}

// Whether a document that isn't chosen comes after the gap, before any divider does.
fn Outline.leads_to_document(self, chosen: Set<Size>, gap: Size) -> Bool {
  for at in gap..@rows.size {
    if @rows[at] is :item(:divider(_)) { return false }
    if @rows[at] is :item(:document(_)) and not chosen.has(at) { return true }
  }

  false
}

fn Outline.has_divider(self, chosen: Set<Size>) -> Bool {
  chosen.any(at => @rows.get(at) is some(:item(:divider(_))))
}

fn Outline.next_gap_for(self, chosen: Set<Size>, first: Row, start: Size) -> Size? {
  claim if result is some(gap) { gap <= @rows.size and takes_over_nothing(@rows, chosen, gap) }
  claim if first is :item(_) and picks_no_divider(@rows, chosen) and start > 0 {
    result == if start <= @rows.size { some(start) } else { none }
  }

  for gap in start..=@rows.size {
    if @is_gap_for(chosen, first, gap) { return gap }
  }

  none
}

// Gathers the chosen rows, in their order, just before the row at `gap`. Returns where they begin.
fn Outline.gather(edit self, chosen: Set<Size>, gap: Size) -> Size {
  proved require gap <= @rows.size and takes_over_nothing(@rows, chosen, gap)
  claim is_permutation(@rows, old @rows)
  claim is_move(old @rows, @rows, chosen, result) and keeps_sections(old @rows, @rows, chosen)
  claim result == unpicked((old @rows)[..gap], chosen).size

  var before = List<Row>(), moved = List<Row>(), after = List<Row>()
  for at, row in @rows {
    invariant moved == picked(@rows[..at], chosen)
      and before + after == unpicked(@rows[..at], chosen)
    invariant before == unpicked(@rows[..min(at, gap)], chosen)
    invariant is_permutation(before + moved + after, @rows[..at])

    if chosen.has(at) {
      moved.push(row)
    } else if at < gap {
      before.push(row)
    } else {
      after.push(row)
    }
  }

  proof sections_are_kept(@rows, before + moved + after, chosen, gap)
  @rows = before + moved + after
  before.size
}

// Moves the chosen documents and dividers to just after a row, or if there's a divider among them,
// to the end of the section there. Returns where they begin.
pub fn Outline.move_after(edit self, chosen: Set<Size>, at: Size) -> Size {
  require at < @rows.size
  claim is_permutation(@rows, old @rows)
  claim if chosen.is_empty() {
    @rows == old @rows
  } else {
    is_move(old @rows, @rows, chosen, result) and keeps_sections(old @rows, @rows, chosen)
  }

  // Documents alone land just where they're dropped.
  claim if not chosen.is_empty()
      and every member in chosen { (old @rows).get(member) is some(:item(:document(_))) } {
    result == unpicked((old @rows)[..at + 1], chosen).size
  }

  first = chosen.keys().min() else return at
  gap = @next_gap_for(chosen, @rows[first], at + 1) else panic("anything can go at the end")
  @gather(chosen, gap)
}

// The row at `at` and its family have gone to `start`, and nothing else has been disturbed.
spec fn is_carried(before: Outline, after: Outline, at: Size, start: Size) -> Bool {
  any chosen: Set<Size> {
    (every member: Size {
      chosen.has(member) == (member == at or is_under(before.rows, at, member))
    })
      and is_move(before.rows, after.rows, chosen, start)
      and keeps_sections(before.rows, after.rows, chosen)
  }
}

// Returns the section that each document is in.
fn Outline.sections(self) -> Map<DocumentId, Text?> {
  claim are_sections(result, @rows, @rows.size)

  var sections = Map<DocumentId, Text?>(), section: Text? = none
  for at, row in @rows {
    invariant is_section(section, @rows[..at]) and are_sections(sections, @rows, at)

    match row {
      :volume => {}
      :item(:divider(name)) => section = name
      :item(:document(document)) => sections[document.id] = section
    }
  }

  sections
}

// Returns a section that some document is in here and not there, or there and not here.
fn Outline.section_crossed(self, there: Outline) -> Text? {
  claim if result is none { keeps_every_section(@rows, there.rows) }

  sections_there = there.sections()
  for id, section in @sections() {
    if section != sections_there[id] { return section else sections_there[id] }
  }

  none
}

// Moves the row at `at` with its family, unless it's a volume and a document's section would
// change.
fn Outline.carry(edit self, at: Size, family: Set<Size>, gap: Size) -> Size {
  proved require at < @rows.size and gap <= @rows.size and takes_over_nothing(@rows, family, gap)

  var carried = copy self
  start = carried.gather(family, gap)
  if @rows[at] is :volume and @section_crossed(carried) is some(name) {
    fail Refusal {
      reason: "Section \"{name}\" is in the way. Move sections or documents instead, since carrying this volume would change a document's section.",
    }
  }

  self = carried
  start
}

// Moves a row and its family one place up, if there is one. Returns where the row is then.
pub fn Outline.move_up(edit self, at: Size) -> Size {
  require at < @rows.size
  claim is_permutation(@rows, old @rows)
  claim if fails {
    (old @rows)[at] is :volume and identical(self, old self)
  } else {
    @rows == old @rows and result == at or is_carried(old self, self, at, result)
  }

  claim if (old @rows)[at] is :volume { keeps_every_section(old @rows, @rows) }
  claim if succeeds and (old @rows)[at] is :item(:document(_)) { result == max(at - 1, 1) }

  chosen = Set.of(@family(at))
  proof none_is_picked(@rows[..max(at - 1, 0)], chosen)
  for gap in reverse 0..at {
    invariant if @rows[at] is :item(:document(_)) { gap == at or at == 1 }

    if @is_gap_for(chosen, @rows[at], gap) { return @carry(at, chosen, gap) }
  }

  at
}

pub fn Outline.move_down(edit self, at: Size) -> Size {
  require at < @rows.size
  claim is_permutation(@rows, old @rows)
  claim if fails {
    (old @rows)[at] is :volume and identical(self, old self)
  } else {
    @rows == old @rows and result == at or is_carried(old self, self, at, result)
  }

  claim if (old @rows)[at] is :volume { keeps_every_section(old @rows, @rows) }
  claim if succeeds and (old @rows)[at] is :item(:document(_)) {
    result == min(at + 1, @rows.size - 1)
  }

  members = @family(at)
  last = members.last() else panic("a row is in its own family")
  chosen = Set.of(members)
  proof none_is_picked(@rows[..at], chosen)

  gap = @next_gap_for(chosen, @rows[at], last + 2) else return at
  @carry(at, chosen, gap)
}
