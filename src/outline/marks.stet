// Marking documents as team only.
part of outline

// Each document that's in both has the same mark in both.
pub spec fn keeps_marks(before: [Row], after: [Row]) -> Bool {
  every was in before {
    every now in after {
      if was is :item(:document(one)) and now is :item(:document(other)) and one.id == other.id {
        one.restriction == other.restriction
      }
    }
  }
}

// Marks the documents in a row's family as team only, or clears them if all were marked.
pub fn Outline.toggle_marks(edit self, at: Size) {
  require at < @rows.size

  members = @family(at)
  mark: Mark? = if members.any(member => @rows[member].is_unmarked_document()) {
    :team_only
  } else {
    none
  }

  // The guard on the rows runs once this way, and not for each document.
  var rows = copy @rows
  for member in members {
    if rows[member] is :item(:document(document)) {
      rows[member] = :item(:document(Document { ..document, restriction: mark }))
    }
  }

  @rows = rows
}

// Returns the mark for a new document that goes just after a row. It's team only if its section has
// other documents and all of them are. Having no section counts as having one.
pub fn Outline.mark_for_newcomer(self, at: Size) -> Mark? {
  require at < @rows.size

  start = @rows[..=at].find_last_where(row => row is :item(:divider(_))) else 0
  rest = @rows[start + 1..]
  section = rest[..rest.find_where(row => row is :item(:divider(_))) else rest.size]
  has_documents = section.any(row => row is :item(_))
  if has_documents and not section.any(row => row.is_unmarked_document()) {
    :team_only
  } else {
    none
  }
}

fn Row.is_unmarked_document(self) -> Bool {
  self is :item(:document(document)) and not document.is_marked()
}
