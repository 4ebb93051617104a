// A holder's copy is kept if it has the right version, so no version may mean two things.
import ./cases { Case, Edition }
import ./outline { Document, DocumentId, Outline, Row }

// A later copy of a document is either the same paper or a higher version.
fn may_follow(earlier: Document, later: Document) -> Bool {
  claim result == can_follow(earlier, later)

  earlier.id != later.id
    or earlier.version < later.version
    or (earlier.version, earlier.pages) == (later.version, later.pages)
}

pub spec fn can_follow(earlier: Document, later: Document) -> Bool {
  if earlier.id == later.id {
    earlier.version <= later.version
      and if earlier.version == later.version { earlier.pages == later.pages }
  }
}

pub spec fn is_current(document: Document, editions: [Frozen<Edition>]) -> Bool {
  every edition in editions {
    every row in edition.outline.rows {
      if row is :item(:document(issued)) { can_follow(issued, document) }
    }
  }
}

pub spec fn follows(outline: Outline, editions: [Frozen<Edition>]) -> Bool {
  every row in outline.rows {
    if row is :item(:document(document)) { is_current(document, editions) }
  }
}

pub spec fn are_in_order(editions: [Frozen<Edition>]) -> Bool {
  every at, edition in editions { follows(edition.outline, editions[..at]) }
}

pub spec fn was_issued(document: Document, editions: [Frozen<Edition>]) -> Bool {
  any edition in editions { edition.outline.rows.has(:item(:document(document))) }
}

// No edition has this version of the document, or a higher one.
pub spec fn is_new_version(id: DocumentId, version: Int, editions: [Frozen<Edition>]) -> Bool {
  every edition in editions {
    every row in edition.outline.rows {
      if row is :item(:document(issued)) and issued.id == id { issued.version < version }
    }
  }
}

pub spec fn are_newest(newest: Map<DocumentId, Document>, editions: [Frozen<Edition>]) -> Bool {
  (every id, document in newest {
    document.id == id and was_issued(document, editions) and is_current(document, editions)
  })
    and every edition in editions {
      every row in edition.outline.rows {
        if row is :item(:document(issued)) { newest.has(issued.id) }
      }
    }
}

// Returns every document that was ever issued, as it was in the last edition that had it.
pub fn last_issued(editions: [Frozen<Edition>]) -> Map<DocumentId, Document> {
  claim if are_in_order(editions) { are_newest(result, editions) }

  var newest = Map<DocumentId, Document>()
  for at, edition in editions {
    invariant if are_in_order(editions) { are_newest(newest, editions[..at]) }

    add_copies(edit newest, edition.outline)
  }

  newest
}

spec fn has_added(
  before: Map<DocumentId, Document>,
  after: Map<DocumentId, Document>,
  rows: [Row],
) -> Bool {
  (every row in rows {
    if row is :item(:document(document)) { after.get(document.id) == document }
  })
    and (every id, _ in before { after.has(id) })
    and every id, document in after {
      before.get(id) == document or document.id == id and rows.has(:item(:document(document)))
    }
}

fn add_copies(edit newest: Map<DocumentId, Document>, outline: Outline) {
  claim has_added(old newest, newest, outline.rows)

  for row in outline.rows {
    if row is :item(:document(document)) { newest[document.id] = document }
  }
}

pub spec fn is_sound(case: Case) -> Bool {
  are_in_order(case.editions)
    and follows(case.draft, case.editions)
    and every document in case.set_aside {
      is_current(document, case.editions) and not case.draft.has_document(document.id)
    }
}

// The program only saves cases that pass, but a file can be edited by hand.
pub fn check(case: Case) -> Bool {
  claim result == is_sound(case)

  var newest = Map<DocumentId, Document>()
  for at, edition in case.editions {
    invariant are_in_order(case.editions[..at]) and are_newest(newest, case.editions[..at])

    proof newest_are_enough(edition.outline, newest, case.editions[..at])
    if not follows_newest(edition.outline, newest) { return false }
    add_copies(edit newest, edition.outline)
  }

  proof newest_are_enough(case.draft, newest, case.editions)
  present = case.draft.ids()
  follows_newest(case.draft, newest)
    and case.set_aside.all(
      document => may_follow_newest(document, newest) and not present.has(document.id)
    )
}

fn follows_newest(outline: Outline, newest: Map<DocumentId, Document>) -> Bool {
  outline.rows.all(
    row => not (row is :item(:document(document)) and not may_follow_newest(document, newest))
  )
}

fn may_follow_newest(document: Document, newest: Map<DocumentId, Document>) -> Bool {
  may_follow(newest.get(document.id) else return true, document)
}

proof fn newest_are_enough(
  outline: Outline,
  newest: Map<DocumentId, Document>,
  editions: [Frozen<Edition>],
) {
  require are_newest(newest, editions)
  claim follows(outline, editions) == every row in outline.rows {
    if row is :item(:document(document)) and newest.get(document.id) is some(issued) {
      can_follow(issued, document)
    }
  }
}
