// What a contents list's index says about each tab.
import ./cases { Case, Edition }
import ./outline { Audience, Document, DocumentId, Item, Outline, has_item }
import ./versions { is_sound }

// Volumes and editions are numbered from 1.
pub type Entry =
  | filed(title: Text, volume: Int, section: Text?)
  | withdrawn(title: Text?, edition: Int)

// A document as the last edition that had it did, and the number of the edition after that one.
data Withdrawal { document: Document, edition: Int }

// Returns the section that these items end in, if they begin in `first`.
spec fn section_after(items: [Item], first: Text?) -> Text? {
  last = items.last() else return first
  if last is :divider(name) { name } else { section_after(items[..items.size - 1], first) }
}

spec fn last_section(volumes: [List<Item>]) -> Text? {
  last = try volumes.last()
  section_after(last, last_section(volumes[..volumes.size - 1]))
}

// Someone who goes where the entry says finds the document there, with that title.
spec fn leads_to(entry: Entry, id: DocumentId, volumes: [List<Item>]) -> Bool {
  entry is :filed(title, volume, section)
    and 1 <= volume <= volumes.size
    and any place, item in volumes[volume - 1] {
      item is :document(document)
        and document.id == id
        and document.title == title
        and section
          == section_after(volumes[volume - 1][..place], last_section(volumes[..volume - 1]))
    }
}

// The edition before `next` has this copy of the document, and no later one up to `end` has any.
spec fn is_last_copy(document: Document, next: Int, editions: [Frozen<Edition>], end: Int) -> Bool {
  2 <= next <= end + 1
    and end <= editions.size
    and editions[next - 2].outline.rows.has(:item(:document(document)))
    and every at in next - 1..end { not editions[at].outline.has_document(document.id) }
}

spec fn may_see(audience: Audience, document: Document, case: Case) -> Bool {
  audience is :team or document.restriction is none and not case.is_marked(document.id)
}

spec fn title_for(audience: Audience, withdrawn: Document) -> Text? {
  if audience is :team { withdrawn.title } else { none }
}

// Returns an entry for each document that has a line in this set's index of the current outline.
pub fn entries(case: Case, audience: Audience) -> Map<DocumentId, Entry> {
  // Each document in the binders has an entry that leads to it.
  claim every document: Document {
    if has_item(case.draft.volumes_for(audience), :document(document)) {
      result.get(document.id) is some(entry)
        and leads_to(entry, document.id, case.draft.volumes_for(audience))
    }
  }

  // Each withdrawn document has one too, unless it's kept from outsiders.
  claim every document: Document, next: Int {
    if is_last_copy(document, next, case.editions, case.editions.size)
        and not case.draft.has_document(document.id)
        and may_see(audience, document, case) {
      result.get(document.id) == :withdrawn(title_for(audience, document), next)
    }
  }

  // There are no others, and nothing that's in the outline is called withdrawn, in either set.
  claim every id, entry in result {
    match entry {
      :filed(_, _, _) => leads_to(entry, id, case.draft.volumes_for(audience))
      :withdrawn(title, next) => not case.draft.has_document(id) and any document: Document {
        document.id == id
          and title == title_for(audience, document)
          and is_last_copy(document, next, case.editions, case.editions.size)
          and may_see(audience, document, case)
      }
    }
  }

  // The only titles that an outsider reads are those in their binders.
  claim if audience is :outside {
    every id, entry in result {
      entry is :withdrawn(none, _) or leads_to(entry, id, case.draft.volumes_for(:outside))
    }
  }

  // An outsider reads of nothing that's marked.
  claim if audience is :outside and is_sound(case) {
    every id, _ in result { not case.is_marked(id) }
  }

  var found = filed_in(case.draft.volumes_for(audience))
  marked = case.marked_ids()
  gone = withdrawals(case)
  spec filed = found
  for id, withdrawal in gone {
    invariant every other: DocumentId {
      found.get(other)
        == if gone.get(other) is some(done)
            and not _rest.has(other)
            and may_see(audience, done.document, case) {
              some(Entry.withdrawn(title_for(audience, done.document), done.edition))
            } else {
              filed.get(other)
            }
    }

    if audience is :team {
      found[id] = :withdrawn(withdrawal.document.title, withdrawal.edition)
    } else if not marked.has(id) and not withdrawal.document.is_marked() {
      // It could be work product that was pulled before anyone marked it, so it has no title.
      found[id] = :withdrawn(none, withdrawal.edition)
    }
  }

  found
}

spec fn has_entries(found: Map<DocumentId, Entry>, items: [Item]) -> Bool {
  every item in items {
    if item is :document(document) { found.has(document.id) }
  }
}

fn filed_in(volumes: [List<Item>]) -> Map<DocumentId, Entry> {
  claim every id, entry in result { leads_to(entry, id, volumes) }
  claim every document: Document {
    if has_item(volumes, :document(document)) { result.has(document.id) }
  }

  var found = Map<DocumentId, Entry>(), section: Text? = none
  for at, items in volumes {
    invariant section == last_section(volumes[..at])

    for place, item in items {
      invariant section == section_after(items[..place], last_section(volumes[..at]))
      invariant every items_seen in volumes[..at] { has_entries(found, items_seen) }
      invariant has_entries(found, items[..place])

      match item {
        :divider(name) => section = name
        :document(document) => found[document.id] = :filed(document.title, at + 1, section)
      }
    }
  }

  found
}

// This goes by whole editions, since a document that only the outside set lacks isn't withdrawn.
fn withdrawals(case: Case) -> Map<DocumentId, Withdrawal> {
  claim every id, _ in result { not case.draft.has_document(id) }
  claim are_last_copies(result, case.editions, case.editions.size)
  claim every document: Document, next: Int {
    if is_last_copy(document, next, case.editions, case.editions.size)
        and not case.draft.has_document(document.id) {
      result.get(document.id) == Withdrawal { document, edition: next }
    }
  }

  present = case.draft.ids()
  var found = Map<DocumentId, Withdrawal>()
  for at, edition in case.editions {
    invariant every id, _ in found { not present.has(id) }
    invariant are_last_copies(found, case.editions, at)

    add_absent(edit found, edition.outline, present, next: at + 2)
  }

  found
}

spec fn are_last_copies(
  found: Map<DocumentId, Withdrawal>,
  editions: [Frozen<Edition>],
  end: Int,
) -> Bool {
  every id, gone in found {
    gone.document.id == id and is_last_copy(gone.document, gone.edition, editions, end)
  }
}

fn add_absent(
  edit found: Map<DocumentId, Withdrawal>,
  issued: Outline,
  present: Set<DocumentId>,
  next: Int,
) {
  claim every row in issued.rows {
    if row is :item(:document(document)) and not present.has(document.id) {
      found.get(document.id) == Withdrawal { document, edition: next }
    }
  }

  claim every id: DocumentId {
    if present.has(id) or not issued.has_document(id) { found.get(id) == (old found).get(id) }
  }

  for row in issued.rows {
    if row is :item(:document(document)) and not present.has(document.id) {
      found[document.id] = Withdrawal { document, edition: next }
    }
  }
}
