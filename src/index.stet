// What a contents list's index says about each tab.
import ./cases { Case }
import ./outline { Audience, Document, DocumentId, Item }

// Volumes and editions are numbered from 1.
pub type Entry =
  | filed(title: Text, volume: Int, section: Text?)
  | withdrawn(title: Text, edition: Int)

// A document as the last edition that had it did, and the number of the edition after that one.
data Withdrawal { document: Document, edition: Int }

// Returns an entry for each document that has a line in this set's index of the current outline.
pub fn entries(case: Case, audience: Audience) -> Map<DocumentId, Entry> {
  var found = filed_in(case.draft.volumes_for(audience))
  marked = case.team_only_ids()
  for id, withdrawal in withdrawals(case) {
    // Even if its mark has been cleared, the title here would be one that was issued as team only.
    is_team_only = marked.has(id) or withdrawal.document.is_team_only()
    if audience is :team or not is_team_only {
      found[id] = :withdrawn(withdrawal.document.title, withdrawal.edition)
    }
  }

  found
}

fn filed_in(volumes: [List<Item>]) -> Map<DocumentId, Entry> {
  var found = Map<DocumentId, Entry>(), section: Text? = none
  for at, items in volumes {
    for item in items {
      match item {
        :divider(name) => section = name
        :document(document) => found[document.id] = :filed(document.title, at + 1, section)
      }
    }
  }

  found
}

// This goes by whole editions, since a document that only the outside set lacks isn't withdrawn.
fn withdrawals(case: Case) -> Map<DocumentId, Withdrawal> {
  present = case.draft.ids()
  var found = Map<DocumentId, Withdrawal>()
  for at, edition in case.editions {
    for row in edition.outline.rows {
      if row is :item(:document(document)) and not present.has(document.id) {
        found[document.id] = Withdrawal { document, edition: at + 2 }
      }
    }
  }

  found
}
