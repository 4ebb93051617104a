// What a contents list's index says about each tab.
import ./cases { Case }
import ./outline { Audience, DocumentId, Item }

// Volumes are numbered from 1.
pub data Entry { title: Text, volume: Int, section: Text? }

// Returns an entry for each document that has a line in this set's index of the current outline.
pub fn entries(case: Case, audience: Audience) -> Map<DocumentId, Entry> {
  filed_in(case.draft.volumes_for(audience))
}

fn filed_in(volumes: [List<Item>]) -> Map<DocumentId, Entry> {
  var found = Map<DocumentId, Entry>(), section: Text? = none
  for at, items in volumes {
    for item in items {
      match item {
        :divider(name) => section = name
        :document(document) => found[document.id] = Entry {
          title: document.title,
          volume: at + 1,
          section,
        }
      }
    }
  }

  found
}
