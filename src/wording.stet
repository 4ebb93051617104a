// How items and plans are put into words, on the screen and on paper.
import ./outline { Audience, Document, Item }
import ./plan { Plan }
import ./tabs { Register }

// As in "Tab 12.1" or `divider "Motions"`.
pub fn short_name(item: Item, register: Register) -> Text {
  match item {
    :divider(name) => "divider \"{name}\""
    :document(document) => "Tab {register.tab_of(document.id)}"
  }
}

// As in "Tab 12.1, Reply (7 pages)".
pub fn full_name(item: Item, register: Register) -> Text {
  name = short_name(item, register)
  :document(document) = item else return name
  "{name}, {description(document)}"
}

pub fn description(document: Document) -> Text {
  "{versioned_title(document)} ({document.pages.with_noun("page")})"
}

// This follows an item's name on the lists that the team keeps.
pub fn mark_suffix(item: Item) -> Str {
  if item is :document(document) and document.is_marked() { " - team only" } else { "" }
}

pub fn versioned_title(document: Document) -> Text {
  if document.version == 1 {
    document.title
  } else {
    "{document.title}, version {document.version}"
  }
}

pub fn set_name(edition: Int, audience: Audience) -> Text {
  match audience {
    :team => "edition {edition}"
    :outside => "the outside set of edition {edition}"
  }
}

// As in "1 to pull, 2 to move". It counts documents, and not dividers or labels.
// `returned` is how many of the pulled documents are to be sent back.
pub fn summary(steps: Plan, returned: Int = 0) -> Text {
  inserted = steps.placements.filter(placement => not placement.is_move)
  counts = [
    (returned, "return"),
    (document_count(steps.pulls.map(pull => pull.1)) - returned, "pull"),
    (steps.lifts.sum(lift => document_count(lift.items)), "move"),
    (inserted.sum(placement => document_count(placement.items)), "insert"),
  ]

  parts = counts.filter(((count, _)) => count > 0).map(((count, verb)) => "{count} to {verb}")
  if parts.is_empty() { "no documents to handle" } else { parts.join(", ") }
}

pub fn document_count(items: [Item]) -> Int { items.count(item => item is :document(_)) }
