// What's in a set of binders, from the front of the first volume to the back of the last.
// This file has the types and the ways to read them, and each part has one job.
part outline/editing, outline/marks, outline/moves, outline/outside, outline/thickness
part proofs/outline

import json { Json }
import ./fields { Name, Refusal, Sheets, name_key }

// Stays with a document wherever it moves, and whatever it's renamed to.
pub type DocumentId = distinct Int

// A marked document is team only, so the outside set leaves it out.
pub type Mark = | team_only

pub data Document {
  id: DocumentId,
  title: Name,
  pages: Sheets,
  // This goes up when paper that was issued has to be replaced.
  version: Int = 1,
  // The document's mark, under the name that it has in every case.json. A none isn't saved, as a
  // false would be, so an older case.json needn't be written again.
  restriction: Mark? = none,
}

pub fn Document.is_marked(self) -> Bool { @restriction is some(:team_only) }

// Something that's on a binder's rings. A divider begins a section, which lasts until the next
// divider, even if that's in a later volume.
pub type Item = divider(Name) | document(Document)

// What makes two items the same paper. A document's title and mark are only on the contents list.
pub type Paper = divider(Name) | document(id: DocumentId, pages: Sheets, version: Int)

pub fn Item.paper(self) -> Paper {
  match self {
    :divider(name) => :divider(name)
    :document(document) => :document(document.id, document.pages, document.version)
  }
}

// The plans' claims are all about papers, so this says what those are without `paper`'s help.
pub proof fn only_titles_and_marks_are_ignored(one: Item, other: Item) {
  claim (one.paper() == other.paper())
    == if one is :document(a) and other is :document(b) {
      Document { ..a, title: b.title, restriction: b.restriction } == b
    } else {
      one == other
    }
}

// A volume begins at a row of its own, so it can only begin between two documents.
pub type Row = volume | item(Item)

// `capacity` is how many sheets each binder holds. The default suits two-inch rings.
pub type Outline { pub readonly rows: List<Row> = [:volume], pub capacity: Sheets = 500 }
  where is_well_formed(rows), "must begin with a volume, and have no document or section twice"

pub Outline is Json

// Whether these are the same document, in whatever versions, or the same divider.
pub spec fn is_same(one: Row, other: Row) -> Bool {
  match (one, other) {
    (:item(:document(a)), :item(:document(b))) => a.id == b.id
    (:item(:divider(a)), :item(:divider(b))) => a == b
    else => false
  }
}

pub spec fn has_nothing_twice(rows: [Row]) -> Bool {
  every later in 0..rows.size {
    every at in 0..later { not is_same(rows[at], rows[later]) }
  }
}

// This is the guard that runs whenever the rows change, and when a case is read.
fn is_well_formed(rows: [Row]) -> Bool {
  claim result == (rows.first() is some(:volume) and has_nothing_twice(rows))

  var ids = Set<DocumentId>(), names = Set<Text>()
  spec var at = 0
  for row in rows {
    invariant has_nothing_twice(rows[..at])
    invariant every id: DocumentId {
      ids.has(id)
        == any seen in rows[..at] { seen is :item(:document(document)) and document.id == id }
    }

    invariant every name: Text {
      names.has(name) == any seen in rows[..at] { seen is :item(:divider(other)) and other == name }
    }

    is_first = match row {
      :volume => true
      :item(:divider(name)) => names.add(name)
      :item(:document(document)) => ids.add(document.id)
    }

    if not is_first { return false }
    spec at += 1
  }

  rows.first() is some(:volume)
}

pub fn Outline.new() -> Outline { Outline {} }

pub fn Outline.documents(self) -> List<Document> {
  @rows.filter_map(row => if row is :item(:document(document)) { document } else { none })
}

pub spec fn Outline.has_document(self, id: DocumentId) -> Bool {
  any row in @rows { row is :item(:document(document)) and document.id == id }
}

pub spec fn Outline.is_marked(self, id: DocumentId) -> Bool {
  any row in @rows {
    row is :item(:document(document)) and document.id == id and document.restriction is not none
  }
}

pub fn Outline.ids(self) -> Set<DocumentId> {
  claim every id: DocumentId { result.has(id) == @has_document(id) }

  Set.of(@ids_for(:team))
}

spec fn items_in(rows: [Row]) -> [Item] {
  rows.flat_map(row => if row is :item(item) { [item] } else { [] })
}

spec fn rows_of(volumes: [List<Item>]) -> [Row] {
  volumes.flat_map(items => [Row.volume] + items.map(item => Row.item(item)))
}

// No document or divider is in two volumes, or in two places in one.
pub spec fn is_each_once(volumes: [List<Item>]) -> Bool {
  every volume, items in volumes {
    every place, item in items {
      every other_volume, others in volumes {
        every other_place, other in others {
          if is_same(:item(item), :item(other)) { volume == other_volume and place == other_place }
        }
      }
    }
  }
}

pub spec fn has_item(volumes: [List<Item>], item: Item) -> Bool {
  any items in volumes { items.has(item) }
}

// Returns what's in each volume, from front to back.
pub fn Outline.volumes(self) -> List<List<Item>> {
  // Each item is in just one volume, whole and in its order.
  claim result.flat_map(items => items) == items_in(@rows)
  claim result.size == @rows.count(row => row is :volume)
  claim is_each_once(result)
  claim every item: Item { has_item(result, item) == @rows.has(:item(item)) }

  // The volumes begin where the outline says they do.
  claim rows_of(result) == @rows

  var found = List<List<Item>>()
  for at, row in @rows {
    invariant found.flat_map(items => items) == items_in(@rows[..at])
    invariant is_each_once(found) and rows_of(found) == @rows[..at]
    invariant every item: Item { has_item(found, item) == @rows[..at].has(:item(item)) }

    match row {
      :volume => found.push([])
      :item(item) => found[found.size - 1].push(item)
    }
  }

  found
}

// Returns the number, from 1, of the volume that a row is in.
pub fn Outline.volume_number(self, at: Size) -> Size { @rows[..=at].count(row => row is :volume) }

// Returns what's in the volume that begins at a row.
pub fn Outline.items_of(self, at: Size) -> List<Item> {
  @family(at).filter_map(member => if @rows[member] is :item(item) { item } else { none })
}

// Returns the section that the volume at a row begins in the middle of.
pub fn Outline.section_continued_at(self, at: Size) -> Text? {
  if @rows.get(at + 1) is not some(:item(:document(_))) { return none }
  for row in reverse @rows[..at] {
    if row is :item(:divider(name)) { return name }
  }

  none
}

// Whether the row at `member` is in the volume or the section that begins at `head`.
spec fn is_under(rows: [Row], head: Int, member: Int) -> Bool {
  0 <= head < member < rows.size and match rows[head] {
    :volume => every at in head + 1..member + 1 { rows[at] is :item(_) }
    :item(:divider(_)) => rows[member] is :item(:document(_))
      and every at in head + 1..member { rows[at] is not :item(:divider(_)) }
    :item(:document(_)) => false
  }
}

// Returns the rows that go along with this one: a whole volume, a whole section, or one document.
pub fn Outline.family(self, at: Size) -> List<Size> {
  require at < @rows.size
  claim every member: Size {
    result.has(member) == (member == at or is_under(@rows, at, member))
  }

  var members: List<Size> = [at]
  for next in at + 1..@rows.size {
    match (@rows[at], @rows[next]) {
      (:volume, :item(_)) | (:item(:divider(_)), :item(:document(_))) => members.push(next)
      (:item(:divider(_)), :volume) => {}
      else => break
    }
  }

  members
}
