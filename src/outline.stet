// What's in a set of binders, from the front of the first volume to the back of the last.
import unicode
import ./fields { Name, Refusal, Sheets }

// Stays with a document wherever it moves, and whatever it's renamed to.
pub type DocumentId = distinct Int

pub data Document { id: DocumentId, title: Name, pages: Sheets }

// Something that's on a binder's rings. A divider begins a section, which lasts until the next
// divider, even if that's in a later volume.
pub type Item = divider(Name) | document(Document)

// A volume begins at a row of its own, so it can only begin between two documents.
pub type Row = volume | item(Item)

pub type Outline { pub readonly rows: List<Row> = [:volume] }
  where is_well_formed(rows), "must begin with a volume, and have no document or section twice"

fn is_well_formed(rows: [Row]) -> Bool {
  var ids = Set<DocumentId>(), names = Set<Text>()
  for row in rows {
    is_first = match row {
      :volume => true
      :item(:divider(name)) => names.add(name)
      :item(:document(document)) => ids.add(document.id)
    }

    if not is_first { return false }
  }

  rows.first() is some(:volume)
}

pub fn Outline.new() -> Outline { Outline {} }

pub fn Outline.documents(self) -> List<Document> {
  @rows.filter_map(row => if row is :item(:document(document)) { document } else { none })
}

// Returns the number, from 1, of the volume that a row is in.
pub fn Outline.volume_number(self, at: Size) -> Size { @rows[..=at].count(row => row is :volume) }

pub fn Outline.insert_after(edit self, at: Size, take row: Row) {
  require at < @rows.size

  if row is :item(:divider(name)) { @check_section_name(name) }
  @rows.insert(at + 1, row)
}

// Sheets refer to a divider by its name, so two can't look alike.
fn Outline.check_section_name(self, name: Str) {
  key = unicode.name_key(name)
  if @rows.any(row => row is :item(:divider(other)) and unicode.name_key(other) == key) {
    fail Refusal { reason: "There's already a section with that name." }
  }
}
