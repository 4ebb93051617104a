// The two sets that one outline gives: the team's, and the outside set.
part of outline

// Names one of the sets, by who it's for.
pub type Audience = team | outside

// Returns the row's document if this set has it. Outsiders get every one that isn't marked.
fn Row.id_for(self, audience: Audience) -> DocumentId? {
  :item(:document(document)) = self else return none
  if audience is :outside and document.is_marked() { none } else { document.id }
}

pub fn Outline.volumes_for(self, audience: Audience) -> List<List<Item>> {
  claim rows_of(result) == if audience is :team { @rows } else { outside_rows(@rows) }
  claim is_each_once(result)
  claim every item: Item {
    if has_item(result, item) { @rows.has(:item(item)) }
  }

  // Outsiders get every document that isn't marked, and no other.
  claim every document: Document {
    has_item(result, :document(document))
      == (@rows.has(:item(:document(document)))
        and (audience is :team or document.restriction is none))
  }

  match audience {
    :team => @volumes()
    :outside => @outside_set().volumes()
  }
}

pub spec fn Outline.gives(self, audience: Audience, id: DocumentId) -> Bool {
  any row in @rows {
    row is :item(:document(document))
      and document.id == id
      and (audience is :team or document.restriction is none)
  }
}

// Returns the documents in one set, in the binders' order. It's much quicker than `volumes_for`.
pub fn Outline.ids_for(self, audience: Audience) -> List<DocumentId> {
  claim every id: DocumentId { result.has(id) == @gives(audience, id) }

  @rows.filter_map(row => row.id_for(audience))
}

// Whether the two outside sets have the same volumes, contents and titles.
pub fn Outline.has_outside_set_of(self, other: Outline) -> Bool {
  claim if result { @volumes_for(:outside) == other.volumes_for(:outside) }

  // Making the sets is slow, and one of the first two tests usually settles it.
  self == other
    or @ids_for(:outside) == other.ids_for(:outside)
      and @volumes_for(:outside) == other.volumes_for(:outside)
}

// Whether this row is a document that isn't marked, or a divider whose section has one.
spec fn is_item_left(rows: [Row], at: Int) -> Bool {
  any member, row in rows {
    (member == at or is_under(rows, at, member))
      and row is :item(:document(document))
      and document.restriction is none
  }
}

spec fn is_row_left(rows: [Row], at: Int) -> Bool {
  if rows.get(at) is some(:volume) {
    any member in 0..rows.size { is_under(rows, at, member) and is_item_left(rows, member) }
  } else {
    is_item_left(rows, at)
  }
}

// Returns the rows before `end` that the outside set has.
spec fn rows_left(rows: [Row], end: Int) -> [Row] {
  decreases end

  last = rows.get(end - 1) else return []
  rows_left(rows, end - 1) + if is_row_left(rows, end - 1) { [last] } else { [] }
}

spec fn outside_rows(rows: [Row]) -> [Row] {
  left = rows_left(rows, rows.size)
  if left.is_empty() { [Row.volume] } else { left }
}

// Leaves out the marked documents, and the dividers and volumes that then have nothing. No other
// row moves, so a divider can be alone in a volume if its section goes on in the next.
pub fn Outline.outside_set(self) -> Outline {
  claim result.rows == outside_rows(@rows)
  claim every row in result.rows { @rows.has(row) }
  claim every document: Document {
    result.rows.has(:item(:document(document)))
      == (@rows.has(:item(:document(document))) and document.restriction is none)
  }

  var rows = List<Row>()
  for at, row in @rows {
    invariant rows == rows_left(@rows, at) and every left in rows { @rows.has(left) }

    if @goes_outside(at) { rows.push(row) }
  }

  if rows.is_empty() { rows.push(:volume) }
  Outline { rows, capacity: @capacity }
}

fn Outline.goes_outside(self, at: Size) -> Bool {
  claim result == is_row_left(@rows, at)

  match @rows[at] {
    :volume => @family(at).any(member => member != at and @has_outside_document(member))
    :item(_) => @has_outside_document(at)
  }
}

fn Outline.has_outside_document(self, at: Size) -> Bool {
  claim result == is_item_left(@rows, at)

  @family(at).any(member => @rows[member].id_for(:outside) is not none)
}
