// Adding, renaming, revising and removing one row.
part of outline

pub fn Outline.insert_after(edit self, at: Size, take row: Row) {
  require at < @rows.size
  claim @rows
    == if succeeds { (old @rows)[..at + 1] + [row] + (old @rows)[at + 1..] } else { old @rows }

  if row is :item(:divider(name)) { @check_section_name(name) }

  // allow(slow-guard): One pass over the rows for each key that's pressed costs little.
  @rows.insert(at + 1, row)
}

// Sheets refer to a divider by its name, so two can't look alike.
fn Outline.check_section_name(self, name: Str, renamed: Size? = none) {
  key = name_key(name)
  for at, row in @rows {
    if at != renamed and row is :item(:divider(other)) and name_key(other) == key {
      fail Refusal { reason: "There's already a section with that name." }
    }
  }
}

pub fn Outline.rename(edit self, at: Size, take name: Name) {
  require at < @rows.size

  renamed: Item = match @rows[at] {
    :volume => panic("a volume has no name")
    :item(:divider(_)) => {
      @check_section_name(name, renamed: at)
      :divider(name)
    }
    :item(:document(document)) => :document(Document { ..document, title: name })
  }

  // allow(slow-guard): One pass over the rows for each key that's pressed costs little.
  @rows[at] = :item(renamed)
}

pub fn Outline.revise(edit self, at: Size, pages: Sheets, version: Int) {
  require at < @rows.size

  :item(:document(document)) = @rows[at] else panic("only a document has pages")

  // allow(slow-guard): One pass over the rows for each key that's pressed costs little.
  @rows[at] = :item(:document(Document { ..document, pages, version }))
}

// Removes just that row, so a section's or a volume's documents join the one before it.
pub fn Outline.remove(edit self, at: Size) {
  require at < @rows.size

  if at == 0 and @rows.get(1) is not some(:volume) {
    fail Refusal { reason: "Volume 1 has no volume before it to join." }
  }

  // allow(slow-guard): One pass over the rows for each key that's pressed costs little.
  @rows.remove(at)
}
