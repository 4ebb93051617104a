// How thick the volumes are, and splitting those that are too thick.
part of outline

// Pages are printed on one side, and a tab or a divider is as thick as a sheet.
pub fn Item.sheets(self) -> Int {
  match self {
    :divider(_) => 1
    :document(document) => document.pages + 1
  }
}

pub fn thickness(items: [Item]) -> Int { items.sum(item => item.sheets()) }

pub spec fn Outline.fits(self) -> Bool {
  every items in @volumes() {
    items.sum(item => if item is :document(document) { document.pages } else { 0 }) + items.size
      <= @capacity
  }
}

// Returns the number, from 1, of the first volume that's too thick for its binder.
pub fn Outline.first_overfull(self) -> Int? {
  claim (result is none) == @fits()

  (try @volumes().find_where(items => thickness(items) > @capacity)) + 1
}

// Splits each volume that's too thick, between two documents. Any empty volumes right behind it are
// used first. What's still left goes to the front of the next volume if it all fits there, so that
// one new document never pushes paper along the whole set. A document that's too thick for any
// binder ends up in a volume of its own.
pub fn Outline.fit(edit self) {
  claim @rows.filter(row => row is :item(_)) == (old @rows).filter(row => row is :item(_))
  claim keeps_marks(old @rows, @rows)

  sizes = @volumes().map(items => thickness(items))
  var fitted = List<Row>(), volumes_seen = 0, used = 0

  // How many volumes the last split began, less the empty ones that they've taken the place of.
  var added = 0
  for at, row in @rows {
    match row {
      :volume => {
        size = sizes[volumes_seen]
        volumes_seen += 1
        if added > 0 and size == 0 {
          added -= 1
          continue
        }

        if not (added > 0 and used + size <= @capacity) {
          fitted.push(:volume)
          used = 0
        }

        added = 0
      }
      :item(item) => {
        if used > 0 and used + @room_needed(item, at) > @capacity {
          fitted.push(:volume)
          used = 0
          added += 1
        }

        fitted.push(row)
        used += item.sheets()
      }
    }
  }

  @rows = fitted
}

// A divider isn't left at the back of one volume if its first document could follow it in the next.
fn Outline.room_needed(self, item: Item, at: Size) -> Int {
  if item is :divider(_) and @rows.get(at + 1) is some(:item(next)) and next is :document(_) {
    together = item.sheets() + next.sheets()
    if together <= @capacity { return together }
  }

  item.sheets()
}
