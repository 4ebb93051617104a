// How thick the volumes are, and splitting those that are too thick.
part of outline

// Pages are printed on one side, and a tab or a divider is as thick as a sheet.
pub fn Item.sheets(self) -> Int {
  match self {
    :divider(_) => 1
    :document(document) => document.pages + 1
  }
}

pub fn thickness(items: [Item]) -> Int { items.sum(item => item.sheets()) }

pub spec fn Outline.fits(self) -> Bool {
  every items in @volumes() {
    items.sum(item => if item is :document(document) { document.pages } else { 0 }) + items.size
      <= @capacity
  }
}

// Returns the number, from 1, of the first volume that's too thick for its binder.
pub fn Outline.first_too_thick(self) -> Int? {
  claim (result is none) == @fits()

  (try @volumes().find_where(items => thickness(items) > @capacity)) + 1
}

spec fn all_items(volumes: [List<Item>]) -> [Item] { volumes.flat_map(items => items) }

// Splits each volume that's too thick, and has its pieces take over what they can of the volumes
// behind it.
pub fn Outline.fit(edit self) {
  claim @rows.filter(row => row is :item(_)) == (old @rows).filter(row => row is :item(_))
  claim keeps_marks(old @rows, @rows)

  volumes = @volumes()
  var fitted = List<List<Item>>(), at: Size = 0
  while at < volumes.size {
    invariant at <= volumes.size and all_items(fitted) == all_items(volumes[..at])

    var pieces = split(volumes[at], @capacity)
    behind = volumes[at + 1..]
    taken = volumes_taken_over(pieces, behind, @capacity)
    pieces[pieces.size - 1].append(behind[..taken].flatten())
    fitted.append(pieces)
    at += 1 + taken
  }

  rows = as_rows(fitted)
  proof item_rows_are_items(@rows)
  proof item_rows_are_items(rows)
  @rows = rows
}

// Fills one binder after another. A document that's too thick for any ends up in a piece of its
// own.
fn split(items: [Item], capacity: Sheets) -> List<List<Item>> {
  claim result.size > 0 and all_items(result) == items

  var pieces: List<List<Item>> = [[]], used = 0
  for at, item in items {
    invariant pieces.size > 0 and all_items(pieces) == items[..at]

    if used > 0 and used + room_needed(item, items.get(at + 1), capacity) > capacity {
      pieces.push([])
      used = 0
    }

    pieces[pieces.size - 1].push(item)
    used += item.sheets()
  }

  pieces
}

// A divider isn't left at the back of one volume if its first document could follow it in the next.
fn room_needed(item: Item, next: read Item?, capacity: Sheets) -> Int {
  if item is :divider(_) and next is some(first) and first is :document(_) {
    together = item.sheets() + first.sheets()
    if together <= capacity { return together }
  }

  item.sheets()
}

// Returns how many of the volumes behind a split one its pieces go into. Each piece after the first
// takes an empty one, while those last. If that isn't enough, the last piece goes to the front of
// the next volume, but only if it all fits there, so one new document never pushes paper along the
// whole set. Any other piece starts a new volume.
fn volumes_taken_over(pieces: [List<Item>], behind: [List<Item>], capacity: Sheets) -> Size {
  require not pieces.is_empty()
  claim result <= behind.size

  within_reach = behind.first_items(pieces.size - 1)
  next = within_reach.find_where(items => not items.is_empty()) else return within_reach.size
  has_room = thickness(pieces[pieces.size - 1]) + thickness(behind[next]) <= capacity
  if has_room { next + 1 } else { next }
}

fn as_rows(volumes: [List<Item>]) -> List<Row> {
  claim items_in(result) == all_items(volumes)

  var rows = List<Row>()
  for at, items in volumes {
    invariant items_in(rows) == all_items(volumes[..at])

    rows.push(:volume)
    for place, item in items {
      invariant items_in(rows) == all_items(volumes[..at]) + items[..place]

      rows.push(:item(item))
    }
  }

  rows
}

proof fn item_rows_are_items(rows: [Row]) {
  claim rows.filter(row => row is :item(_)) == items_in(rows).map(item => Row.item(item))

  if rows.size > 0 { item_rows_are_items(rows[..rows.size - 1]) }
}
