// How big each held binder is taken to be. A binder is outgrown if the volume that it becomes needs
// more room than that, and a sheet then has it changed for a bigger one.
import ./cases { Case, Edition }
import ./outline { Item, thickness }

// How many sheets each old binder is taken to hold, and how many each new volume needs room for.
pub data Sizes { rooms: List<Int>, needs: List<Int> }

// Whether this binder would be outgrown if it became this volume.
pub fn Sizes.is_outgrown(self, binder: Int, volume: Int) -> Bool {
  @rooms.get(binder) is some(room) and @needs.get(volume) is some(need) and room < need
}

pub spec fn has_outgrown(sizes: Sizes, binders: [Size?], volume: Int) -> Bool {
  binders.get(volume) is some(some(binder))
    and sizes.rooms.get(binder) is some(room)
    and sizes.needs.get(volume) is some(need)
    and room < need
}

// Whatever sheets they followed, a holder's binder has the size of an edition up to theirs, and
// holds what's in it. This is whether such a binder could be outgrown by the volume that it
// becomes. One of the current size never is, though an outline that can't be issued may not fit it.
pub spec fn could_outgrow(case: Case, edition: Int?, present: [Item], wanted: [Item]) -> Bool {
  edition is some(number)
    and 1 <= number <= case.editions.size
    and any earlier in case.editions[..number] {
      thickness(present) <= earlier.outline.capacity < min(thickness(wanted), case.draft.capacity)
    }
}

// Returns the sizes to assume for someone who has `held` of this edition, and needs `wanted`.
pub fn sizes_for(case: Case, edition: Int?, held: [List<Item>], wanted: [List<Item>]) -> Sizes {
  require if edition is some(number) { 1 <= number <= case.editions.size }
  claim every binder, present in held {
    every volume, items in wanted {
      result.is_outgrown(binder, volume) == could_outgrow(case, edition, present, items)
    }
  }

  met = case.editions[..edition else 0]
  Sizes {
    rooms: held.map(items => least_size(met, thickness(items))),
    needs: wanted.map(items => min(thickness(items), case.draft.capacity)),
  }
}

// Returns, for each new volume, whether it outgrows the binder that it takes over.
pub fn find_outgrown(sizes: Sizes, binders: [Size?]) -> List<Bool> {
  claim result.size == binders.size and every volume, given in binders {
    result[volume] == (given is some(binder) and sizes.is_outgrown(binder, volume))
  }

  var outgrown = List<Bool>()
  for volume, given in binders {
    outgrown.push(given is some(binder) and sizes.is_outgrown(binder, volume))
  }

  outgrown
}

// Returns the smallest of these editions' binder sizes that holds this many sheets.
fn least_size(editions: [Frozen<Edition>], sheets: Int) -> Int {
  claim result >= sheets and any edition in editions { edition.outline.capacity == result }
  claim every edition in editions {
    if edition.outline.capacity >= sheets { result <= edition.outline.capacity }
  }

  sizes = editions.map(edition => edition.outline.capacity)
  sizes.filter(size => size >= sheets).min() else panic("an edition fits its own binders")
}
