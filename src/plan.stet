// Works out the steps that turn one set of binders into another. Volumes are counted from 0 here.
import ./keeping { keep_most }
import ./outline { Item, Paper, is_each_once }
import ./spots { Spot, no_paper_is_twice, pulling_adds_nothing, spots }

// Items that are next to each other in one of the volumes that the holder has now.
pub data Bundle { volume: Size, items: List<Item> } where not items.is_empty()

// Items that go into a volume together, right after `after`, or else at its front. If they aren't
// a bundle that was lifted out, they're newly printed.
pub data Placement { volume: Size, after: Item?, items: List<Item>, is_move: Bool }
  where not items.is_empty()

// The fields are in the order that they're carried out. All that leaves a volume is out before
// anything goes in, so no binder is overfilled on the way.
pub data Plan {
  pulls: List<(Size, Item)>,
  lifts: List<Bundle>,
  // For each new volume, the old one whose binder it takes over, or none for an empty binder.
  binders: List<Size?>,
  placements: List<Placement>,
}

pub fn between(held: [List<Item>], wanted: [List<Item>]) -> Plan {
  proved require is_each_once(held) and is_each_once(wanted)
  claim leads_to(held, result, wanted)

  proof no_paper_is_twice(held)
  proof no_paper_is_twice(wanted)
  targets = spots(wanted)
  survivors = held.map(items => items.filter(item => targets.has(item.paper())))
  proof pulling_adds_nothing(held, survivors, targets)
  var pulls = List<(Size, Item)>()
  for volume, items in held {
    for item in items {
      if not targets.has(item.paper()) { pulls.push((volume, item)) }
    }
  }

  keeping = keep_most(held, wanted, targets)
  stayers = Set.of(keeping.papers.flatten())
  origins = spots(survivors)
  placements = place_the_rest(wanted, stayers, origins)
  steps = Plan {
    pulls,
    lifts: lifts_for(placements, survivors, origins),
    binders: keeping.binders,
    placements,
  }

  if not leads_to(held, steps, wanted) { panic("the plan doesn't give the new edition") }
  steps
}

// Goes from front to back, so each placement follows something that's already where it belongs.
fn place_the_rest(
  wanted: [List<Item>],
  stayers: Set<Paper>,
  origins: Map<Paper, Spot>,
) -> List<Placement> {
  var placements = List<Placement>()
  for volume, items in wanted {
    for place, item in items {
      if stayers.has(item.paper()) { continue }
      origin = origins.get(item.paper())
      after = items.get(place - 1)
      if after is some(previous)
          and not stayers.has(previous.paper())
          and go_together(origins.get(previous.paper()), origin) {
        placements[placements.size - 1].items.push(item)
      } else {
        placements.push(Placement { volume, after, items: [item], is_move: origin is not none })
      }
    }
  }

  placements
}

// Two items share a step if both are new, or if they're neighbors already.
fn go_together(first: Spot?, second: Spot?) -> Bool {
  second == first.map(spot => Spot { ..spot, place: spot.place + 1 })
}

// Lists the moved bundles as the holder will come to them, under the titles that they had then.
fn lifts_for(
  placements: [Placement],
  survivors: [List<Item>],
  origins: Map<Paper, Spot>,
) -> List<Bundle> {
  starts = placements.filter(placement => placement.is_move).map(placement => {
    spot = origins[placement.items[0].paper()]
    (spot.volume, spot.place, placement.items.size)
  })

  starts.sorted().map(((volume, place, count)) => {
    Bundle { volume, items: copy survivors[volume][place..place + count] }
  })
}

fn papers(items: [Item]) -> List<Paper> { items.map(item => item.paper()) }

// Carries out the steps as a holder would, and says whether that gives just what's wanted.
pub fn leads_to(held: [List<Item>], steps: Plan, wanted: [List<Item>]) -> Bool {
  follow(held, steps) == wanted.map(items => papers(items))
}

// Returns none if a step can't be done, or if any paper is left over.
fn follow(held: [List<Item>], steps: Plan) -> List<List<Paper>>? {
  var shelf = held.map(items => papers(items)), table = Set<List<Paper>>()
  for (volume, item) in steps.pulls { shelf[volume].remove(try shelf[volume].find(item.paper())) }
  for lift in steps.lifts {
    bundle = papers(lift.items)
    start = try shelf[lift.volume].find(bundle[0])
    if shelf[lift.volume][start..].first_items(bundle.size) != bundle { return none }
    shelf[lift.volume].remove_range(start, start + bundle.size)
    table.add(bundle)
  }

  var relabeled = List<List<Paper>>()
  for binder in steps.binders {
    relabeled.push(if binder is some(volume) { replace(edit shelf[volume], []) } else { [] })
  }

  for placement in steps.placements {
    bundle = papers(placement.items)
    if placement.is_move and not table.swap_remove(bundle) { return none }
    edit rings = relabeled[placement.volume]
    start = if placement.after is some(item) { (try rings.find(item.paper())) + 1 } else { 0 }
    behind = rings.split_off(start)
    rings += bundle + behind
  }

  if table.is_empty() and shelf.all(left => left.is_empty()) { relabeled } else { none }
}
