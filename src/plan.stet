// Works out the steps that turn one set of binders into another. Volumes are counted from 0 here.
part following, proofs/plan

import ./binder_sizes { Sizes, has_outgrown }
import ./keeping {
  Keeping, documents, documents_spared, is_in_order, is_possible, keep_most, place_in,
  places_are_found, spared_in,
}
import ./outline { Item, Paper, is_each_once }
import ./pairing { is_pairing }
import ./spots {
  Spot, all_papers, are_survivors, each_counts_once, has_paper, has_no_paper_twice, is_distinct,
  locates, no_paper_is_twice, papers, pulling_adds_nothing, spots,
}

// Items that are next to each other in one of the volumes that the holder has now.
pub data Bundle { volume: Size, items: List<Item> } where not items.is_empty()

// Items that go into a volume together, right after `after`, or else at its front. If they aren't
// a bundle that was lifted out, they're newly printed.
pub data Placement { volume: Size, after: Item?, items: List<Item>, is_move: Bool }
  where not items.is_empty()

// The fields are in the order that they're carried out. All that leaves a volume is out before
// anything goes in, so no binder is overfilled on the way.
pub data Plan {
  pulls: List<(Size, Item)>,
  lifts: List<Bundle>,
  // For each new volume, the old one whose binder it takes over, or none for an empty binder.
  binders: List<Size?>,
  placements: List<Placement>,
}

pub fn between(held: [List<Item>], wanted: [List<Item>], sizes: Sizes) -> Plan {
  proved require is_each_once(held) and is_each_once(wanted)
  claim is_best_plan(held, result, wanted, sizes)

  targets = spots(wanted)
  survivors = held.map(items => items.filter(item => targets.has(item.paper())))

  // What survives has no paper twice, so each has one spot.
  proof pulling_adds_nothing(held, survivors, targets)
  origins = spots(survivors)

  keeping = keep_most(held, wanted, targets, sizes)
  stayers = stayers_of(keeping)
  placements = place_the_rest(wanted, stayers, origins)
  lifts = lifts_for(placements, survivors, origins)
  spec kept = keeping
  steps = Plan { pulls: pulls_for(held, targets), lifts, binders: keeping.binders, placements }
  proof steps_lead_there(steps, held, wanted, survivors, targets, origins, kept, stayers)
  proof the_rest_is_placed(
    steps.placements, held, wanted, survivors, targets, origins, kept, stayers,
  )
  proof stayers_are_spared_or_carried(steps, held, kept, sizes, wanted.size)
  steps
}

fn stayers_of(keeping: Keeping) -> Set<Paper> {
  claim are_stayers(result, keeping.papers)

  var stayers = Set<Paper>()
  for kept in keeping.papers { stayers.extend(kept) }

  stayers
}

fn pulls_for(held: [List<Item>], targets: Map<Paper, Spot>) -> List<(Size, Item)> {
  claim are_pulls(result, held, targets)

  var pulls = List<(Size, Item)>()
  for volume, items in held {
    proof nothing_is_pulled(papers(items), volume, pulls)
    for place, item in items {
      invariant every pull in pulls { pull.0 <= volume }
      invariant every done in 0..volume {
        after_pulls(papers(held[done]), done, pulls) == still_wanted(held[done], targets)
      }

      invariant after_pulls(papers(items), volume, pulls)
        == still_wanted(items[..place], targets) + papers(items[place..])

      proof one_is_pulled(items, place, targets)
      if not targets.has(item.paper()) { pulls.push((volume, item)) }
    }
  }

  pulls
}

// Goes from front to back, so each placement follows something that's already where it belongs.
fn place_the_rest(
  wanted: [List<Item>],
  stayers: Set<Paper>,
  origins: Map<Paper, Spot>,
) -> List<Placement> {
  proved require has_no_paper_twice(wanted)
  claim are_placements(result, wanted, stayers, origins)

  var placements = List<Placement>()
  for volume, items in wanted {
    more = placements_in(volume, items, stayers, origins)
    proof volume_is_added(placements, more, wanted, volume, stayers, origins)
    placements += more
  }

  placements
}

fn placements_in(
  volume: Size,
  items: [Item],
  stayers: Set<Paper>,
  origins: Map<Paper, Spot>,
) -> List<Placement> {
  proved require is_distinct(items)
  claim fill(result, volume, items, items.size, stayers, origins)

  var placements = List<Placement>(), start: Size = 0
  while start < items.size {
    // After these steps the volume is complete as far as `start`, and has only stayers behind that.
    invariant fill(placements, volume, items, start, stayers, origins)

    if stayers.has(items[start].paper()) {
      proof stayer_is_passed(placements, volume, items, start, stayers, origins)
      start += 1
      continue
    }

    end = step_end(items, start, stayers, origins)
    is_move = origins.has(items[start].paper())
    placement = Placement {
      volume,
      after: items.get(start - 1),
      items: copy items[start..end],
      is_move,
    }

    proof step_is_added(placements, placement, items, start, end, stayers, origins)
    placements.push(placement)
    start = end
  }

  placements
}

// Returns where the items end that share a step with the one at `start`.
fn step_end(items: [Item], start: Size, stayers: Set<Paper>, origins: Map<Paper, Spot>) -> Size {
  proved require start < items.size and not stayers.has(items[start].paper())
  claim start < result <= items.size and is_one_step(items[start..result], stayers, origins)

  var end = start + 1
  while end < items.size
      and not stayers.has(items[end].paper())
      and go_together(origins.get(items[end - 1].paper()), origins.get(items[end].paper())) {
    end += 1
  }

  end
}

// Two items share a step if both are new, or if they're neighbors already.
fn go_together(first: Spot?, second: Spot?) -> Bool {
  second == first.map(spot => Spot { ..spot, place: spot.place + 1 })
}

// Lists the moved bundles as the holder will come to them, under the titles that they had then.
fn lifts_for(
  placements: [Placement],
  survivors: [List<Item>],
  origins: Map<Paper, Spot>,
) -> List<Bundle> {
  proved require locates(origins, survivors) and every placement in placements {
    if placement.is_move { is_run(placement.items, origins) }
  }

  claim are_lifts(result, placements, survivors)

  var lifts = List<Bundle>()
  for at, placement in placements {
    invariant bundles_lifted(lifts) == bundles_moved(placements[..at])

    if not placement.is_move { continue }
    Spot { volume, place } = origins[placement.items[0].paper()]
    proof run_is_in_binder(placement.items, survivors, origins, volume, place)
    lift = Bundle { volume, items: copy survivors[volume][place..place + placement.items.size] }
    lifts.push(lift)
  }

  spec unordered = lifts
  ordered = lifts.sorted_by(lift => (lift.volume, origins[lift.items[0].paper()].place))

  // Sorting leaves the same bundles lifted.
  proof permutation_map(ordered, unordered, lift => papers(lift.items))
  ordered
}
