// What a plan promises, and what it means to follow one.
part of plan

// The steps give just what's wanted. They have only what the holder lacks printed, and no other way
// of using the rest would move fewer documents, counting those in an outgrown binder.
pub spec fn is_best_plan(
  held: [List<Item>],
  steps: Plan,
  wanted: [List<Item>],
  sizes: Sizes,
) -> Bool {
  leads_to(held, steps, wanted)
    and inserted(steps.placements) == lacking(held, wanted)
    and every other: Keeping {
      if is_possible(other, held, wanted) {
        documents_moved(held, steps, sizes) <= moves_needed(other, held, wanted, sizes)
      }
    }
}

pub spec fn moved(placements: [Placement]) -> [Paper] {
  placements.flat_map(placement => if placement.is_move { papers(placement.items) } else { [] })
}

pub spec fn inserted(placements: [Placement]) -> [Paper] {
  placements.flat_map(placement => if placement.is_move { [] } else { papers(placement.items) })
}

pub spec fn lacking(held: [List<Item>], wanted: [List<Item>]) -> [Paper] {
  all_papers(wanted).filter(paper => not has_paper(held, paper))
}

// Counts the documents that are lifted out, and those that are still in an outgrown binder.
spec fn documents_moved(held: [List<Item>], steps: Plan, sizes: Sizes) -> Int {
  documents(moved(steps.placements))
    + range_list(0, steps.binders.size).sum(volume => carried_over(held, steps, sizes, volume))
}

spec fn carried_over(held: [List<Item>], steps: Plan, sizes: Sizes, volume: Int) -> Int {
  if has_outgrown(sizes, steps.binders, volume)
      and steps.binders.get(volume) is some(some(binder))
      and left_in(held, steps, binder) is some(left) {
    documents(left)
  } else {
    0
  }
}

// A document that the holder has and still needs is either spared or moved.
spec fn moves_needed(
  keeping: Keeping,
  held: [List<Item>],
  wanted: [List<Item>],
  sizes: Sizes,
) -> Int {
  documents(all_papers(wanted).filter(paper => has_paper(held, paper)))
    - documents_spared(keeping, sizes)
}

// The steps can all be done, in order, and give just what's wanted with no paper left over.
pub spec fn leads_to(held: [List<Item>], steps: Plan, wanted: [List<Item>]) -> Bool {
  (every pull in steps.pulls { pull.0 < held.size })
    and (every lift in steps.lifts { lift.volume < held.size })
    and (every placement in steps.placements { placement.volume < wanted.size })
    and is_permutation(bundles_lifted(steps.lifts), bundles_moved(steps.placements))
    and is_pairing(steps.binders, wanted.size, held.size)
    and (every binder in 0..held.size {
      steps.binders.has(binder) or left_in(held, steps, binder) is some(left) and left.size == 0
    })
    and every volume, items in wanted { rebuilt(held, steps, volume) == papers(items) }
}

spec fn bundles_lifted(lifts: [Bundle]) -> [List<Paper>] { lifts.map(lift => papers(lift.items)) }

spec fn bundles_moved(placements: [Placement]) -> [List<Paper>] {
  placements.filter(placement => placement.is_move).map(placement => papers(placement.items))
}

// Returns what's in one of the old binders after the pulls and the lifts. This and the functions
// below it return none if a step can't be done.
spec fn left_in(held: [List<Item>], steps: Plan, binder: Int) -> [Paper]? {
  after_lifts(
    try after_pulls(papers(try held.get(binder)), binder, steps.pulls),
    binder,
    steps.lifts,
  )
}

// Returns what's in one of the new volumes at the end.
spec fn rebuilt(held: [List<Item>], steps: Plan, volume: Int) -> [Paper]? {
  given = try steps.binders.get(volume)
  binder = given else return after_placements([], volume, steps.placements)
  after_placements(try left_in(held, steps, binder), volume, steps.placements)
}

spec fn after_pulls(start: [Paper], volume: Int, pulls: [(Size, Item)]) -> [Paper]? {
  pull = pulls.last() else return start
  rings = try after_pulls(start, volume, pulls[..pulls.size - 1])
  if pull.0 == volume { take_out(rings, [pull.1.paper()]) } else { rings }
}

spec fn after_lifts(start: [Paper], volume: Int, lifts: [Bundle]) -> [Paper]? {
  lift = lifts.last() else return start
  rings = try after_lifts(start, volume, lifts[..lifts.size - 1])
  if lift.volume == volume { take_out(rings, papers(lift.items)) } else { rings }
}

spec fn after_placements(start: [Paper], volume: Int, placements: [Placement]) -> [Paper]? {
  placement = placements.last() else return start
  rings = try after_placements(start, volume, placements[..placements.size - 1])
  if placement.volume == volume {
    put_in(rings, placement.after, papers(placement.items))
  } else {
    rings
  }
}

spec fn take_out(rings: [Paper], bundle: [Paper]) -> [Paper]? {
  start = try rings.find(try bundle.first())
  end = start + bundle.size
  if end <= rings.size and rings[start..end] == bundle {
    rings[..start] + rings[end..]
  } else {
    none
  }
}

spec fn put_in(rings: [Paper], after: Item?, bundle: [Paper]) -> [Paper]? {
  start = if after is some(item) { (try rings.find(item.paper())) + 1 } else { 0 }
  rings[..start] + bundle + rings[start..]
}
