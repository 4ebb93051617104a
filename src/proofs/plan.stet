// Why following a plan gives what's wanted. After the pulls and the lifts, each binder has just its
// stayers. The placements then fill in what's between those, from front to back.
part of plan

spec fn are_stayers(stayers: Set<Paper>, kept: [List<Paper>]) -> Bool {
  (every run in kept {
    every paper in run { stayers.has(paper) }
  })
    and every paper in stayers {
      any run in kept { run.has(paper) }
    }
}

spec fn staying(items: [Item], stayers: Set<Paper>) -> [Paper] {
  papers(items).filter(paper => stayers.has(paper))
}

// The pulls.

spec fn still_wanted(items: [Item], targets: Map<Paper, Spot>) -> [Paper] {
  papers(items.filter(item => targets.has(item.paper())))
}

spec fn are_pulls(pulls: [(Size, Item)], held: [List<Item>], targets: Map<Paper, Spot>) -> Bool {
  (every pull in pulls { pull.0 < held.size }) and every volume, items in held {
    after_pulls(papers(items), volume, pulls) == still_wanted(items, targets)
  }
}

proof fn nothing_is_pulled(rings: [Paper], volume: Int, pulls: [(Size, Item)]) {
  require every pull in pulls { pull.0 != volume }
  claim after_pulls(rings, volume, pulls) == rings
}

proof fn bundle_comes_out(front: [Paper], bundle: [Paper], back: [Paper]) {
  require bundle.size > 0, not front.has(bundle[0])
  claim take_out(front + bundle + back, bundle) == front + back
}

proof fn one_is_pulled(items: [Item], place: Int, targets: Map<Paper, Spot>) {
  require 0 <= place < items.size
  claim if targets.has(items[place].paper()) {
    still_wanted(items[..place], targets) + papers(items[place..])
      == still_wanted(items[..place + 1], targets) + papers(items[place + 1..])
  } else {
    take_out(still_wanted(items[..place], targets) + papers(items[place..]), [items[place].paper()])
      == still_wanted(items[..place + 1], targets) + papers(items[place + 1..])
  }
}

// The placements.

// The items are next to each other in one old binder.
spec fn is_run(items: [Item], origins: Map<Paper, Spot>) -> Bool {
  items.size > 0 and origins.get(items[0].paper()) is some(first) and every at, item in items {
    origins.get(item.paper()) is some(spot)
      and spot.volume == first.volume
      and spot.place == first.place + at
  }
}

spec fn is_one_step(items: [Item], stayers: Set<Paper>, origins: Map<Paper, Spot>) -> Bool {
  (every item in items { not stayers.has(item.paper()) })
    and (is_run(items, origins) or every item in items { not origins.has(item.paper()) })
}

spec fn moving(items: [Item], stayers: Set<Paper>, origins: Map<Paper, Spot>) -> [Paper] {
  papers(items).filter(paper => not stayers.has(paper) and origins.has(paper))
}

spec fn arriving(items: [Item], stayers: Set<Paper>, origins: Map<Paper, Spot>) -> [Paper] {
  papers(items).filter(paper => not stayers.has(paper) and not origins.has(paper))
}

// The placements complete one volume as far as `end`.
spec fn fill(
  placements: [Placement],
  volume: Size,
  items: [Item],
  end: Int,
  stayers: Set<Paper>,
  origins: Map<Paper, Spot>,
) -> Bool {
  0 <= end <= items.size
    and (every placement in placements {
      placement.volume == volume and if placement.is_move { is_run(placement.items, origins) }
    })
    and after_placements(staying(items, stayers), volume, placements)
      == papers(items[..end]) + staying(items[end..], stayers)
    and moved(placements) == moving(items[..end], stayers, origins)
    and inserted(placements) == arriving(items[..end], stayers, origins)
}

spec fn are_placements(
  placements: [Placement],
  wanted: [List<Item>],
  stayers: Set<Paper>,
  origins: Map<Paper, Spot>,
) -> Bool {
  (every placement in placements {
    placement.volume < wanted.size and if placement.is_move { is_run(placement.items, origins) }
  })
    and (every volume, items in wanted {
      after_placements(staying(items, stayers), volume, placements) == papers(items)
    })
    and moved(placements) == moving(wanted.flat_map(items => items), stayers, origins)
    and inserted(placements) == arriving(wanted.flat_map(items => items), stayers, origins)
}

proof fn stayer_is_passed(
  placements: [Placement],
  volume: Size,
  items: [Item],
  at: Int,
  stayers: Set<Paper>,
  origins: Map<Paper, Spot>,
) {
  require fill(placements, volume, items, at, stayers, origins),
    at < items.size,
    stayers.has(items[at].paper())
  claim fill(placements, volume, items, at + 1, stayers, origins)

  prove papers(items[at..]) == [items[at].paper()] + papers(items[at + 1..])
  prove papers(items[..at + 1]) == papers(items[..at]) + [items[at].paper()]
  prove staying(items[at..], stayers) == [items[at].paper()] + staying(items[at + 1..], stayers)
}

proof fn bundle_goes_in(items: [Item], start: Int, bundle: [Paper], back: [Paper]) {
  require is_distinct(items), 0 <= start <= items.size
  claim put_in(papers(items[..start]) + back, items.get(start - 1), bundle)
    == papers(items[..start]) + bundle + back
}

proof fn step_is_added(
  placements: [Placement],
  step: Placement,
  items: [Item],
  start: Int,
  end: Int,
  stayers: Set<Paper>,
  origins: Map<Paper, Spot>,
) {
  require is_distinct(items),
    fill(placements, step.volume, items, start, stayers, origins),
    start < end <= items.size
  require step.items == items[start..end],
    step.after == items.get(start - 1),
    step.is_move == origins.has(items[start].paper())
  require is_one_step(step.items, stayers, origins)
  claim fill(placements + [step], step.volume, items, end, stayers, origins)

  bundle = papers(step.items)
  prove papers(items[start..]) == bundle + papers(items[end..])
  prove papers(items[..end]) == papers(items[..start]) + bundle
  prove every paper in bundle {
    not stayers.has(paper) and origins.has(paper) == step.is_move
  }

  prove staying(step.items, stayers).size == 0
  prove staying(items[start..], stayers) == staying(items[end..], stayers)
  bundle_goes_in(items, start, bundle, staying(items[end..], stayers))
  prove after_placements(staying(items, stayers), step.volume, placements + [step])
    == papers(items[..end]) + staying(items[end..], stayers)
  prove moving(step.items, stayers, origins) == if step.is_move { bundle } else { [] }
  prove arriving(step.items, stayers, origins) == if step.is_move { [] } else { bundle }
  prove moved(placements + [step]) == moving(items[..end], stayers, origins)
  prove inserted(placements + [step]) == arriving(items[..end], stayers, origins)
}

proof fn later_ones_are_elsewhere(
  rings: [Paper],
  volume: Int,
  first: [Placement],
  later: [Placement],
) {
  require every placement in later { placement.volume != volume }
  claim after_placements(rings, volume, first + later) == after_placements(rings, volume, first)

  if later.size > 0 {
    later_ones_are_elsewhere(rings, volume, first, later[..later.size - 1])
  }
}

proof fn first_ones_are_elsewhere(
  rings: [Paper],
  volume: Int,
  first: [Placement],
  later: [Placement],
) {
  require every placement in first { placement.volume != volume }
  claim after_placements(rings, volume, first + later) == after_placements(rings, volume, later)

  if later.size > 0 {
    first_ones_are_elsewhere(rings, volume, first, later[..later.size - 1])
  } else {
    later_ones_are_elsewhere(rings, volume, [], first)
  }
}

proof fn volume_is_added(
  placements: [Placement],
  more: [Placement],
  wanted: [List<Item>],
  volume: Size,
  stayers: Set<Paper>,
  origins: Map<Paper, Spot>,
) {
  require volume < wanted.size, are_placements(placements, wanted[..volume], stayers, origins)
  require fill(more, volume, wanted[volume], wanted[volume].size, stayers, origins)
  claim are_placements(placements + more, wanted[..volume + 1], stayers, origins)

  prove every done in 0..volume {
    after_placements(staying(wanted[done], stayers), done, placements + more)
      == papers(wanted[done])
  } by {
    later_ones_are_elsewhere(staying(wanted[done], stayers), done, placements, more)
  }

  first_ones_are_elsewhere(staying(wanted[volume], stayers), volume, placements, more)
  prove after_placements(staying(wanted[volume], stayers), volume, placements + more)
    == papers(wanted[volume])
  prove papers(wanted[..volume + 1].flat_map(items => items))
    == papers(wanted[..volume].flat_map(items => items)) + papers(wanted[volume])
  prove moved(placements + more) == moved(placements) + moved(more)
  prove inserted(placements + more) == inserted(placements) + inserted(more)
}

// The lifts.

spec fn is_in_binder(lift: Bundle, survivors: [List<Item>]) -> Bool {
  lift.volume < survivors.size and any start in 0..survivors[lift.volume].size {
    start + lift.items.size <= survivors[lift.volume].size
      and survivors[lift.volume][start..start + lift.items.size] == lift.items
  }
}

spec fn are_lifts(lifts: [Bundle], placements: [Placement], survivors: [List<Item>]) -> Bool {
  is_permutation(bundles_lifted(lifts), bundles_moved(placements))
    and every lift in lifts { is_in_binder(lift, survivors) }
}

proof fn run_is_in_binder(
  items: [Item],
  survivors: [List<Item>],
  origins: Map<Paper, Spot>,
  volume: Size,
  place: Size,
) {
  require locates(origins, survivors), is_run(items, origins)
  require origins.get(items[0].paper()) is some(spot)
    and spot.volume == volume
    and spot.place == place
  claim volume < survivors.size and place + items.size <= survivors[volume].size
  claim papers(survivors[volume][place..place + items.size]) == papers(items)
}

spec fn times_lifted(lifts: [Bundle], paper: Paper) -> Int {
  claim result >= 0

  bundles_lifted(lifts).sum(bundle => bundle.count_of(paper))
}

spec fn not_lifted(rings: [Paper], lifts: [Bundle]) -> [Paper] {
  rings.filter(paper => times_lifted(lifts, paper) == 0)
}

proof fn lift_is_elsewhere(rings: [Paper], lifts: [Bundle], lift: Bundle) {
  require every paper in rings { not papers(lift.items).has(paper) }
  claim not_lifted(rings, lifts + [lift]) == not_lifted(rings, lifts)
}

proof fn lift_comes_out(items: [Item], lifts: [Bundle], lift: Bundle, start: Int) {
  require is_distinct(items),
    0 <= start,
    start + lift.items.size <= items.size,
    items[start..start + lift.items.size] == lift.items
  require every paper in papers(lift.items) { times_lifted(lifts, paper) == 0 }
  claim take_out(not_lifted(papers(items), lifts), papers(lift.items))
    == not_lifted(papers(items), lifts + [lift])

  front = papers(items[..start])
  bundle = papers(lift.items)
  back = papers(items[start + lift.items.size..])
  lift_is_elsewhere(front, lifts, lift)
  lift_is_elsewhere(back, lifts, lift)
  prove not_lifted(bundle, lifts + [lift]).size == 0
  prove not_lifted(papers(items), lifts)
    == not_lifted(front, lifts) + bundle + not_lifted(back, lifts)
  prove not_lifted(papers(items), lifts + [lift])
    == not_lifted(front, lifts) + not_lifted(back, lifts)
  bundle_comes_out(not_lifted(front, lifts), bundle, not_lifted(back, lifts))
}

proof fn lifts_come_out(survivors: [List<Item>], binder: Int, lifts: [Bundle]) {
  require has_no_paper_twice(survivors), 0 <= binder < survivors.size
  require every lift in lifts { is_in_binder(lift, survivors) }
  require every paper: Paper { times_lifted(lifts, paper) <= 1 }
  claim after_lifts(papers(survivors[binder]), binder, lifts)
    == not_lifted(papers(survivors[binder]), lifts)

  if lifts.last() is some(lift) {
    earlier = lifts[..lifts.size - 1]
    items = survivors[binder]
    lifts_come_out(survivors, binder, earlier)
    if lift.volume == binder {
      prove every start in 0..items.size {
        if start + lift.items.size <= items.size
            and items[start..start + lift.items.size] == lift.items {
          take_out(not_lifted(papers(items), earlier), papers(lift.items))
            == not_lifted(papers(items), lifts)
        }
      } by {
        lift_comes_out(items, earlier, lift, start)
      }
    } else {
      lift_is_elsewhere(papers(items), earlier, lift)
    }
  }
}

proof fn moves_add_up(placements: [Placement], paper: Paper) {
  claim bundles_moved(placements).sum(bundle => bundle.count_of(paper))
    == moved(placements).count_of(paper)

  if placements.size > 0 { moves_add_up(placements[..placements.size - 1], paper) }
}

proof fn movers_are_lifted_once(
  steps: Plan,
  wanted: [List<Item>],
  survivors: [List<Item>],
  stayers: Set<Paper>,
  origins: Map<Paper, Spot>,
  paper: Paper,
) {
  require has_no_paper_twice(wanted),
    are_placements(steps.placements, wanted, stayers, origins),
    are_lifts(steps.lifts, steps.placements, survivors)
  claim times_lifted(steps.lifts, paper)
    == if has_paper(wanted, paper) and not stayers.has(paper) and origins.has(paper) {
      1
    } else {
      0
    }

  moves_add_up(steps.placements, paper)
  each_counts_once(wanted, paper)
}

// The stayers.

proof fn run_is_what_stays(run: [Paper], items: [Item], end: Int, stayers: Set<Paper>) {
  require is_distinct(items), is_in_order(run, items), 0 <= end <= items.size
  require every paper in run { place_in(items, paper) < end and stayers.has(paper) }
  require every at in 0..end {
    if stayers.has(items[at].paper()) { run.has(items[at].paper()) }
  }

  claim staying(items[..end], stayers) == run
  decreases end

  if end > 0 {
    paper = items[end - 1].paper()
    if stayers.has(paper) {
      prove run.size > 0 and run[run.size - 1] == paper
      run_is_what_stays(run[..run.size - 1], items, end - 1, stayers)
    } else {
      run_is_what_stays(run, items, end - 1, stayers)
    }
  }
}

proof fn stayers_are_placed(
  held: [List<Item>],
  wanted: [List<Item>],
  keeping: Keeping,
  stayers: Set<Paper>,
  paper: Paper,
) {
  require is_possible(keeping, held, wanted),
    are_stayers(stayers, keeping.papers),
    stayers.has(paper)
  claim any volume in 0..wanted.size {
    keeping.papers[volume].has(paper)
      and papers(wanted[volume]).has(paper)
      and keeping.binders[volume] is some(binder)
      and papers(held[binder]).has(paper)
  }
}

proof fn stayers_in_volume(
  held: [List<Item>],
  wanted: [List<Item>],
  keeping: Keeping,
  stayers: Set<Paper>,
  volume: Int,
) {
  require has_no_paper_twice(wanted),
    is_possible(keeping, held, wanted),
    are_stayers(stayers, keeping.papers),
    0 <= volume < wanted.size
  claim staying(wanted[volume], stayers) == keeping.papers[volume]

  run_is_what_stays(keeping.papers[volume], wanted[volume], wanted[volume].size, stayers)
}

proof fn stayers_in_binder(
  held: [List<Item>],
  wanted: [List<Item>],
  keeping: Keeping,
  stayers: Set<Paper>,
  binder: Size,
  volume: Int,
) {
  require has_no_paper_twice(held),
    is_possible(keeping, held, wanted),
    are_stayers(stayers, keeping.papers)
  require 0 <= volume < wanted.size, keeping.binders[volume] == binder
  claim staying(held[binder], stayers) == keeping.papers[volume]

  run_is_what_stays(keeping.papers[volume], held[binder], held[binder].size, stayers)
}

proof fn spare_binder_is_empty(
  held: [List<Item>],
  wanted: [List<Item>],
  keeping: Keeping,
  stayers: Set<Paper>,
  binder: Size,
) {
  require has_no_paper_twice(held),
    is_possible(keeping, held, wanted),
    are_stayers(stayers, keeping.papers)
  require binder < held.size, not keeping.binders.has(binder)
  claim staying(held[binder], stayers).size == 0

  prove every item in held[binder] { not stayers.has(item.paper()) }
}

// All of it together.

proof fn stayers_survive(items: [Item], targets: Map<Paper, Spot>, stayers: Set<Paper>) {
  require every paper in stayers { targets.has(paper) }
  claim still_wanted(items, targets).filter(paper => stayers.has(paper)) == staying(items, stayers)

  if items.size > 0 { stayers_survive(items[..items.size - 1], targets, stayers) }
}

proof fn only_stayers_are_left(
  steps: Plan,
  held: [List<Item>],
  wanted: [List<Item>],
  survivors: [List<Item>],
  targets: Map<Paper, Spot>,
  origins: Map<Paper, Spot>,
  stayers: Set<Paper>,
  binder: Int,
) {
  require has_no_paper_twice(wanted),
    has_no_paper_twice(survivors),
    are_survivors(survivors, held, targets)
  require locates(targets, wanted),
    locates(origins, survivors),
    every paper in stayers { targets.has(paper) }
  require are_pulls(steps.pulls, held, targets),
    are_lifts(steps.lifts, steps.placements, survivors),
    are_placements(steps.placements, wanted, stayers, origins)
  require 0 <= binder < held.size
  claim left_in(held, steps, binder) == staying(held[binder], stayers)

  prove every paper: Paper {
    times_lifted(steps.lifts, paper)
      == if has_paper(wanted, paper) and not stayers.has(paper) and origins.has(paper) {
        1
      } else {
        0
      }
  } by {
    movers_are_lifted_once(steps, wanted, survivors, stayers, origins, paper)
  }

  rings = papers(survivors[binder])
  lifts_come_out(survivors, binder, steps.lifts)
  prove every paper in rings { targets.has(paper) and origins.has(paper) }
  prove every paper in rings { has_paper(wanted, paper) }
  stayers_survive(held[binder], targets, stayers)
}

spec fn leaves_stayers(held: [List<Item>], steps: Plan, keeping: Keeping) -> Bool {
  steps.binders == keeping.binders
    and keeping.papers.size == keeping.binders.size
    and every volume, given in keeping.binders {
      if given is some(binder) { left_in(held, steps, binder) == keeping.papers[volume] }
    }
}

proof fn steps_lead_there(
  steps: Plan,
  held: [List<Item>],
  wanted: [List<Item>],
  survivors: [List<Item>],
  targets: Map<Paper, Spot>,
  origins: Map<Paper, Spot>,
  keeping: Keeping,
  stayers: Set<Paper>,
) {
  require has_no_paper_twice(held),
    has_no_paper_twice(wanted),
    has_no_paper_twice(survivors),
    are_survivors(survivors, held, targets)
  require locates(targets, wanted), locates(origins, survivors)
  require is_possible(keeping, held, wanted),
    are_stayers(stayers, keeping.papers),
    steps.binders == keeping.binders
  require are_pulls(steps.pulls, held, targets),
    are_lifts(steps.lifts, steps.placements, survivors),
    are_placements(steps.placements, wanted, stayers, origins)
  claim leads_to(held, steps, wanted) and leaves_stayers(held, steps, keeping)

  prove every paper in stayers { targets.has(paper) } by {
    stayers_are_placed(held, wanted, keeping, stayers, paper)
  }

  prove every binder in 0..held.size {
    left_in(held, steps, binder) == staying(held[binder], stayers)
  } by {
    only_stayers_are_left(steps, held, wanted, survivors, targets, origins, stayers, binder)
  }

  prove every binder in 0..held.size {
    if not steps.binders.has(binder) { staying(held[binder], stayers).size == 0 }
  } by {
    spare_binder_is_empty(held, wanted, keeping, stayers, binder)
  }

  prove every volume, items in wanted { rebuilt(held, steps, volume) == papers(items) } by {
    stayers_in_volume(held, wanted, keeping, stayers, volume)
    if keeping.binders[volume] is some(binder) {
      stayers_in_binder(held, wanted, keeping, stayers, binder, volume)
    }
  }

  prove every volume, given in keeping.binders {
    if given is some(binder) { left_in(held, steps, binder) == keeping.papers[volume] }
  } by {
    if keeping.binders[volume] is some(taken) {
      stayers_in_binder(held, wanted, keeping, stayers, taken, volume)
    }
  }
}

// What's printed, and how much is moved.

proof fn origins_are_held(
  held: [List<Item>],
  survivors: [List<Item>],
  targets: Map<Paper, Spot>,
  origins: Map<Paper, Spot>,
  paper: Paper,
) {
  require are_survivors(survivors, held, targets), locates(origins, survivors), targets.has(paper)
  claim origins.has(paper) == has_paper(held, paper)
}

proof fn stayers_add_up(wanted: [List<Item>], kept: [List<Paper>], stayers: Set<Paper>) {
  require kept.size == wanted.size,
    every volume, items in wanted { staying(items, stayers) == kept[volume] }
  claim documents(all_papers(wanted).filter(paper => stayers.has(paper)))
    == kept.sum(run => documents(run))

  if wanted.last() is some(items) {
    stayers_add_up(wanted[..wanted.size - 1], kept[..kept.size - 1], stayers)
    prove all_papers(wanted) == all_papers(wanted[..wanted.size - 1]) + papers(items)
  }
}

proof fn each_stays_or_moves(rings: [Paper], stayers: Set<Paper>, origins: Map<Paper, Spot>) {
  require every paper in rings {
    if stayers.has(paper) { origins.has(paper) }
  }

  claim documents(rings.filter(paper => origins.has(paper)))
    == documents(rings.filter(paper => stayers.has(paper)))
      + documents(rings.filter(paper => not stayers.has(paper) and origins.has(paper)))

  if rings.size > 0 {
    each_stays_or_moves(rings[..rings.size - 1], stayers, origins)
  }
}

proof fn the_rest_is_placed(
  placements: [Placement],
  held: [List<Item>],
  wanted: [List<Item>],
  survivors: [List<Item>],
  targets: Map<Paper, Spot>,
  origins: Map<Paper, Spot>,
  keeping: Keeping,
  stayers: Set<Paper>,
) {
  require has_no_paper_twice(wanted),
    are_survivors(survivors, held, targets),
    locates(targets, wanted),
    locates(origins, survivors)
  require is_possible(keeping, held, wanted),
    are_stayers(stayers, keeping.papers),
    are_placements(placements, wanted, stayers, origins)
  claim inserted(placements) == lacking(held, wanted)
  claim documents(moved(placements)) + keeping.papers.sum(run => documents(run))
    == documents(all_papers(wanted).filter(paper => has_paper(held, paper)))

  all = all_papers(wanted)
  prove every paper in all { targets.has(paper) } by { each_counts_once(wanted, paper) }
  prove every paper in all { origins.has(paper) == has_paper(held, paper) } by {
    origins_are_held(held, survivors, targets, origins, paper)
  }

  prove every paper in stayers { has_paper(held, paper) }

  prove every volume, items in wanted { staying(items, stayers) == keeping.papers[volume] } by {
    stayers_in_volume(held, wanted, keeping, stayers, volume)
  }

  stayers_add_up(wanted, keeping.papers, stayers)
  each_stays_or_moves(all, stayers, origins)
}

proof fn stayers_are_spared_or_carried(
  steps: Plan,
  held: [List<Item>],
  keeping: Keeping,
  sizes: Sizes,
  volumes: Int,
) {
  require leaves_stayers(held, steps, keeping), 0 <= volumes <= keeping.papers.size
  claim keeping.papers[..volumes].sum(run => documents(run))
    == range_list(0, volumes).sum(volume => spared_in(keeping, sizes, volume))
      + range_list(0, volumes).sum(volume => carried_over(held, steps, sizes, volume))
  decreases volumes

  if volumes > 0 {
    stayers_are_spared_or_carried(steps, held, keeping, sizes, volumes - 1)
  }
}
