// Chooses which old binder becomes which volume, and what never leaves its rings.
part proofs/keeping

import ./binder_sizes { Sizes, has_outgrown }
import ./outline { Item, Paper }
import ./pairing { best_pairing, gain_at, is_pairing, total_gain }
import ./spots { Spot, has_no_paper_twice, is_distinct, locates }
import ./staying { Candidate, best_choice, can_stay, worth_of }

// For each new volume, the old one whose binder it takes over, and the papers that stay in that.
pub data Keeping { binders: List<Size?>, papers: List<List<Paper>> }

pub spec fn place_in(items: [Item], paper: Paper) -> Int {
  items.find_where(item => item.paper() == paper) else -1
}

// These papers are all among the items, in this order.
pub spec fn is_in_order(kept: [Paper], items: [Item]) -> Bool {
  every later in 0..kept.size {
    place_in(items, kept[later]) >= 0
      and every at in 0..later { place_in(items, kept[at]) < place_in(items, kept[later]) }
  }
}

// However binders are updated, what's never taken off one's rings stays together and in its order.
pub spec fn is_possible(keeping: Keeping, held: [List<Item>], wanted: [List<Item>]) -> Bool {
  is_pairing(keeping.binders, wanted.size, held.size)
    and keeping.papers.size == wanted.size
    and every volume, kept in keeping.papers {
      is_in_order(kept, wanted[volume])
        and if keeping.binders[volume] is some(binder) {
          is_in_order(kept, held[binder])
        } else {
          kept.size == 0
        }
    }
}

pub spec fn documents(papers: [Paper]) -> Int { papers.count(paper => paper is :document(_, _, _)) }

// Whatever is in an outgrown binder has to be moved to the new one.
pub spec fn spared_in(keeping: Keeping, sizes: Sizes, volume: Int) -> Int {
  kept = keeping.papers.get(volume) else return 0
  if has_outgrown(sizes, keeping.binders, volume) { 0 } else { documents(kept) }
}

pub spec fn documents_spared(keeping: Keeping, sizes: Sizes) -> Int {
  range_list(0, keeping.papers.size).sum(volume => spared_in(keeping, sizes, volume))
}

// Of the ways that spare the most documents, this takes the one whose stayers are worth the most,
// even in an outgrown binder. A divider that stays is worth 1, and so is a label. A document
// is worth more than all of those together.
pub fn keep_most(
  held: [List<Item>],
  wanted: [List<Item>],
  targets: Map<Paper, Spot>,
  sizes: Sizes,
) -> Keeping {
  proved require has_no_paper_twice(held)
    and has_no_paper_twice(wanted)
    and locates(targets, wanted)
  claim is_possible(result, held, wanted)
  claim every other: Keeping {
    if is_possible(other, held, wanted) {
      documents_spared(other, sizes) <= documents_spared(result, sizes)
    }
  }

  document_worth = u32(wanted.sum(items => items.count(item => item is :divider(_)) + 1) + 1)
  var runs = List<List<List<Paper>>>()
  for binder, items in held {
    invariant runs.size == binder
      and every done, row in runs { are_best_runs(row, held[done], wanted, document_worth) }

    runs.push(best_runs(items, wanted, targets, document_worth))
  }

  gains = gains_for(runs, wanted.size, sizes)
  tie_breaks = tie_breaks_for(runs, wanted.size, document_worth)
  binders = best_pairing(gains, tie_breaks, held.size)
  var papers = List<List<Paper>>()
  for volume, given in binders {
    invariant papers.size == volume and every done, kept in papers {
      if binders[done] is some(binder) { kept == runs[binder][done] } else { kept.size == 0 }
    }

    papers.push(if given is some(binder) { runs[binder][volume] } else { [] })
  }

  best = Keeping { binders, papers }
  prove is_possible(best, held, wanted)

  // To spare one more document would be to gain more than the best pairing does.
  proof gain_is_spared(best, runs, gains, sizes, wanted.size)
  prove every other: Keeping {
    if is_possible(other, held, wanted) {
      documents_spared(other, sizes) <= documents_spared(best, sizes)
    }
  } by {
    spared_are_gained(other, held, wanted, runs, gains, sizes, document_worth, wanted.size)
  }

  best
}

fn worth(paper: Paper, document_worth: u32) -> u32 {
  if paper is :document(_, _, _) { document_worth } else { 1 }
}

// Returns how many documents each pair of a volume and a binder would spare.
fn gains_for(runs: [List<List<Paper>>], volumes: Size, sizes: Sizes) -> List<List<Int>> {
  proved require every row in runs { row.size == volumes }
  claim result.size == volumes and are_gains(result, runs, sizes)

  var gains = List<List<Int>>()
  for volume in 0..volumes {
    var row = List<Int>()
    for binder, options in runs {
      kept = options[volume].count(paper => paper is :document(_, _, _))
      row.push(if sizes.is_outgrown(binder, volume) { 0 } else { kept })
    }

    gains.push(row)
  }

  gains
}

// Returns the worth of what would stay, for each pair of a volume and a binder, outgrown or not. It
// decides between pairings that spare equally many documents.
fn tie_breaks_for(
  runs: [List<List<Paper>>],
  volumes: Size,
  document_worth: u32,
) -> List<List<Int>> {
  List.filled_by(volumes, volume => List.filled_by(runs.size, binder => {
    label = if binder == volume { 1 } else { 0 }
    runs[binder][volume].sum(paper => Int(worth(paper, document_worth))) + label
  }))
}

// Returns, for each volume, what's best left on one binder's rings if it becomes that volume.
fn best_runs(
  items: [Item],
  wanted: [List<Item>],
  targets: Map<Paper, Spot>,
  document_worth: u32,
) -> List<List<Paper>> {
  proved require is_distinct(items) and has_no_paper_twice(wanted) and locates(targets, wanted)
  claim are_best_runs(result, items, wanted, document_worth)

  var bound_for = List.filled(wanted.size, List<Arrival>())
  for from, item in items {
    invariant bound_for.size == wanted.size and every volume, arrivals in bound_for {
      are_arrivals(arrivals, items, from, wanted[volume])
    }

    spot = targets.get(item.paper()) else continue
    bound_for[spot.volume].push(Arrival { from, to: spot.place })
  }

  var runs = List<List<Paper>>()
  for volume, arrivals in bound_for {
    runs.push(best_run(arrivals, items, wanted[volume], document_worth))
  }

  runs
}

// An item's place in the binder that it's in now, and in the volume where it belongs.
data Arrival { from: Size, to: Size }

fn best_run(
  arrivals: [Arrival],
  items: [Item],
  wanted: [Item],
  document_worth: u32,
) -> List<Paper> {
  proved require is_distinct(items)
    and is_distinct(wanted)
    and are_arrivals(arrivals, items, items.size, wanted)
  claim is_best_run(result, items, wanted, document_worth)

  candidates = arrivals.map(arrival => Candidate {
    place: arrival.to,
    worth: worth(items[arrival.from].paper(), document_worth),
  })

  choice = best_choice(candidates)
  run = choice.reversed().map(at => items[arrivals[at].from].paper())
  proof choice_is_run(choice, run, candidates, arrivals, items, wanted, document_worth)
  prove every other: List<Paper> {
    if is_in_order(other, items) and is_in_order(other, wanted) {
      run_worth(other, document_worth) <= run_worth(run, document_worth)
    }
  } by {
    run_is_choice(
      other,
      worth_of(candidates, choice),
      candidates,
      arrivals,
      items,
      wanted,
      document_worth,
    )
  }

  run
}
