// Why the best runs, in the best pairing, spare the most documents.
part of keeping

spec fn run_worth(run: [Paper], document_worth: u32) -> Int {
  run.sum(paper => Int(worth(paper, document_worth)))
}

spec fn is_best_run(run: [Paper], items: [Item], wanted: [Item], document_worth: u32) -> Bool {
  is_in_order(run, items) and is_in_order(run, wanted) and every other: List<Paper> {
    if is_in_order(other, items) and is_in_order(other, wanted) {
      run_worth(other, document_worth) <= run_worth(run, document_worth)
    }
  }
}

spec fn are_best_runs(
  runs: [List<Paper>],
  items: [Item],
  wanted: [List<Item>],
  document_worth: u32,
) -> Bool {
  runs.size == wanted.size
    and every volume, run in runs { is_best_run(run, items, wanted[volume], document_worth) }
}

spec fn are_gains(gains: [List<Int>], runs: [List<List<Paper>>], sizes: Sizes) -> Bool {
  every volume, row in gains {
    row.size == runs.size and every binder, gain in row {
      volume < runs[binder].size
        and gain
          == if sizes.is_outgrown(binder, volume) { 0 } else { documents(runs[binder][volume]) }
    }
  }
}

// The arrivals are all of the items before `end` that are wanted, from front to back.
spec fn are_arrivals(arrivals: [Arrival], items: [Item], end: Int, wanted: [Item]) -> Bool {
  0 <= end <= items.size
    and (every arrival in arrivals {
      arrival.from < end
        and arrival.to < wanted.size
        and items[arrival.from].paper() == wanted[arrival.to].paper()
    })
    and (every later in 0..arrivals.size {
      every at in 0..later { arrivals[at].from < arrivals[later].from }
    })
    and every from in 0..end {
      every item in wanted {
        if item.paper() == items[from].paper() {
          any arrival in arrivals { arrival.from == from }
        }
      }
    }
}

spec fn are_candidates(
  candidates: [Candidate],
  arrivals: [Arrival],
  items: [Item],
  document_worth: u32,
) -> Bool {
  candidates.size == arrivals.size and every at, arrival in arrivals {
    arrival.from < items.size
      and candidates[at].place == arrival.to
      and candidates[at].worth == worth(items[arrival.from].paper(), document_worth)
  }
}

pub proof fn places_are_found(items: [Item]) {
  require is_distinct(items)
  claim every at, item in items { place_in(items, item.paper()) == at }
}

proof fn choice_descends(candidates: [Candidate], choice: [Size], at: Int, later: Int) {
  require can_stay(candidates, choice), 0 <= at < later < choice.size
  claim choice[later] < choice[at]
    and candidates[choice[later]].place < candidates[choice[at]].place
  decreases later

  if at + 1 < later { choice_descends(candidates, choice, at, later - 1) }
}

// The run has the choice's papers, which go from back to front.
spec fn is_run_of(run: [Paper], choice: [Size], arrivals: [Arrival], items: [Item]) -> Bool {
  run.size == choice.size and every at, paper in run {
    arrivals.get(choice[choice.size - 1 - at]) is some(arrival)
      and arrival.from < items.size
      and items[arrival.from].paper() == paper
  }
}

proof fn same_worth(
  choice: [Size],
  run: [Paper],
  candidates: [Candidate],
  arrivals: [Arrival],
  items: [Item],
  document_worth: u32,
) {
  require are_candidates(candidates, arrivals, items, document_worth),
    is_run_of(run, choice, arrivals, items)
  claim run_worth(run, document_worth) == worth_of(candidates, choice)

  if choice.size > 0 {
    same_worth(choice[1..], run[..run.size - 1], candidates, arrivals, items, document_worth)
  }
}

proof fn choice_is_run(
  choice: [Size],
  run: [Paper],
  candidates: [Candidate],
  arrivals: [Arrival],
  items: [Item],
  wanted: [Item],
  document_worth: u32,
) {
  require is_distinct(items), is_distinct(wanted), are_arrivals(arrivals, items, items.size, wanted)
  require are_candidates(candidates, arrivals, items, document_worth)
  require can_stay(candidates, choice), is_run_of(run, choice, arrivals, items)
  claim is_in_order(run, items) and is_in_order(run, wanted)
  claim run_worth(run, document_worth) == worth_of(candidates, choice)

  same_worth(choice, run, candidates, arrivals, items, document_worth)
  last = choice.size - 1
  prove every at, paper in run {
    place_in(items, paper) == arrivals[choice[last - at]].from
      and place_in(wanted, paper) == arrivals[choice[last - at]].to
  }

  prove every later in 0..run.size {
    every at in 0..later {
      place_in(items, run[at]) < place_in(items, run[later])
        and place_in(wanted, run[at]) < place_in(wanted, run[later])
    }
  } by {
    choice_descends(candidates, choice, last - later, last - at)
  }
}

spec fn arrival_of(arrivals: [Arrival], items: [Item], paper: Paper) -> Size {
  require arrivals.size <= 1 << 48

  arrivals.find_where(arrival => arrival.from == place_in(items, paper)) else 0
}

proof fn run_is_choice(
  run: List<Paper>,
  most: Int,
  candidates: List<Candidate>,
  arrivals: [Arrival],
  items: [Item],
  wanted: [Item],
  document_worth: u32,
) {
  require is_distinct(items), is_distinct(wanted), are_arrivals(arrivals, items, items.size, wanted)
  require are_candidates(candidates, arrivals, items, document_worth)
  require is_in_order(run, items),
    is_in_order(run, wanted),
    run.size <= 1 << 48,
    arrivals.size <= 1 << 48
  require every other: List<Size> {
    if can_stay(candidates, other) { worth_of(candidates, other) <= most }
  }

  claim run_worth(run, document_worth) <= most

  prove every paper in run {
    arrivals.get(arrival_of(arrivals, items, paper)) is some(arrival)
      and arrival.from == place_in(items, paper)
      and arrival.to == place_in(wanted, paper)
      and items[arrival.from].paper() == paper
  }

  choice = run.reversed().map(paper => arrival_of(arrivals, items, paper))

  prove can_stay(candidates, choice)
  same_worth(choice, run, candidates, arrivals, items, document_worth)
}

spec fn dividers(items: [Item]) -> Int { items.count(item => item is :divider(_)) }

proof fn worth_by_kind(run: [Paper], document_worth: u32) {
  claim run_worth(run, document_worth)
    == document_worth * documents(run) + run.size - documents(run)

  if run.size > 0 { worth_by_kind(run[..run.size - 1], document_worth) }
}

proof fn few_dividers_stay(run: [Paper], items: [Item], end: Int) {
  require is_in_order(run, items),
    0 <= end <= items.size,
    every paper in run { place_in(items, paper) < end }
  claim run.size - documents(run) <= dividers(items[..end])

  if run.last() is some(last) {
    at = place_in(items, last)
    few_dividers_stay(run[..run.size - 1], items, at)
  }
}

proof fn best_run_has_most_documents(
  run: [Paper],
  other: List<Paper>,
  items: [Item],
  wanted: [Item],
  document_worth: u32,
) {
  require is_best_run(run, items, wanted, document_worth), dividers(wanted) < document_worth
  require is_in_order(other, items), is_in_order(other, wanted)
  claim documents(other) <= documents(run)

  worth_by_kind(run, document_worth)
  worth_by_kind(other, document_worth)
  few_dividers_stay(run, wanted, wanted.size)
}

proof fn gain_is_spared(
  keeping: Keeping,
  runs: [List<List<Paper>>],
  gains: [List<Int>],
  sizes: Sizes,
  volumes: Int,
) {
  require is_pairing(keeping.binders, gains.size, runs.size), are_gains(gains, runs, sizes)
  require 0 <= volumes <= gains.size, keeping.papers.size == gains.size
  require every volume, given in keeping.binders {
    if given is some(binder) { runs[binder].get(volume) == keeping.papers[volume] }
  }

  claim range_list(0, volumes).sum(volume => gain_at(gains, keeping.binders, volume))
    <= range_list(0, volumes).sum(volume => spared_in(keeping, sizes, volume))
  decreases volumes

  if volumes > 0 { gain_is_spared(keeping, runs, gains, sizes, volumes - 1) }
}

proof fn spared_are_gained(
  keeping: Keeping,
  held: [List<Item>],
  wanted: [List<Item>],
  runs: [List<List<Paper>>],
  gains: [List<Int>],
  sizes: Sizes,
  document_worth: u32,
  volumes: Int,
) {
  require is_possible(keeping, held, wanted), 0 <= volumes <= wanted.size
  require runs.size == held.size, gains.size == wanted.size, are_gains(gains, runs, sizes)
  require every binder, row in runs { are_best_runs(row, held[binder], wanted, document_worth) }
  require every items in wanted { dividers(items) < document_worth }
  claim range_list(0, volumes).sum(volume => gain_at(gains, keeping.binders, volume))
    >= range_list(0, volumes).sum(volume => spared_in(keeping, sizes, volume))
  decreases volumes

  if volumes > 0 {
    last = volumes - 1
    spared_are_gained(keeping, held, wanted, runs, gains, sizes, document_worth, last)
    if keeping.binders[last] is some(binder) {
      best_run_has_most_documents(
        runs[binder][last],
        keeping.papers[last],
        held[binder],
        wanted[last],
        document_worth,
      )
    }

    prove gain_at(gains, keeping.binders, last) >= spared_in(keeping, sizes, last)
  }
}
