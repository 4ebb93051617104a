// What each holder has to do to reach their set of the current outline.
import ./cases { Case, Edition, Holder }
import ./outline { Audience, DocumentId, Item, is_each_once, thickness }
import ./plan { Plan, is_best_plan }

pub data Update {
  holder: Holder,
  held_volumes: Size,
  steps: Plan,
  // For each new volume, whether the binder that it takes over has to be changed for a bigger one.
  outgrown: List<Bool>,
  // The pulled documents that have to be sent back, and not discarded.
  returns: Set<DocumentId>,
}

// Returns what's in the binders of someone who has this set of this edition.
pub fn binders_of(case: Case, edition: Int?, audience: Audience) -> List<List<Item>> {
  require if edition is some(number) { 1 <= number <= case.editions.size }
  claim if edition is some(number) {
    result == case.editions[number - 1].outline.volumes_for(audience)
  } else {
    result.is_empty()
  }

  claim is_each_once(result)

  case.edition(edition else return []).outline.volumes_for(audience)
}

// Whatever sheets they followed, a holder's binder has the size of an edition up to theirs, and
// holds what's in it. This is whether such a binder could be too small for the volume that it
// becomes. One of the current size never is, though an outline that can't be issued may not fit it.
spec fn could_overfill(case: Case, holder: Holder, binder: Int, volume: Int) -> Bool {
  number = holder.edition else return false
  1 <= number <= case.editions.size
    and binders_of(case, holder.edition, holder.held_audience()).get(binder) is some(present)
    and case.draft.volumes_for(holder.audience()).get(volume) is some(wanted)
    and any earlier in case.editions[..number] {
      thickness(present) <= earlier.outline.capacity < min(thickness(wanted), case.draft.capacity)
    }
}

spec fn are_outgrown(outgrown: [Bool], case: Case, holder: Holder, binders: [Size?]) -> Bool {
  outgrown.size == binders.size and every volume, binder in binders {
    outgrown[volume] == (binder is some(held) and could_overfill(case, holder, held, volume))
  }
}

// Each holder has the best plan from the set that they have to their set of the outline, unless
// they have that already.
pub spec fn are_updates(each_holder: [Update?], case: Case) -> Bool {
  each_holder.size <= case.holders.size
    and every at, due in each_holder { is_update(due, case, case.holders[at]) }
}

pub spec fn is_update(due: Update?, case: Case, holder: Holder) -> Bool {
  if holder.edition is some(number) and not (1 <= number <= case.editions.size) { return false }
  held = binders_of(case, holder.edition, holder.held_audience())
  wanted = case.draft.volumes_for(holder.audience())
  if due is some(update) {
    update.holder == holder
      and update.held_volumes == held.size
      and is_best_plan(held, update.steps, wanted)
      and are_outgrown(update.outgrown, case, holder, update.steps.binders)
  } else {
    holder.edition is some(number)
      and holder.held_audience() == holder.audience()
      and held == wanted
      and if holder.audience() is :team { case.editions[number - 1].outline == case.draft }
  }
}

// Holders who have the same route share a plan.
data Route { edition: Int?, from: Audience, to: Audience }

// Returns an update for each holder in turn, or none for one who's up to date.
pub fn for_holders(case: Case) -> List<Update?> {
  claim result.size == case.holders.size and are_updates(result, case)

  current = case.current_number()
  var each_holder = List<Update?>(), plans = Map<Route, Plan>()
  for at, holder in case.holders {
    invariant each_holder.size == at and are_updates(each_holder, case)
    invariant every route, steps in plans {
      (if route.edition is some(number) { 1 <= number <= case.editions.size })
        and is_best_plan(
          binders_of(case, route.edition, route.from),
          steps,
          case.draft.volumes_for(route.to),
        )
    }

    route = Route { edition: holder.edition, from: holder.held_audience(), to: holder.audience() }
    if route == Route { edition: current, from: :team, to: :team }
        or case.has_outside_set(holder, case.draft) {
      each_holder.push(none)
      continue
    }

    held = binders_of(case, route.edition, route.from)
    wanted = case.draft.volumes_for(route.to)
    steps = plans.get_or_insert_by(route, () => plan.between(held, wanted))
    outgrown = find_outgrown(case, holder, held, wanted, steps.binders)
    returns = find_returns(case, holder, held)
    each_holder.push(Update { holder, held_volumes: held.size, steps, outgrown, returns })
  }

  each_holder
}

// The copy that's held has the mark of its own edition, so it's the case's that counts.
fn find_returns(case: Case, holder: Holder, held: [List<Item>]) -> Set<DocumentId> {
  var returns = Set<DocumentId>()
  if holder.audience() is :team { return returns }
  marked = case.team_only_ids()
  for items in held {
    for item in items {
      if item is :document(document) and marked.has(document.id) { returns.add(document.id) }
    }
  }

  returns
}

fn find_outgrown(
  case: Case,
  holder: Holder,
  held: [List<Item>],
  wanted: [List<Item>],
  binders: [Size?],
) -> List<Bool> {
  proved require if holder.edition is some(number) { 1 <= number <= case.editions.size }
  proved require held == binders_of(case, holder.edition, holder.held_audience())
    and wanted == case.draft.volumes_for(holder.audience())
  claim are_outgrown(result, case, holder, binders)

  var outgrown = List<Bool>()
  for volume, binder in binders {
    outgrown.push(
      holder.edition is some(number)
        and binder is some(kept)
        and least_size(case.editions[..number], thickness(held[kept]))
          < min(thickness(wanted[volume]), case.draft.capacity)
    )
  }

  outgrown
}

// Returns the smallest of these editions' binder sizes that holds this many sheets.
fn least_size(editions: [Frozen<Edition>], sheets: Int) -> Int {
  claim result >= sheets and any edition in editions { edition.outline.capacity == result }
  claim every edition in editions {
    if edition.outline.capacity >= sheets { result <= edition.outline.capacity }
  }

  sizes = editions.map(edition => edition.outline.capacity)
  sizes.filter(size => size >= sheets).min() else panic("an edition fits its own binders")
}
