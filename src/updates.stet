// What each holder has to do to reach the current outline.
import ./cases { Case, Edition, Holder }
import ./outline { Item, is_each_once, thickness }
import ./plan { Plan, is_best_plan }

pub data Update {
  holder: Holder,
  held_volumes: Size,
  steps: Plan,
  // For each new volume, whether the binder that it takes over has to be changed for a bigger one.
  outgrown: List<Bool>,
}

// Returns what's in the binders of someone who has this edition.
pub fn binders_of(case: Case, edition: Int?) -> List<List<Item>> {
  require if edition is some(number) { 1 <= number <= case.editions.size }
  claim if edition is some(number) {
    result == case.editions[number - 1].outline.volumes()
  } else {
    result.is_empty()
  }

  claim is_each_once(result)

  case.edition(edition else return []).outline.volumes()
}

// Whatever sheets they followed, a holder's binder has the size of an edition up to theirs, and
// holds what's in it. This is whether such a binder could be too small for the volume that it
// becomes. One of the current size never is, though an outline that can't be issued may not fit it.
spec fn could_overfill(case: Case, edition: Int?, binder: Int, volume: Int) -> Bool {
  number = edition else return false
  1 <= number <= case.editions.size
    and binders_of(case, edition).get(binder) is some(present)
    and case.draft.volumes().get(volume) is some(wanted)
    and any earlier in case.editions[..number] {
      thickness(present) <= earlier.outline.capacity < min(thickness(wanted), case.draft.capacity)
    }
}

spec fn are_outgrown(outgrown: [Bool], case: Case, edition: Int?, binders: [Size?]) -> Bool {
  outgrown.size == binders.size and every volume, binder in binders {
    outgrown[volume] == (binder is some(held) and could_overfill(case, edition, held, volume))
  }
}

// Each holder has the best plan from their own edition, unless that's the outline already.
pub spec fn are_updates(each_holder: [Update?], case: Case) -> Bool {
  each_holder.size <= case.holders.size
    and every at, due in each_holder { is_update(due, case, case.holders[at]) }
}

pub spec fn is_update(due: Update?, case: Case, holder: Holder) -> Bool {
  (if holder.edition is some(number) { 1 <= number <= case.editions.size })
    and if due is some(update) {
      update.holder == holder
        and update.held_volumes == binders_of(case, holder.edition).size
        and is_best_plan(binders_of(case, holder.edition), update.steps, case.draft.volumes())
        and are_outgrown(update.outgrown, case, holder.edition, update.steps.binders)
    } else {
      holder.edition is some(number) and case.editions[number - 1].outline == case.draft
    }
}

// Returns an update for each holder in turn, or none for one who has the current edition.
pub fn for_holders(case: Case) -> List<Update?> {
  claim result.size == case.holders.size and are_updates(result, case)

  current = case.current_number()
  wanted = case.draft.volumes()
  var each_holder = List<Update?>(), plans = Map<Int?, Plan>()
  for at, holder in case.holders {
    invariant each_holder.size == at and are_updates(each_holder, case)
    invariant every edition, steps in plans {
      (if edition is some(number) { 1 <= number <= case.editions.size })
        and is_best_plan(binders_of(case, edition), steps, wanted)
    }

    if holder.edition == current {
      each_holder.push(none)
      continue
    }

    held = binders_of(case, holder.edition)
    steps = plans.get_or_insert_by(holder.edition, () => plan.between(held, wanted))
    outgrown = find_outgrown(case, holder.edition, held, wanted, steps.binders)
    each_holder.push(Update { holder, held_volumes: held.size, steps, outgrown })
  }

  each_holder
}

fn find_outgrown(
  case: Case,
  edition: Int?,
  held: [List<Item>],
  wanted: [List<Item>],
  binders: [Size?],
) -> List<Bool> {
  proved require if edition is some(number) { 1 <= number <= case.editions.size }
  proved require held == binders_of(case, edition) and wanted == case.draft.volumes()
  claim are_outgrown(result, case, edition, binders)

  var outgrown = List<Bool>()
  for volume, binder in binders {
    outgrown.push(
      edition is some(number)
        and binder is some(kept)
        and least_size(case.editions[..number], thickness(held[kept]))
          < min(thickness(wanted[volume]), case.draft.capacity)
    )
  }

  outgrown
}

// Returns the smallest of these editions' binder sizes that holds this many sheets.
fn least_size(editions: [Frozen<Edition>], sheets: Int) -> Int {
  claim result >= sheets and any edition in editions { edition.outline.capacity == result }
  claim every edition in editions {
    if edition.outline.capacity >= sheets { result <= edition.outline.capacity }
  }

  sizes = editions.map(edition => edition.outline.capacity)
  sizes.filter(size => size >= sheets).min() else panic("an edition fits its own binders")
}
