// What each holder has to do to reach the current outline.
import ./cases { Case, Holder }
import ./outline { Item, is_each_once, thickness }
import ./plan { Plan, is_best_plan }

pub data Update { holder: Holder, held_volumes: Size, steps: Plan, needs_bigger_binders: Bool }

// Returns what's in the binders of someone who has this edition.
pub fn binders_of(case: Case, edition: Int?) -> List<List<Item>> {
  require if edition is some(number) { 1 <= number <= case.editions.size }
  claim if edition is some(number) {
    result == case.editions[number - 1].outline.volumes()
  } else {
    result.is_empty()
  }

  claim is_each_once(result)

  case.edition(edition else return []).outline.volumes()
}

// Whatever sheets they followed, a holder's binder has the size of an edition up to theirs, and
// holds what's in it. This is whether such a binder could be too small for the volume that it
// becomes. One of the current size never is, though an outline that can't be issued may not fit it.
spec fn could_overfill(case: Case, edition: Int?, binder: Int, volume: Int) -> Bool {
  number = edition else return false
  1 <= number <= case.editions.size
    and binders_of(case, edition).get(binder) is some(present)
    and case.draft.volumes().get(volume) is some(wanted)
    and any earlier in case.editions[..number] {
      thickness(present) <= earlier.outline.capacity < min(thickness(wanted), case.draft.capacity)
    }
}

// Each holder has the best plan from their own edition, unless that's the outline already.
pub spec fn are_updates(each_holder: [Update?], case: Case) -> Bool {
  each_holder.size <= case.holders.size
    and every at, due in each_holder { is_update(due, case, case.holders[at]) }
}

pub spec fn is_update(due: Update?, case: Case, holder: Holder) -> Bool {
  (if holder.edition is some(number) { 1 <= number <= case.editions.size })
    and if due is some(update) {
      update.holder == holder
        and update.held_volumes == binders_of(case, holder.edition).size
        and is_best_plan(binders_of(case, holder.edition), update.steps, case.draft.volumes())
        and every volume, binder in update.steps.binders {
          (binder is not none and update.needs_bigger_binders)
            == (binder is some(held) and could_overfill(case, holder.edition, held, volume))
        }
    } else {
      holder.edition is some(number) and case.editions[number - 1].outline == case.draft
    }
}

// Returns an update for each holder in turn, or none for one who has the current edition.
pub fn for_holders(case: Case) -> List<Update?> {
  claim result.size == case.holders.size and are_updates(result, case)

  current = case.current_number()
  wanted = case.draft.volumes()
  var each_holder = List<Update?>(), plans = Map<Int?, Plan>()
  for at, holder in case.holders {
    invariant each_holder.size == at and are_updates(each_holder, case)
    invariant every edition, steps in plans {
      (if edition is some(number) { 1 <= number <= case.editions.size })
        and is_best_plan(binders_of(case, edition), steps, wanted)
    }

    if holder.edition == current {
      each_holder.push(none)
      continue
    }

    held = binders_of(case, holder.edition)
    needs_bigger_binders =
      holder.edition is some(number) and case.edition(number).outline.capacity < case.draft.capacity
    steps = plans.get_or_insert_by(holder.edition, () => plan.between(held, wanted))
    each_holder.push(Update { holder, held_volumes: held.size, steps, needs_bigger_binders })
  }

  each_holder
}
