// What each holder has to do to reach the current outline.
import ./cases { Case, Holder }
import ./outline { Item }
import ./plan { Plan }

pub data Update { holder: Holder, held_volumes: Size, steps: Plan, needs_bigger_binders: Bool }

// Returns an update for each holder in turn, or none for one who has the current edition.
pub fn for_holders(case: Case) -> List<Update?> {
  current = case.current_number()
  wanted = case.draft.volumes()
  var plans = Map<Int?, Plan>()
  case.holders.map(holder => {
    if holder.edition == current { return none }
    var held = List<List<Item>>(), needs_bigger_binders = false
    if holder.edition is some(number) {
      held = case.edition(number).outline.volumes()
      needs_bigger_binders = case.edition(number).outline.capacity < case.draft.capacity
    }

    steps = plans.get_or_insert_by(holder.edition, () => plan.between(held, wanted))
    some(Update { holder, held_volumes: held.size, steps, needs_bigger_binders })
  })
}
