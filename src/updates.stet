// What each holder has to do to reach their set of the current outline.
import ./binder_sizes { could_outgrow, find_outgrown, sizes_for }
import ./cases { Case, Holder }
import ./outline { Audience, DocumentId, Item, is_each_once }
import ./outsiders { Doubt, Need, is_first_doubt, is_in_set, may_have, need_of }
import ./plan { Plan, inserted, is_best_plan }
import ./spots { each_counts_once, has_paper }
import ./versions { is_sound }

pub data Update {
  holder: Holder,
  held_volumes: Size,
  steps: Plan,
  // For each new volume, whether it outgrows the binder that it takes over.
  outgrown: List<Bool>,
  // The pulled documents that have to be sent back, and not discarded.
  returns: Set<DocumentId>,
  // The first marked document that they may have, beyond what's recorded.
  doubt: Doubt?,
}

// Returns what's in the binders of someone who has this set of this edition.
pub fn binders_of(case: Case, edition: Int?, audience: Audience) -> List<List<Item>> {
  require if edition is some(number) { 1 <= number <= case.editions.size }
  claim if edition is some(number) {
    result == case.editions[number - 1].outline.volumes_for(audience)
  } else {
    result.is_empty()
  }

  claim is_each_once(result)

  case.edition(edition else return []).outline.volumes_for(audience)
}

spec fn are_outgrown(
  outgrown: [Bool],
  steps: Plan,
  case: Case,
  edition: Int?,
  held: [List<Item>],
  wanted: [List<Item>],
) -> Bool {
  outgrown.size == steps.binders.size and every volume, given in steps.binders {
    outgrown[volume]
      == (given is some(binder)
        and held.get(binder) is some(present)
        and wanted.get(volume) is some(items)
        and could_outgrow(case, edition, present, items))
  }
}

// An outside holder returns each document that they have and that's marked now. Nobody returns
// anything else.
spec fn are_returns(
  returns: Set<DocumentId>,
  case: Case,
  holder: Holder,
  held: [List<Item>],
) -> Bool {
  every id: DocumentId {
    returns.has(id) == (holder.due() is :outside and case.is_marked(id) and has_copy(held, id))
  }
}

spec fn has_copy(volumes: [List<Item>], id: DocumentId) -> Bool {
  any items in volumes {
    any item in items { item is :document(document) and document.id == id }
  }
}

// Each holder has the best plan from the set that they have to their set of the outline, unless
// they have that already and there's no doubt about it.
pub spec fn are_updates(each_holder: [Update?], case: Case) -> Bool {
  each_holder.size <= case.holders.size
    and every at, due in each_holder { is_update(due, case, case.holders[at]) }
}

pub spec fn is_update(due: Update?, case: Case, holder: Holder) -> Bool {
  if holder.edition is some(number) and not (1 <= number <= case.editions.size) { return false }
  held = binders_of(case, holder.edition, holder.held())
  wanted = case.draft.volumes_for(holder.due())
  if due is some(update) {
    update.holder == holder
      and update.held_volumes == held.size
      and is_best_plan(held, update.steps, wanted, sizes_for(case, holder.edition, held, wanted))
      and are_outgrown(update.outgrown, update.steps, case, holder.edition, held, wanted)
      and are_returns(update.returns, case, holder, held)
      and is_first_doubt(update.doubt, case, holder)
  } else {
    holder.edition is some(number)
      and holder.held() == holder.due()
      and held == wanted
      and is_first_doubt(none, case, holder)
      and if holder.due() is :team { case.editions[number - 1].outline == case.draft }
  }
}

// Whatever an outside holder has now, nothing that's marked is printed for them, in any version, or
// stays in their binders.
pub proof fn outsiders_get_nothing_marked(
  case: Case,
  holder: Holder,
  due: Update?,
  id: DocumentId,
) {
  require is_sound(case), is_update(due, case, holder)
  require holder.due() is :outside, case.is_marked(id)
  claim if due is some(update) {
    not has_copy(case.draft.volumes_for(:outside), id)
      and every paper in inserted(update.steps.placements) {
        not (paper is :document(other, _, _) and other == id)
      }
  } else {
    not has_copy(binders_of(case, holder.edition, holder.held()), id)
  }

  wanted = case.draft.volumes_for(:outside)
  prove not has_copy(wanted, id)
  if due is some(update) {
    prove every paper in inserted(update.steps.placements) { has_paper(wanted, paper) } by {
      each_counts_once(wanted, paper)
    }
  }
}

// An outsider who's called up to date has nothing marked, even if they followed a later sheet than
// the one that's recorded.
pub proof fn up_to_date_is_safe(case: Case, holder: Holder, id: DocumentId, really_held: Int) {
  require is_sound(case), is_update(none, case, holder)
  require holder.due() is :outside, case.is_marked(id)
  require (holder.edition else 1) <= really_held <= case.editions.size
  claim if binders_of(case, holder.edition, :outside) returns _ {
    not has_copy(binders_of(case, really_held, :outside), id)
  }

  outsiders_get_nothing_marked(case, holder, none, id)
  prove not may_have(case, holder, id, really_held)
  prove if binders_of(case, holder.edition, :outside) returns _ {
    not is_in_set(id, case, really_held, :outside)
  }
}

// Holders who have the same route share their directions.
data Route { edition: Int?, from: Audience, to: Audience }
data Directions { held_volumes: Size, steps: Plan, outgrown: List<Bool> }

// This also says which documents are held, since what's returned is found without listing volumes.
spec fn are_directions(directions: Directions, case: Case, route: Route) -> Bool {
  if route.edition is some(number) and not (1 <= number <= case.editions.size) { return false }
  held = binders_of(case, route.edition, route.from)
  wanted = case.draft.volumes_for(route.to)
  directions.held_volumes == held.size
    and (every id: DocumentId {
      has_copy(held, id)
        == (route.edition is some(number) and is_in_set(id, case, number, route.from))
    })
    and is_best_plan(held, directions.steps, wanted, sizes_for(case, route.edition, held, wanted))
    and are_outgrown(directions.outgrown, directions.steps, case, route.edition, held, wanted)
}

// Every plan is made here, so the outline's hints agree with the sheets.
fn directions_for(case: Case, route: Route) -> Directions {
  require if route.edition is some(number) { 1 <= number <= case.editions.size }
  claim are_directions(result, case, route)

  held = binders_of(case, route.edition, route.from)
  wanted = case.draft.volumes_for(route.to)
  sizes = sizes_for(case, route.edition, held, wanted)
  steps = plan.between(held, wanted, sizes)
  Directions { held_volumes: held.size, outgrown: find_outgrown(sizes, steps.binders), steps }
}

// Returns the plan for a team holder who has the latest edition.
pub fn plan_from_latest(case: Case) -> Plan {
  require not case.editions.is_empty()

  directions_for(case, Route { edition: case.editions.size, from: :team, to: :team }).steps
}

// Returns an update for each holder in turn, or none for one who's up to date.
pub fn for_holders(case: Case) -> List<Update?> {
  claim result.size == case.holders.size and are_updates(result, case)

  current = case.current_number()
  var each_holder = List<Update?>(), known = Map<Route, Directions>()
  for at, holder in case.holders {
    invariant each_holder.size == at and are_updates(each_holder, case)
    invariant every route, directions in known { are_directions(directions, case, route) }

    route = Route { edition: holder.edition, from: holder.held(), to: holder.due() }
    has_current = route.edition == current and route.from is :team
    need: Need = match route.to {
      :team => if has_current { :nothing } else { :sheet(none) }
      :outside => need_of(case, holder, case.draft)
    }

    :sheet(doubt) = need else {
      each_holder.push(none)
      continue
    }

    Directions { held_volumes, steps, outgrown } =
      known.get_or_insert_by(route, () => directions_for(case, route))
    returns = find_returns(case, holder)
    each_holder.push(Update { holder, held_volumes, steps, outgrown, returns, doubt })
  }

  each_holder
}

// The copy that's held has the mark of its own edition, so it's the case's that counts.
fn find_returns(case: Case, holder: Holder) -> Set<DocumentId> {
  require if holder.edition is some(number) { 1 <= number <= case.editions.size }
  claim every id: DocumentId {
    result.has(id)
      == (holder.due() is :outside
        and case.is_marked(id)
        and holder.edition is some(number)
        and is_in_set(id, case, number, holder.held()))
  }

  if holder.due() is :team { return Set() }
  case.marked_ids().intersection(case.ids_held_by(holder))
}
