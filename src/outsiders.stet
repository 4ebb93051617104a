// Whether an outside holder needs a sheet. That depends on the set that they have, and on what they
// may have if they followed a sheet and nobody recorded that.
import ./cases { Case, Holder }
import ./outline { Audience, DocumentId, Outline }

// A document that's marked now, and an edition whose outside set has it.
pub data Doubt { edition: Int, id: DocumentId }

pub type Need = nothing | sheet(doubt: Doubt?)

// This set of the edition has some version of the document.
pub spec fn is_in_set(id: DocumentId, case: Case, edition: Int, audience: Audience) -> Bool {
  1 <= edition <= case.editions.size and case.editions[edition - 1].outline.gives(audience, id)
}

// If they hold nothing yet, every edition counts.
pub spec fn may_have(case: Case, holder: Holder, id: DocumentId, edition: Int) -> Bool {
  holder.due() is :outside
    and case.is_marked(id)
    and is_in_set(id, case, edition, :outside)
    and if holder.edition is some(recorded) {
      recorded < edition and not is_in_set(id, case, recorded, holder.held())
    }
}

// There's a doubt just if they may have something, and it's about the earliest such edition.
pub spec fn is_first_doubt(doubt: Doubt?, case: Case, holder: Holder) -> Bool {
  (if doubt is some(first) { may_have(case, holder, first.id, first.edition) })
    and every id: DocumentId, edition: Int {
      if may_have(case, holder, id, edition) { doubt is some(first) and first.edition <= edition }
    }
}

// Decides whether an outside holder needs a sheet to have their set of this outline.
pub fn need_of(case: Case, holder: Holder, outline: Outline) -> Need {
  require holder.due() is :outside
  require if holder.edition is some(number) { 1 <= number <= case.editions.size }
  claim match result {
    :sheet(doubt) => is_first_doubt(doubt, case, holder)
    :nothing => is_first_doubt(none, case, holder)
      and holder.held() is :outside
      and holder.edition is some(number)
      and case.editions[number - 1].outline.volumes_for(:outside) == outline.volumes_for(:outside)
  }

  doubt = first_doubt(case, holder)
  if doubt is none and has_outside_set(case, holder, outline) { :nothing } else { :sheet(doubt) }
}

fn has_outside_set(case: Case, holder: Holder, outline: Outline) -> Bool {
  holder.held() is :outside
    and holder.edition is some(number)
    and case.edition(number).outline.has_outside_set_of(outline)
}

// Returns the first document that they may have, in the earliest edition that has one.
fn first_doubt(case: Case, holder: Holder) -> Doubt? {
  require holder.due() is :outside
  require if holder.edition is some(number) { 1 <= number <= case.editions.size }
  claim is_first_doubt(result, case, holder)

  suspects = case.marked_ids().difference(case.ids_held_by(holder))
  if suspects.is_empty() { return none }
  for at in (holder.edition else 0)..case.editions.size {
    invariant every id: DocumentId, edition: Int {
      if may_have(case, holder, id, edition) { edition > at }
    }

    given = case.editions[at].outline.ids_for(:outside)
    if given.first_where(id => suspects.has(id)) is some(id) {
      return Doubt { edition: at + 1, id }
    }
  }

  none
}
