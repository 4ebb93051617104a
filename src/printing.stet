// How many copies of each item the holders' sheets call for.
import ./cases { Case }
import ./outline { Item, Paper }
import ./plan { Placement, inserted }
import ./spots { all_papers, each_counts_once, has_paper, no_paper_is_twice, papers }
import ./updates { Update, are_updates, binders_of, is_update }

// One line of the printing list.
pub data Job { item: Item, copies: Int }

spec fn copies_listed(jobs: [Job], paper: Paper) -> Int {
  jobs.sum(job => if job.item.paper() == paper { job.copies } else { 0 })
}

spec fn copies_inserted(each_holder: [Update?], paper: Paper) -> Int {
  each_holder.sum(due => if due is some(update) {
    inserted(update.steps.placements).count_of(paper)
  } else {
    0
  })
}

// Counts the holders who need this paper and haven't got it, without looking at any sheet.
spec fn holders_without(case: Case, paper: Paper, count: Int) -> Int {
  require count <= case.holders.size
  decreases count

  if count <= 0 { return 0 }
  holder = case.holders[count - 1]
  is_lacking = has_paper(case.draft.volumes_for(holder.due()), paper)
    and not has_paper(binders_of(case, holder.edition, holder.held()), paper)
  holders_without(case, paper, count - 1) + if is_lacking { 1 } else { 0 }
}

// Returns what to print, in the binders' order.
pub fn jobs_for(case: Case, each_holder: [Update?]) -> List<Job> {
  proved require each_holder.size == case.holders.size and are_updates(each_holder, case)
  claim every paper: Paper {
    copies_listed(result, paper) == copies_inserted(each_holder, paper)
  }

  claim every paper: Paper {
    copies_listed(result, paper) == holders_without(case, paper, case.holders.size)
  }

  claim every job in result { job.copies > 0 }

  needed = copies_needed(each_holder)
  volumes = case.draft.volumes()
  items = volumes.flatten()
  var jobs = List<Job>()
  for at, item in items {
    invariant every job in jobs { job.copies > 0 }
    invariant every paper: Paper {
      copies_listed(jobs, paper)
        == papers(items[..at]).count_of(paper) * copies_inserted(each_holder, paper)
    }

    copies = needed.get(item.paper()) else continue
    jobs.push(Job { item, copies })
  }

  proof no_paper_is_twice(volumes)
  prove papers(items) == all_papers(volumes)
  prove every paper: Paper {
    copies_listed(jobs, paper) == copies_inserted(each_holder, paper)
      and copies_inserted(each_holder, paper) == holders_without(case, paper, case.holders.size)
  } by {
    each_counts_once(volumes, paper)
    sheets_insert_what_is_lacking(case, each_holder, paper)
  }

  jobs
}

fn copies_needed(each_holder: [Update?]) -> Map<Paper, Int> {
  claim every paper: Paper {
    (result.get(paper) else 0) == copies_inserted(each_holder, paper)
  }

  claim every _, count in result { count > 0 }

  var copies = Map<Paper, Int>()
  for due in each_holder {
    if due is some(update) { count_inserts(edit copies, update.steps.placements) }
  }

  copies
}

fn count_inserts(edit copies: Map<Paper, Int>, placements: [Placement]) {
  proved require every _, count in copies { count > 0 }
  claim every _, count in copies { count > 0 }
  claim every paper: Paper {
    (copies.get(paper) else 0)
      == ((old copies).get(paper) else 0) + inserted(placements).count_of(paper)
  }

  for at, placement in placements {
    invariant every _, count in copies { count > 0 }
    invariant every paper: Paper {
      (copies.get(paper) else 0)
        == ((old copies).get(paper) else 0) + inserted(placements[..at]).count_of(paper)
    }

    if placement.is_move { continue }
    for place, item in placement.items {
      invariant every _, count in copies { count > 0 }
      invariant every paper: Paper {
        (copies.get(paper) else 0)
          == ((old copies).get(paper) else 0)
            + inserted(placements[..at]).count_of(paper)
            + papers(placement.items[..place]).count_of(paper)
      }

      copies.get_or_insert(item.paper(), 0) += 1
    }
  }
}

proof fn sheets_insert_what_is_lacking(case: Case, each_holder: [Update?], paper: Paper) {
  require are_updates(each_holder, case)
  claim copies_inserted(each_holder, paper) == holders_without(case, paper, each_holder.size)
  claim has_paper(case.draft.volumes(), paper) or copies_inserted(each_holder, paper) == 0

  if each_holder.last() is some(due) {
    sheets_insert_what_is_lacking(case, each_holder[..each_holder.size - 1], paper)
    each_counts_once(case.draft.volumes_for(case.holders[each_holder.size - 1].due()), paper)
  }
}
