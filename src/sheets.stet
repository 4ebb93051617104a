// The sheet that tells one holder what to pull, move and insert.
import ./cases { Case }
import ./outline { Item, Outline, thickness }
import ./pages { Page }
import ./plan { Plan }
import ./tabs { Register }
import ./updates { Update }
import ./wording { document_count, full_name, short_name }

pub fn sheet(case: Case, register: Register, update: Update) -> Page {
  current = case.current_number()
  var page = Page(case.title, "Update sheet for {update.holder.name}")
  if update.holder.edition is some(held) {
    page.add("This turns edition {held}, of {case.edition(held).date}, into edition {current}.")
    page.add("Check your contents list first, and stop if it isn't for edition {held}.")
  } else {
    page.add("This makes up a new set of edition {current}.")
  }

  // Tabs can be out of sequence, so "Tab 3 through Tab 9" could be misread as a range of numbers.
  if update.steps.lifts.any(lift => lift.items.size > 1) {
    page.add(`"Through" takes in all that lies between, whatever its tab numbers.`)
  }

  add_removals(edit page, update.steps, register)
  add_binders(edit page, update, case.draft)
  add_placements(edit page, update.steps, register)
  page.add_heading("FINISH")
  page.add_task("Put the contents list for edition {current} in the front pocket of Volume 1")
  if update.holder.edition is some(held) {
    page.add_task("Discard the contents list for edition {held}")
  }

  page
}

fn add_removals(edit page: Page, steps: Plan, register: Register) {
  if not steps.pulls.is_empty() {
    page.add_heading("PULL these, with their tabs, and discard them")
  }

  for (volume, item) in steps.pulls {
    page.add_task("Volume {volume + 1}: {full_name(item, register)}")
  }

  if not steps.lifts.is_empty() {
    page.add_heading("LIFT OUT these, with their tabs, and set each aside in its order")
  }

  for lift in steps.lifts {
    details = if lift.items is [only] {
      full_name(only, register)
    } else {
      "{bundle_name(lift.items, register)} ({document_count(lift.items).with_noun("document")})"
    }

    page.add_task("Volume {lift.volume + 1}: {details}")
  }
}

fn add_binders(edit page: Page, update: Update, draft: Outline) {
  binders = update.steps.binders
  var tasks = List<Text>()
  for held in 0..update.held_volumes {
    match binders.find(held) {
      none => tasks.push("Put away Volume {held + 1}, which is now empty")
      some(volume) => if volume != held {
        tasks.push("Relabel Volume {held + 1} as Volume {volume + 1}")
      }
    }
  }

  heading = if tasks.is_empty() { "BINDERS" } else { "BINDERS, going by the labels they came with" }
  size = draft.capacity.with_noun("sheet")
  for volume, items in draft.volumes() {
    if not update.outgrown[volume] { continue }
    which = if binders[volume] == volume { "of" } else { "that you relabeled as" }
    tasks.push(
      "Change the binder {which} Volume {volume + 1} for one that holds {size}, with the same label. "
        + "Skip this if it's big enough already for {thickness(items).with_noun("sheet")}"
    )
  }

  for volume, binder in binders {
    if binder is none {
      tasks.push("Start Volume {volume + 1} in an empty binder for {size}")
    }
  }

  if not tasks.is_empty() { page.add_heading(heading) }
  for task in tasks { page.add_task(task) }
}

fn add_placements(edit page: Page, steps: Plan, register: Register) {
  if not steps.placements.is_empty() { page.add_heading("MOVE AND INSERT, in this order") }
  for placement in steps.placements {
    spot = if placement.after is some(item) {
      "Volume {placement.volume + 1}, right after {short_name(item, register)}"
    } else {
      "Volume {placement.volume + 1}, at the front"
    }

    if placement.is_move {
      page.add_task("Move {bundle_name(placement.items, register)} to {spot}")
    } else {
      page.add_task("Insert in {spot}:")
      for item in placement.items { page.add(full_name(item, register), lead: "    + ") }
    }
  }
}

fn bundle_name(items: [Item], register: Register) -> Text {
  first = short_name(items[0], register)
  if items.size == 1 {
    first
  } else {
    "{first} through {short_name(items[items.size - 1], register)}"
  }
}
