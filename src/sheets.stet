// The sheet that tells one holder what to pull, move and insert.
import ./cases { Case }
import ./outline { Audience, Item, Outline, thickness }
import ./pages { Page }
import ./plan { Plan }
import ./tabs { Register }
import ./updates { Update }
import ./wording { document_count, full_name, set_name, short_name }

pub fn sheet(case: Case, register: Register, update: Update) -> Page {
  holder = update.holder
  current = name_beside(case.current_number(), holder.due(), holder.held())
  var page = Page(case.title, "Update sheet for {holder.name}")
  if holder.edition is some(number) {
    held = name_beside(number, holder.held(), holder.due())
    page.add("This turns {held}, of {case.edition(number).date}, into {current}.")
    page.add("Check your contents list first, and stop if it isn't for {held}.")
  } else {
    kind = if holder.due() is :outside { "outside set" } else { "set" }
    page.add("This makes up a new {kind} of edition {case.current_number()}.")
  }

  // Tabs can be out of sequence, so "Tab 3 through Tab 9" could be misread as a range of numbers.
  if update.steps.lifts.any(lift => lift.items.size > 1) {
    page.add(`"Through" takes in all that lies between, whatever its tab numbers.`)
  }

  add_pulls(edit page, update, register)
  add_lifts(edit page, update.steps, register)
  add_binders(edit page, update, case.draft)
  add_placements(edit page, update.steps, register)
  page.add_heading("FINISH")
  page.add_task("Put the contents list for {current} in the front pocket of Volume 1")
  if holder.edition is some(number) {
    held = name_beside(number, holder.held(), holder.due())

    // The old list names whatever is returned.
    verb = if update.returns.is_empty() { "Discard" } else { "Send back" }
    page.add_task("{verb} the contents list for {held}")
  }

  page
}

// A sheet that leads from one set to the other may name the same edition twice.
fn name_beside(edition: Int, audience: Audience, other: Audience) -> Text {
  name = set_name(edition, audience)
  if audience is :team and other is :outside { "the team's set of {name}" } else { name }
}

fn add_pulls(edit page: Page, update: Update, register: Register) {
  var returned = List<Text>(), discarded = List<Text>()
  for (volume, item) in update.steps.pulls {
    is_returned = item is :document(document) and update.returns.has(document.id)
    edit tasks = if is_returned { returned } else { discarded }
    tasks.push("Volume {volume + 1}: {full_name(item, register)}")
  }

  page.add_tasks("RETURN these, with their tabs: take them out and send them back to us", returned)
  page.add_tasks("PULL these, with their tabs, and discard them", discarded)
}

fn add_lifts(edit page: Page, steps: Plan, register: Register) {
  if not steps.lifts.is_empty() {
    page.add_heading("LIFT OUT these, with their tabs, and set each aside in its order")
  }

  for lift in steps.lifts {
    details = if lift.items is [only] {
      full_name(only, register)
    } else {
      "{bundle_name(lift.items, register)} ({document_count(lift.items).with_noun("document")})"
    }

    page.add_task("Volume {lift.volume + 1}: {details}")
  }
}

fn add_binders(edit page: Page, update: Update, draft: Outline) {
  binders = update.steps.binders
  var tasks = List<Text>()
  for held in 0..update.held_volumes {
    match binders.find(held) {
      none => tasks.push("Put away Volume {held + 1}, which is now empty")
      some(volume) => if volume != held {
        tasks.push("Relabel Volume {held + 1} as Volume {volume + 1}")
      }
    }
  }

  heading = if tasks.is_empty() { "BINDERS" } else { "BINDERS, going by the labels they came with" }
  size = draft.capacity.with_noun("sheet")
  for volume, items in draft.volumes_for(update.holder.due()) {
    if not update.outgrown[volume] { continue }
    which = if binders[volume] == volume { "of" } else { "that you relabeled as" }
    tasks.push(
      "Change the binder {which} Volume {volume + 1} for one that holds {size}, with the same label. "
        + "Skip this if it's big enough already for {thickness(items).with_noun("sheet")}"
    )
  }

  for volume, binder in binders {
    if binder is none {
      tasks.push("Start Volume {volume + 1} in an empty binder for {size}")
    }
  }

  page.add_tasks(heading, tasks)
}

fn add_placements(edit page: Page, steps: Plan, register: Register) {
  if not steps.placements.is_empty() { page.add_heading("MOVE AND INSERT, in this order") }
  for placement in steps.placements {
    spot = if placement.after is some(item) {
      "Volume {placement.volume + 1}, right after {short_name(item, register)}"
    } else {
      "Volume {placement.volume + 1}, at the front"
    }

    if placement.is_move {
      page.add_task("Move {bundle_name(placement.items, register)} to {spot}")
    } else {
      page.add_task("Insert in {spot}:")
      for item in placement.items { page.add(full_name(item, register), lead: "    + ") }
    }
  }
}

fn bundle_name(items: [Item], register: Register) -> Text {
  first = short_name(items[0], register)
  if items.size == 1 {
    first
  } else {
    "{first} through {short_name(items[items.size - 1], register)}"
  }
}
