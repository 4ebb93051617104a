// Everything that goes to the printer for the current edition.
import ./cases { Case }
import ./index { Entry }
import ./outline { Audience, DocumentId, thickness }
import ./pages { Page }
import ./printing { Job, jobs_for }
import ./sheets
import ./tabs { Register, Tab }
import ./updates { Update, are_updates }
import ./wording { description, full_name, mark_suffix, set_name }

// A form feed starts a new piece of paper.
const page_break = "\x0c"

pub data Packet {
  // What stays in the firm: the printing list, and the team's contents list and sheets.
  team_text: Text,
  // What leaves it, if any outsider needs a sheet: the outside contents list and their sheets.
  outside_text: Text?,
}

pub fn Packet.new(case: Case) -> Packet {
  require not case.has_changes()

  each_holder = updates.for_holders(case)
  front = [printing_list(case, case.register, each_holder).text(), contents(case, :team).text()]
  team_text = (front + sheets_for(case, each_holder, :team)).join(page_break)

  outside_sheets = sheets_for(case, each_holder, :outside)
  if outside_sheets.is_empty() { return Packet { team_text, outside_text: none } }
  outside_text = ([contents(case, :outside).text()] + outside_sheets).join(page_break)
  Packet { team_text, outside_text }
}

fn sheets_for(case: Case, each_holder: [Update?], audience: Audience) -> List<Text> {
  each_holder.filter_map(due => {
    update = try due
    if update.holder.due() != audience { return none }
    sheets.sheet(case, case.register, update).text()
  })
}

fn count_for(due: [Update], audience: Audience) -> Int {
  due.count(update => update.holder.due() == audience)
}

pub fn printing_list(case: Case, register: Register, each_holder: [Update?]) -> Page {
  proved require each_holder.size == case.holders.size and are_updates(each_holder, case)

  due = each_holder.filter_map(update => update)
  var page = Page(case.title, "Printing list for edition {case.current_number()}")
  if due.is_empty() {
    page.add("Nobody needs an update.")
    return page
  }

  page.add(due.map(update => "{update.holder.name}").join("; "), lead: "For: ")
  jobs = jobs_for(case, each_holder)
  if not jobs.is_empty() {
    page.add_heading("PRINT, on one side, with a tab for each document")
  }

  var page_count = 0, tab_count = 0, divider_count = 0
  for job in jobs {
    Job { item, copies } = job
    page.add(full_name(item, register) + mark_suffix(item), lead: "[ ] {copies} x ")
    match item {
      :divider(_) => divider_count += copies
      :document(document) => {
        page_count += copies * document.pages
        tab_count += copies
      }
    }
  }

  page.add_heading("IN ALL")
  totals = [
    (page_count, "page"),
    (tab_count, "tab"),
    (divider_count, "divider"),
    (due.sum(update => binders_needed(update)), "empty binder"),
    (count_for(due, :team), "contents list"),
    (count_for(due, :outside), "outside contents list"),
    (due.size, "update sheet"),
  ]

  for (count, noun) in totals {
    if count > 0 { page.add_task(count.with_noun(noun)) }
  }

  page
}

fn binders_needed(update: Update) -> Int {
  update.steps.binders.count(binder => binder is none)
    + update.outgrown.count(is_outgrown => is_outgrown)
}

fn contents(case: Case, audience: Audience) -> Page {
  register = case.current_register()
  var page = Page(case.title, "Contents of {set_name(case.current_number(), audience)}")
  for volume, items in case.draft.volumes_for(audience) {
    page.add_heading("VOLUME {volume + 1} ({thickness(items).with_noun("sheet")})")
    for item in items {
      match item {
        :divider(name) => page.add(name, lead: "  ")
        :document(document) => add_tab(
          edit page,
          register.tab_of(document.id),
          description(document) + mark_suffix(item),
        )
      }
    }
  }

  add_index(edit page, index.entries(case, audience), register)
  page
}

fn add_tab(edit page: Page, tab: Tab, text: Str) {
  page.add(text, lead: "    " + "Tab {tab} ".pad_end(11))
}

fn add_index(edit page: Page, entries: Map<DocumentId, Entry>, register: Register) {
  if not entries.is_empty() { page.add_heading("INDEX BY TAB") }
  for id in register.in_tab_order(entries.keys()) {
    add_tab(edit page, register.tab_of(id), index_line(entries[id]))
  }
}

fn index_line(entry: Entry) -> Text {
  match entry {
    :filed(title, volume, some(section)) => "{title} - Volume {volume}, {section}"
    :filed(title, volume, none) => "{title} - Volume {volume}"
    :withdrawn(some(title), edition) => "{title} - withdrawn in edition {edition}"
    :withdrawn(none, edition) => "withdrawn in edition {edition}"
  }
}
