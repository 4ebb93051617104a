// Everything that goes to the printer for the current edition.
import ./cases { Case }
import ./outline { thickness }
import ./pages { Page }
import ./printing { Job, jobs_for }
import ./sheets
import ./tabs { Register }
import ./updates { Update }
import ./wording { description, full_name, short_name, summary }

pub data Packet {
  printing_list: Page,
  contents: Page,
  // These have an entry for each holder in turn, which is none if they have the current edition.
  sheets: List<Page?>,
  summaries: List<Text?>,
}

pub fn Packet.new(case: Case, register: Register) -> Packet {
  each_holder = updates.for_holders(case)
  jobs = jobs_for(case, each_holder)
  Packet {
    printing_list: printing_list(case, register, each_holder.filter_map(update => update), jobs),
    contents: contents(case, register),
    sheets: each_holder.map(due => due.map(update => sheets.sheet(case, register, update))),
    summaries: each_holder.map(
      due => due.map(update => summary(update.steps, update.returns.size))
    ),
  }
}

// A form feed starts a new piece of paper.
pub fn Packet.text(self) -> Text {
  parts = [@printing_list.text(), @contents.text()]
  (parts + @sheets.filter_map(sheet => sheet?.text())).join("\x0c")
}

fn printing_list(case: Case, register: Register, due: [Update], jobs: [Job]) -> Page {
  var page = Page(case.title, "Printing list for edition {case.current_number()}")
  if due.is_empty() {
    page.add("Nobody needs an update.")
    return page
  }

  page.add(due.map(update => "{update.holder.name}").join("; "), lead: "For: ")
  if not jobs.is_empty() {
    page.add_heading("PRINT, on one side, with a tab for each document")
  }

  var page_count = 0, tab_count = 0, divider_count = 0
  for job in jobs {
    Job { item, copies } = job
    page.add(full_name(item, register), lead: "[ ] {copies} x ")
    match item {
      :divider(_) => divider_count += copies
      :document(document) => {
        page_count += copies * document.pages
        tab_count += copies
      }
    }
  }

  page.add_heading("IN ALL")
  totals = [
    (page_count, "page"),
    (tab_count, "tab"),
    (divider_count, "divider"),
    (due.sum(update => binders_needed(update)), "empty binder"),
    (due.size, "contents list"),
    (due.size, "update sheet"),
  ]

  for (count, noun) in totals {
    if count > 0 { page.add_task(count.with_noun(noun)) }
  }

  page
}

fn binders_needed(update: Update) -> Int {
  update.steps.binders.count(binder => binder is none)
    + update.outgrown.count(is_outgrown => is_outgrown)
}

fn contents(case: Case, register: Register) -> Page {
  var page = Page(case.title, "Contents of edition {case.current_number()}")
  for volume, items in case.draft.volumes() {
    page.add_heading("VOLUME {volume + 1} ({thickness(items).with_noun("sheet")})")
    for item in items {
      match item {
        :divider(name) => page.add(name, lead: "  ")
        :document(document) => {
          page.add(
            description(document),
            lead: "    " + "{short_name(item, register)} ".pad_end(11),
          )
        }
      }
    }
  }

  page
}
