// Everything that goes to the printer for the current edition.
import ./cases { Case }
import ./index { Entry }
import ./outline { Audience, DocumentId, thickness }
import ./outsiders { Doubt }
import ./pages { Page }
import ./printing { Job, jobs_for }
import ./sheets
import ./tabs { Register, Tab }
import ./updates { Update }
import ./wording { description, full_name, mark_suffix, set_name, summary }

// A form feed starts a new piece of paper.
const page_break = "\x0c"

// These pages are made again after every change, for the screen. It never shows a contents list, so
// those are only made for printing.
pub data Packet {
  printing_list: Page,
  // These have an entry for each holder in turn. One who's up to date has no sheet or summary.
  audiences: List<Audience>,
  sheets: List<Page?>,
  summaries: List<Text?>,
  // These are only for the screen, since nothing that's printed for an outsider may hint at them.
  doubts: List<Doubt?>,
  // How many holders have, or may have, something to return.
  returners: Int,
}

pub fn Packet.new(case: Case, register: Register) -> Packet {
  each_holder = updates.for_holders(case)
  jobs = jobs_for(case, each_holder)
  all_due = each_holder.filter_map(update => update)
  Packet {
    printing_list: printing_list(case, register, all_due, jobs),
    audiences: case.holders.map(holder => holder.due()),
    sheets: each_holder.map(due => due.map(update => sheets.sheet(case, register, update))),
    summaries: each_holder.map(due => due.map(update => to_do(update))),
    doubts: each_holder.map(due => (try due).doubt),
    returners: all_due.count(update => not update.returns.is_empty() or update.doubt is not none),
  }
}

fn to_do(update: Update) -> Text {
  work = summary(update.steps, update.returns.size)
  if update.doubt is none { work } else { "CHECK, {work}" }
}

// Returns what stays in the firm.
pub fn Packet.text(self, case: Case) -> Text {
  ([@printing_list.text(), contents(case, :team).text()] + @sheets_for(:team)).join(page_break)
}

// Returns what leaves the firm, if anything does.
pub fn Packet.outside_text(self, case: Case) -> Text? {
  due = @sheets_for(:outside)
  if due.is_empty() { return none }
  ([contents(case, :outside).text()] + due).join(page_break)
}

fn Packet.sheets_for(self, audience: Audience) -> List<Text> {
  var texts = List<Text>()
  for at, sheet in @sheets {
    if @audiences[at] == audience and sheet is some(page) { texts.push(page.text()) }
  }

  texts
}

fn count_for(due: [Update], audience: Audience) -> Int {
  due.count(update => update.holder.due() == audience)
}

fn printing_list(case: Case, register: Register, due: [Update], jobs: [Job]) -> Page {
  var page = Page(case.title, "Printing list for edition {case.current_number()}")
  if due.is_empty() {
    page.add("Nobody needs an update.")
    return page
  }

  page.add(due.map(update => "{update.holder.name}").join("; "), lead: "For: ")
  if not jobs.is_empty() {
    page.add_heading("PRINT, on one side, with a tab for each document")
  }

  var page_count = 0, tab_count = 0, divider_count = 0
  for job in jobs {
    Job { item, copies } = job
    page.add(full_name(item, register) + mark_suffix(item), lead: "[ ] {copies} x ")
    match item {
      :divider(_) => divider_count += copies
      :document(document) => {
        page_count += copies * document.pages
        tab_count += copies
      }
    }
  }

  page.add_heading("IN ALL")
  totals = [
    (page_count, "page"),
    (tab_count, "tab"),
    (divider_count, "divider"),
    (due.sum(update => binders_needed(update)), "empty binder"),
    (count_for(due, :team), "contents list"),
    (count_for(due, :outside), "outside contents list"),
    (due.size, "update sheet"),
  ]

  for (count, noun) in totals {
    if count > 0 { page.add_task(count.with_noun(noun)) }
  }

  page
}

fn binders_needed(update: Update) -> Int {
  update.steps.binders.count(binder => binder is none)
    + update.outgrown.count(is_outgrown => is_outgrown)
}

fn contents(case: Case, audience: Audience) -> Page {
  register = case.current_register()
  var page = Page(case.title, "Contents of {set_name(case.current_number(), audience)}")
  for volume, items in case.draft.volumes_for(audience) {
    page.add_heading("VOLUME {volume + 1} ({thickness(items).with_noun("sheet")})")
    for item in items {
      match item {
        :divider(name) => page.add(name, lead: "  ")
        :document(document) => add_tab(
          edit page,
          register.tab_of(document.id),
          description(document) + mark_suffix(item),
        )
      }
    }
  }

  add_index(edit page, index.entries(case, audience), register)
  page
}

fn add_tab(edit page: Page, tab: Tab, text: Str) {
  page.add(text, lead: "    " + "Tab {tab} ".pad_end(11))
}

fn add_index(edit page: Page, entries: Map<DocumentId, Entry>, register: Register) {
  if not entries.is_empty() { page.add_heading("INDEX BY TAB") }
  for id in register.in_tab_order(entries.keys()) {
    add_tab(edit page, register.tab_of(id), index_line(entries[id]))
  }
}

fn index_line(entry: Entry) -> Text {
  match entry {
    :filed(title, volume, some(section)) => "{title} - Volume {volume}, {section}"
    :filed(title, volume, none) => "{title} - Volume {volume}"
    :withdrawn(some(title), edition) => "{title} - withdrawn in edition {edition}"
    :withdrawn(none, edition) => "withdrawn in edition {edition}"
  }
}
