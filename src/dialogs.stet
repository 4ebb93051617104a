// The questions that are asked on top of a screen.
import extra/term_ui as ui
import extra/tui { Style }
import ./app { App, Confirmation, Prompt, Question }
import ./outline { Document }
import ./widgets { key_bar, step_by_letter }
import ./wording { full_name }

const width: ui.Length = :fixed(66)
const most_menu_rows = 8

pub fn show(edit state: App) {
  match copy (state.dialog else return) {
    :prompt(asked) => prompt(edit state, asked)
    :confirm(action) => confirm(edit state, action)
    :choose_edition(selected) => choose_edition(edit state, selected)
    :restore(pulled, selected) => restore(edit state, pulled, selected)
  }
}

fn title_and_text(question: Question) -> (Text, Text) {
  match question {
    :new_section => ("New section", "What does its divider say?")
    :new_title => ("New document", "What's its title?")
    :new_pages(title) => ("New document", "How many pages does \"{title}\" have?")
    :rename => ("Rename", "What should it be called?")
    :revised_pages =>
      ("Revise", "This replaces any copies that were issued. How many pages has it now?")
    :capacity => ("Binder size", "How many sheets does a binder hold? It's about 250 to the inch.")
    :case_title => ("Case", "What name goes at the top of every sheet?")
    :new_holder => ("New holder", "Who is it?")
  }
}

fn prompt(edit state: App, take asked: Prompt) {
  (title, question) = title_and_text(asked.question)
  ui.dialog("prompt", title, width: width, () => {
    ui.text(question)
    is_submitted = ui.text_input("answer", edit asked.typed)
    ui.text(asked.problem, style: Style { color: :red })
    key_bar([("Enter", "accept"), ("Esc", "cancel")])
    state.dialog = :prompt(asked)
    if is_submitted { state.submit(asked) }
    if ui.is_pressed(:escape) { state.dialog = none }
  })
}

fn confirm(edit state: App, action: Confirmation) {
  question = match action {
    :remove_holder => "Forget {state.case.holders[state.holder].name}, and which edition they hold?"
    :issue => "Issue edition {state.case.current_number()}, and write its sheets for printing? "
      + "Its tab numbers are then permanent."
    :update_everyone => returns_warning(state.preview.returners())
      + "Does every holder now have edition {state.case.editions.size}?"
  }

  ui.dialog("confirm", "Confirm", width: width, gap: 1, () => {
    ui.text(question)
    key_bar([("y", "yes"), ("n", "no")])
    if ui.is_pressed(:char('y')) { state.confirm(action) }
    if ui.is_pressed(:char('n')) or ui.is_pressed(:escape) { state.dialog = none }
  })
}

fn returns_warning(holders: Int) -> Text {
  if holders == 0 { return "" }
  "{holders.with_noun("holder has", "holders have")}, or may have, something to return. "
}

// The latest edition is first, and "nothing" is last.
fn choose_edition(edit state: App, selected: Size) {
  editions = List<Int?>.filled_by(state.case.editions.size, at => at + 1).reversed() + [none]
  holder = state.case.holders[state.holder]
  title = "What does {holder.name} hold?"
  kind = if holder.due() is :outside { " (outside set)" } else { "" }
  entries = editions.map(edition => match edition {
    some(number) => "Edition {number}, of {state.case.edition(number).date}{kind}"
    none => "Nothing yet"
  })

  match menu(title, entries, selected) {
    :on(row) => state.dialog = :choose_edition(selected: row)
    :chose(row) => state.record_edition(editions[row])
    :canceled => state.dialog = none
  }
}

fn restore(edit state: App, pulled: Frozen<List<Document>>, selected: Size) {
  names = pulled.map(document => full_name(:document(document), state.case.register))
  match menu("Restore a pulled document, with its old tab", names, selected) {
    :on(row) => state.dialog = :restore(pulled: pulled, selected: row)
    :chose(row) => state.restore(pulled[row].id)
    :canceled => state.dialog = none
  }
}

type MenuState = on(Size) | chose(Size) | canceled

fn menu(title: Str, entries: [Text], selected: Size) -> MenuState {
  var outcome = MenuState.on(selected)
  ui.dialog("menu", title, width: width, gap: 1, () => {
    height: ui.Length = :fixed(min(entries.size, most_menu_rows))
    var row =
      ui.list("entries", entries.size, selected, height: height, at => ui.label(entries[at]))
    step_by_letter(edit row, entries.size)
    key_bar([("Enter", "choose"), ("Esc", "cancel")])
    outcome = :on(row)
    if ui.is_pressed(:enter) { outcome = :chose(row) }
    if ui.is_pressed(:escape) { outcome = :canceled }
  })

  outcome
}
