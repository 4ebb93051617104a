// The questions that are asked on top of a screen.
import time
import extra/term_ui as ui
import extra/tui { Style }
import ./app { App, Confirmation, Prompt, Question }
import ./widgets { key_bar }

const width: ui.Length = :fixed(66)

pub fn show(edit state: App, today: time.Date) {
  match copy (state.dialog else return) {
    :prompt(asked) => prompt(edit state, asked)
    :confirm(action) => confirm(edit state, action, today)
    :choose_edition(selected) => choose_edition(edit state, selected)
  }
}

fn wording(question: Question) -> (Text, Text) {
  match question {
    :new_section => ("New section", "What does its divider say?")
    :new_title => ("New document", "What's its title?")
    :new_pages(title) => ("New document", "How many pages does \"{title}\" have?")
    :rename => ("Rename", "What should it be called?")
    :capacity => ("Binder size", "How many sheets does a binder hold? It's about 250 to the inch.")
    :case_title => ("Case", "What name goes at the top of every sheet?")
    :new_holder => ("New holder", "Who is it?")
  }
}

fn prompt(edit state: App, take asked: Prompt) {
  (title, question) = wording(asked.question)
  ui.dialog("prompt", title, width: width, () => {
    ui.text(question)
    is_submitted = ui.text_input("answer", edit asked.typed)
    ui.text(asked.problem, style: Style { color: :red })
    key_bar([("Enter", "accept"), ("Esc", "cancel")])
    state.dialog = :prompt(asked)
    if is_submitted { state.submit(asked) }
    if ui.is_pressed(:escape) { state.dialog = none }
  })
}

fn confirm(edit state: App, action: Confirmation, today: time.Date) {
  question = match action {
    :remove_holder => "Forget {state.case.holders[state.holder].name}, and which edition they hold?"
    :issue => "Issue edition {state.case.current_number()}, and write its sheets for printing? "
      + "Its tab numbers are then permanent."
    :update_everyone => "Does every holder now have edition {state.case.editions.size}?"
  }

  ui.dialog("confirm", "Confirm", width: width, gap: 1, () => {
    ui.text(question)
    key_bar([("y", "yes"), ("n", "no")])
    if ui.is_pressed(:char('y')) { state.confirm(action, today) }
    if ui.is_pressed(:char('n')) or ui.is_pressed(:escape) { state.dialog = none }
  })
}

// The latest edition is first, and "nothing" is last.
fn choose_edition(edit state: App, selected: Size) {
  latest = state.case.editions.size
  ui.dialog(
    "edition",
    "What does {state.case.holders[state.holder].name} hold?",
    width: width,
    () => {
      var row = ui.list(
        "editions",
        latest + 1,
        selected,
        height: :fixed(min(latest + 1, 8)),
        at => {
          number = latest - at
          ui.label(
            if number == 0 {
              "Nothing yet"
            } else {
              "Edition {number}, of {state.case.edition(number).date}"
            }
          )
        },
      )

      if ui.is_pressed(:char('j')) { row = min(row + 1, latest) }
      if ui.is_pressed(:char('k')) { row = max(row - 1, 0) }
      state.dialog = :choose_edition(selected: row)
      ui.label("")
      key_bar([("Enter", "record"), ("Esc", "cancel")])
      if ui.is_pressed(:enter) {
        state.record_edition(if row < latest { latest - row } else { none })
      }

      if ui.is_pressed(:escape) { state.dialog = none }
    },
  )
}
