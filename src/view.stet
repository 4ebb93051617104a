// What the screen shows, and what each key does.
import extra/term_ui as ui
import extra/tui { Style }
import ./app { App, Question }
import ./outline_view
import ./widgets { key_bar }

pub fn show(edit state: App) {
  ui.intercept_keys(_ => {
    state.notice = none
    false
  })

  title_bar(state)
  outline_view.show(edit state)
  if ui.is_pressed(:char('q')) { ui.quit() }
  notice_line(state)
  key_bar(outline_view.hints)
  prompt_dialog(edit state)
}

fn title_bar(state: App) {
  ui.row(gap: 2, padding: (1, 0), () => {
    ui.label(state.case.title, style: Style { bold: true }, width: :fill)
    ui.label(state.preview.status, style: Style { color: :yellow })
  })
}

fn notice_line(state: App) {
  if state.save_problem is some(problem) {
    ui.text("NOT SAVED: {problem}", style: Style { color: :red, bold: true })
  }

  if state.notice is some(notice) {
    ui.text(notice.text, style: Style { color: if notice.is_problem { :red } else { :green } })
  } else if not state.picked.is_empty() {
    picked = state.picked.size.with_noun("row")
    ui.label("{picked} picked up. Enter drops them below the cursor, and Esc puts them back.")
  } else {
    ui.label("")
  }
}

fn wording(question: Question) -> (Text, Text) {
  match question {
    :new_section => ("New section", "What does its divider say?")
    :rename => ("Rename", "What should it be called?")
    :capacity => ("Binder size", "How many sheets does a binder hold? It's about 250 to the inch.")
    :case_title => ("Case", "What name goes at the top of every sheet?")
    :new_title => ("New document", "What's its title?")
    :new_pages(title) => ("New document", "How many pages does \"{title}\" have?")
  }
}

fn prompt_dialog(edit state: App) {
  edit prompt = state.prompt else return
  (title, question) = wording(prompt.question)
  var is_submitted = false, is_canceled = false
  ui.dialog("prompt", title, width: :fixed(64), () => {
    ui.text(question)
    is_submitted = ui.text_input("answer", edit prompt.typed)
    ui.text(prompt.problem, style: Style { color: :red })
    key_bar([("Enter", "accept"), ("Esc", "cancel")])
    is_canceled = ui.is_pressed(:escape)
  })

  if is_submitted { state.submit() }
  if is_canceled { state.prompt = none }
}
