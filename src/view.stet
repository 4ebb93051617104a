// What the screen shows, and what each key does.
import extra/term_ui as ui
import extra/tui { Style }
import ./app { App, Question }
import ./outline_view

pub fn show(edit state: App) {
  outline_view.show(edit state)
  if ui.is_pressed(:char('q'), help: "quit") { ui.quit() }
  ui.key_help()
  prompt_dialog(edit state)
}

fn wording(question: Question) -> (Text, Text) {
  match question {
    :new_section => ("New section", "What does its divider say?")
    :new_title => ("New document", "What's its title?")
    :new_pages(title) => ("New document", "How many pages does \"{title}\" have?")
  }
}

fn prompt_dialog(edit state: App) {
  edit prompt = state.prompt else return
  (title, question) = wording(prompt.question)
  var is_submitted = false, is_canceled = false
  ui.dialog("prompt", title, width: :fixed(64), () => {
    ui.text(question)
    is_submitted = ui.text_input("answer", edit prompt.typed)
    ui.text(prompt.problem, style: Style { color: :red })
    ui.label("Enter accept   Esc cancel", style: Style { dim: true })
    is_canceled = ui.is_pressed(:escape)
  })

  if is_submitted { state.submit() }
  if is_canceled { state.prompt = none }
}
