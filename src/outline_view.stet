// The screen where the binders are arranged.
import extra/term_ui as ui
import extra/tui { Style }
import ./app { App }

pub fn show(edit state: App) {
  ui.panel("Outline", height: :fill, () => {
    state.cursor = ui.list("outline", state.draft.rows.size, state.cursor, at => row(state, at))
  })

  if ui.is_pressed(:char('a'), help: "add") { state.ask(:new_title) }
  if ui.is_pressed(:char('s'), help: "section") { state.ask(:new_section) }
  if ui.is_pressed(:char('v'), help: "volume") { state.add_volume() }
}

fn row(state: App, at: Size) {
  match state.draft.rows[at] {
    :volume => ui.label("VOLUME {state.draft.volume_number(at)}", style: Style { bold: true })
    :item(:divider(name)) => ui.label("  {name}", style: Style { color: :cyan, bold: true })
    :item(:document(document)) => ui.row(gap: 1, () => {
      ui.label("    {document.title}", width: :fill)
      ui.label("{document.pages} pp")
    })
  }
}
