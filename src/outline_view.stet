// The screen where the binders are arranged.
import extra/term_ui as ui
import extra/tui { Style }
import ./app { App }
import ./outline { Outline, thickness }

const gauge_columns = 16

pub const hints: List<(Str, Str)> = [
  ("a", "add"),
  ("s", "section"),
  ("v", "volume"),
  ("J/K", "move"),
  ("Space", "pick up"),
  ("e", "rename"),
  ("x", "remove"),
  ("f", "fit"),
  ("b", "binder size"),
  ("u/U", "undo/redo"),
  ("q", "quit"),
]

pub fn show(edit state: App) {
  ui.panel("Outline", height: :fill, () => {
    state.cursor = ui.list("outline", state.draft.rows.size, state.cursor, at => {
      ui.row(() => {
        ui.label(if state.picked.has(at) { "»" } else { " " }, style: Style { color: :magenta })
        row(state, at)
      })
    })
  })

  keys(edit state)
}

fn keys(edit state: App) {
  if ui.is_pressed(:char('j')) {
    state.cursor = min(state.cursor + 1, state.draft.rows.size - 1)
  }

  if ui.is_pressed(:char('k')) { state.cursor = max(state.cursor - 1, 0) }
  if ui.is_pressed(:char('a')) { state.ask(:new_title) }
  if ui.is_pressed(:char('s')) { state.ask(:new_section) }
  if ui.is_pressed(:char('v')) { state.add_volume() }
  if ui.is_pressed(:char('K')) { state.move_up() }
  if ui.is_pressed(:char('J')) { state.move_down() }
  if ui.is_pressed(:up, mods: :shift) { state.move_up() }
  if ui.is_pressed(:down, mods: :shift) { state.move_down() }
  if ui.is_pressed(:char(' ')) { state.toggle_pick() }
  if ui.is_pressed(:enter) { state.drop_picked() }
  if ui.is_pressed(:escape) { state.picked.clear() }
  if ui.is_pressed(:char('e')) { state.start_rename() }
  if ui.is_pressed(:char('x')) { state.remove() }
  if ui.is_pressed(:char('f')) { state.fit() }
  if ui.is_pressed(:char('b')) { state.ask(:capacity, "{state.draft.capacity}") }
  if ui.is_pressed(:char('u')) { state.undo() }
  if ui.is_pressed(:char('U')) { state.redo() }
}

fn row(state: App, at: Size) {
  match state.draft.rows[at] {
    :volume => volume_row(state.draft, at)
    :item(:divider(name)) => ui.label("  {name}", style: Style { color: :cyan, bold: true })
    :item(:document(document)) => ui.row(gap: 1, () => {
      ui.label("    {document.title}", width: :fill)
      ui.label("{document.pages} pp")
    })
  }
}

fn volume_row(draft: Outline, at: Size) {
  used = thickness(draft.items_of(at))
  is_over = used > draft.capacity
  style = Style {
    color: if is_over { :red } else if used * 10 > draft.capacity * 9 { :yellow } else { :green },
  }

  filled = min(used * gauge_columns / draft.capacity, gauge_columns)
  continued = if draft.section_continued_at(at) is some(name) { "{name}, continued" } else { "" }
  ui.row(gap: 1, () => {
    ui.label("VOLUME {draft.volume_number(at)}", style: Style { bold: true })
    ui.label(continued, style: Style { color: :cyan }, width: :fill)
    if is_over {
      ui.label("{(used - draft.capacity).with_commas()} OVER", style: Style { ..style, bold: true })
    }

    ui.label("{used.with_commas()}/{draft.capacity.with_commas()} sheets", style: style)
    ui.label("█".repeat(filled) + "░".repeat(gauge_columns - filled), style: style)
  })
}
