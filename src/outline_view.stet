// The screen where the binders are arranged.
import extra/term_ui as ui
import extra/tui { Style }
import ./app { App }
import ./outline { Outline, thickness }
import ./preview { Hint }
import ./widgets { step_by_letter }
import ./wording { versioned_title }

const gauge_columns = 16
const pages_columns = 8

pub const listed_keys: List<(Str, Str)> = [
  ("a", "add"),
  ("s", "section"),
  ("v", "volume"),
  ("J/K", "move"),
  ("Space", "pick up"),
  ("e", "rename"),
  ("r", "revise"),
  ("w", "team only"),
  ("x", "remove"),
  ("R", "restore"),
  ("f", "fit"),
  ("b", "binder size"),
  ("t", "case title"),
  ("u/U", "undo/redo"),
]

pub fn show(edit state: App) {
  ui.panel("Outline", height: :fill, () => {
    state.cursor = ui.list("outline", state.case.draft.rows.size, state.cursor, at => {
      ui.row(() => {
        ui.label(if state.picked.has(at) { "»" } else { " " }, style: Style { color: :magenta })
        row(state, at)
      })
    })
  })

  keys(edit state)
}

fn keys(edit state: App) {
  step_by_letter(edit state.cursor, state.case.draft.rows.size)
  if ui.is_pressed(:char('a')) { state.ask(:new_title) }
  if ui.is_pressed(:char('s')) { state.ask(:new_section) }
  if ui.is_pressed(:char('v')) { state.add_volume() }
  if ui.is_pressed(:char('K')) { state.move_up() }
  if ui.is_pressed(:char('J')) { state.move_down() }
  if ui.is_pressed(:up, mods: :shift) { state.move_up() }
  if ui.is_pressed(:down, mods: :shift) { state.move_down() }
  if ui.is_pressed(:char(' ')) { state.toggle_pick() }
  if ui.is_pressed(:enter) { state.drop_picked() }
  if ui.is_pressed(:escape) { state.picked.clear() }
  if ui.is_pressed(:char('e')) { state.start_rename() }
  if ui.is_pressed(:char('r')) { state.start_revision() }
  if ui.is_pressed(:char('w')) { state.toggle_marks() }
  if ui.is_pressed(:char('R')) { state.start_restore() }
  if ui.is_pressed(:char('x')) { state.remove() }
  if ui.is_pressed(:char('f')) { state.fit() }
  if ui.is_pressed(:char('b')) { state.ask(:capacity, "{state.case.draft.capacity}") }
  if ui.is_pressed(:char('t')) { state.ask(:case_title, state.case.title) }
  if ui.is_pressed(:char('u')) { state.undo() }
  if ui.is_pressed(:char('U')) { state.redo() }
}

fn row(state: App, at: Size) {
  :item(item) = state.case.draft.rows[at] else return volume_row(state.case.draft, at)
  ui.row(gap: 1, () => {
    match item {
      :divider(name) => {
        ui.label(" {name}", style: Style { color: :cyan, bold: true }, width: :fill)
        hint_label(state.preview.hint_for(item))
        ui.label("", width: :fixed(pages_columns))
      }
      :document(document) => {
        // A number that isn't issued yet may still change.
        style = Style {
          color: if state.case.register.tabs.has(document.id) { :usual } else { :yellow },
        }

        ui.label("   " + "{state.preview.register.tab_of(document.id)}".pad_end(6), style: style)
        ui.label(versioned_title(document), width: :fill)
        if document.is_marked() { ui.label("team only", style: Style { color: :red }) }
        hint_label(state.preview.hint_for(item))
        ui.label("{document.pages} pp", align: :right, width: :fixed(pages_columns))
      }
    }
  })
}

fn hint_label(hint: Hint?) {
  match hint {
    some(:move) => ui.label("move", style: Style { color: :magenta })
    some(:insert) => ui.label("insert", style: Style { color: :green })
    none => {}
  }
}

fn volume_row(draft: Outline, at: Size) {
  used = thickness(draft.items_of(at))
  is_over = used > draft.capacity
  style = Style {
    color: if is_over { :red } else if used * 10 > draft.capacity * 9 { :yellow } else { :green },
  }

  filled = min(used * gauge_columns / draft.capacity, gauge_columns)
  continued = if draft.section_continued_at(at) is some(name) { "{name}, continued" } else { "" }
  ui.row(gap: 1, () => {
    ui.label("VOLUME {draft.volume_number(at)}", style: Style { bold: true })
    ui.label(continued, style: Style { color: :cyan }, width: :fill)
    if is_over {
      ui.label("{(used - draft.capacity).with_commas()} OVER", style: Style { ..style, bold: true })
    }

    ui.label("{used.with_commas()}/{draft.capacity.with_commas()} sheets", style: style)
    ui.label("█".repeat(filled) + "░".repeat(gauge_columns - filled), style: style)
  })
}
