// The screen that shows who holds which edition, and the selected holder's sheet.
import extra/term_ui as ui
import extra/tui { Style }
import ./app { App }
import ./cases { Holder }
import ./widgets { page_panel, step_by_letter }

pub const listed_keys: List<(Str, Str)> = [
  ("a", "add"),
  ("Enter", "record edition"),
  ("A", "all have the latest"),
  ("o", "team/outside"),
  ("x", "remove"),
  ("Tab", "scroll the sheet"),
]

const columns = [
  ui.TableColumn { title: "Name" },
  ui.TableColumn { title: "Set", width: :fit },
  ui.TableColumn { title: "Holds", width: :fit },
  ui.TableColumn { title: "To do", width: :fixed(39) },
]

const most_rows = 6

pub fn show(edit state: App) {
  if ui.is_pressed(:char('a')) { state.ask(:new_holder) }
  count = state.case.holders.size
  if count == 0 {
    return ui.panel("Holders", height: :fill, () => {
      ui.text("Press a to add each person who has a copy of the binders, or will get one.")
    })
  }

  ui.panel("Holders", height: :fixed(min(count, most_rows) + 3), () => {
    state.holder = ui.table_list("holders", columns, count, state.holder, (row, column) => {
      cell(state, row, column)
    })
  })

  due = state.preview.to_dos[state.holder]
  if due is some(to_do) and to_do.doubt is some(doubt) {
    tab = state.case.register.tab_of(doubt.id)
    ui.text(
      "They may have Tab {tab} from edition {doubt.edition}, and it's now team only.\n"
        + "Check, and press Enter to record the edition that they really hold.",
      style: Style { color: :red, bold: true },
    )
  }

  ui.component("sheet {state.holder}", () => {
    page_panel(
      "Sheet",
      if due is some(to_do) { to_do.sheet.lines } else { ["There's nothing to do."] },
    )
  })

  step_by_letter(edit state.holder, count)
  if ui.is_pressed(:enter) { state.dialog = :choose_edition(selected: 0) }
  if ui.is_pressed(:char('A')) { state.ask_to_update_everyone() }
  if ui.is_pressed(:char('o')) { state.switch_set() }
  if ui.is_pressed(:char('x')) { state.dialog = :confirm(:remove_holder) }
}

fn cell(state: App, row: Size, column: Size) {
  holder = state.case.holders[row]
  match column {
    0 => ui.label(holder.name)
    1 => ui.label(holder.due().name)
    2 => ui.label(holding(holder))
    else => match state.preview.to_dos[row] {
      some(to_do) => ui.label(to_do.summary, style: Style { color: :yellow })
      none => ui.label("up to date", style: Style { color: :green })
    }
  }
}

// The set is only named if it isn't the one that they should have.
fn holding(holder: Holder) -> Text {
  number = holder.edition else return "nothing yet"
  held = holder.held()
  if held == holder.due() { "edition {number}" } else { "{held.name} ed. {number}" }
}
