// What the screen shows, and what each key does.
import extra/term_ui as ui
import extra/tui { Style }
import ./app { App, Screen }
import ./dialogs
import ./holders_view
import ./outline_view
import ./widgets { key_bar, page_panel }

pub fn show(edit state: App) {
  ui.intercept_keys(_ => {
    state.notice = none
    false
  })

  title_bar(state)
  screen_tabs(edit state)
  listed_keys: List<(Str, Str)> = match state.screen {
    :outline => {
      outline_view.show(edit state)
      outline_view.listed_keys
    }
    :holders => {
      holders_view.show(edit state)
      holders_view.listed_keys
    }
    :printing_list => {
      page_panel("Printing list", state.preview.printing_list.lines)
      []
    }
  }

  if ui.is_pressed(:char('p')) { state.ask_to_print() }
  if ui.is_pressed(:char('q')) { ui.quit() }
  notice_line(state)
  key_bar(listed_keys + [("p", "print"), ("q", "quit")])
  dialogs.show(edit state)
}

fn title_bar(state: App) {
  ui.row(gap: 2, padding: (1, 0), () => {
    ui.label(state.case.title, style: Style { bold: true }, width: :fill)
    ui.label(state.preview.status, style: Style { color: :yellow })
  })
}

fn screen_tabs(edit state: App) {
  var selected: Size = Int(state.screen)
  ui.tabs("screens", Screen.all.map(screen => screen.title), edit selected, takes_focus: false)
  state.screen = Screen.all[selected]
  for screen in Screen.all {
    if ui.is_pressed(:char(screen.key)) { state.screen = screen }
  }
}

fn notice_line(state: App) {
  if state.seen.is_changed_elsewhere {
    kept = if state.kept_in is some(name) { ", so your work is kept in {name}" } else { "" }
    ui.text(
      "The case was changed elsewhere{kept}. To issue or print, quit and open the case again.",
      style: Style { color: :red, bold: true },
    )
  }

  if state.save_problem is some(problem) {
    ui.text("NOT SAVED: {problem}", style: Style { color: :red, bold: true })
  }

  if state.notice is some(notice) {
    ui.text(notice.text, style: Style { color: if notice.is_problem { :red } else { :green } })
  } else if state.screen is :outline and not state.picked.is_empty() {
    picked = state.picked.size.with_noun("row")
    ui.label("{picked} picked up. Enter drops them below the cursor, and Esc puts them back.")
  } else {
    ui.label("")
  }
}
