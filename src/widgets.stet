// Small pieces that several screens draw.
import extra/term_ui as ui
import extra/tui { Run, Style }

// Lists keys and what they do. Unlike `ui.key_help`, it never wraps between a key and its meaning.
pub fn key_bar(keys: [(Str, Str)]) {
  var runs = List<Run>()
  for (key, meaning) in keys {
    runs.push(Run { text: key, style: Style { color: :cyan, bold: true } })
    runs.push(Run { text: " {meaning}".replace(" ", "\u{a0}") + "  " })
  }

  ui.styled_text(runs)
}

// Shows lines as they'll be printed.
pub fn page_panel(title: Str, lines: [Text]) {
  ui.panel(title, height: :fill, padding: (1, 0), () => {
    ui.scroll_list("page", lines.size, at => ui.label(lines[at]))
  })
}

// Lets j and k move a list's selection, as the arrows do.
pub fn step_by_letter(edit selected: Size, count: Size) {
  if ui.is_pressed(:char('j')) and selected + 1 < count { selected += 1 }
  if ui.is_pressed(:char('k')) and selected > 0 { selected -= 1 }
}
