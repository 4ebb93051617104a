// Small pieces that several screens draw.
import extra/term_ui as ui
import extra/tui { Run, Style }

// Lists keys and what they do. Unlike `ui.key_help`, it never wraps between a key and its meaning.
pub fn key_bar(hints: [(Str, Str)]) {
  var runs = List<Run>()
  for (key, meaning) in hints {
    runs.push(Run { text: key, style: Style { color: :cyan, bold: true } })
    runs.push(Run { text: " {meaning}".replace(" ", "\u{a0}") + "  " })
  }

  ui.styled_text(runs)
}
