// Plain text that's laid out for a printer.
import unicode
import extra/ucd/breaks
import unicode/wrapping

// This suits letter or A4 paper, and leaves room for a border on a terminal of 80 columns.
const columns = 74

pub type Page { pub readonly lines: List<Text> = [] }

pub fn Page.new(case_title: Str, subject: Str) -> Page {
  var page = Page {}
  page.add(case_title)
  page.add(subject)
  page.lines.push("=".repeat(columns))
  page
}

// Text that doesn't fit on one line goes on below, lined up after the lead.
pub fn Page.add(edit self, text: Str, lead: Str = "") {
  indent = unicode.display_width(lead)

  // A very long tab number would leave no room for its title.
  if indent > columns / 2 { return @add("{lead.trim()} {text}", lead: "    ") }
  for at, line in wrap(text, F64(columns - indent)) {
    @lines.push((if at == 0 { "{lead}" } else { " ".repeat(indent) }) + line)
  }
}

// A word is only broken if it's wider than a whole line.
fn wrap(text: Str, room: F64) -> List<Text> {
  wrapping.at_spaces(text, room, width).flat_map(line => if width(line) <= room {
    [line]
  } else {
    breaks.wrap_with_measure(line, room, width).map(row => row.to_text())
  })
}

fn width(text: Str) -> F64 { F64(unicode.display_width(text)) }

pub fn Page.add_heading(edit self, text: Str) {
  @lines.push("")
  @add(text)
}

pub fn Page.add_task(edit self, text: Str) { @add(text, lead: "[ ] ") }

pub fn Page.text(self) -> Text { @lines.join("\n") + "\n" }

test "a long task wraps under itself" {
  var page = Page {}
  page.add_task("é".repeat(65) + " four more")
  expect page.lines == ["[ ] " + "é".repeat(65) + " four", "    more"]
}
