// Plain text that's laid out for a printer.
import unicode
import unicode/wrapping

// This suits letter or A4 paper, and leaves room for a border on a terminal of 80 columns.
const columns = 74

pub type Page { pub readonly lines: List<Text> = [] }

pub fn Page.new(case_title: Str, subject: Str) -> Page {
  var page = Page {}
  page.add(case_title)
  page.add(subject)
  page.lines.push("=".repeat(columns))
  page
}

// Text that doesn't fit on one line goes on below, lined up after the lead.
pub fn Page.add(edit self, text: Str, lead: Str = "") {
  indent = unicode.display_width(lead)
  room = F64(columns - indent)
  for at, line in wrapping.at_spaces(text, room, word => F64(unicode.display_width(word))) {
    @lines.push((if at == 0 { "{lead}" } else { " ".repeat(indent) }) + line)
  }
}

pub fn Page.add_heading(edit self, text: Str) {
  @lines.push("")
  @add(text)
}

pub fn Page.add_task(edit self, text: Str) { @add(text, lead: "[ ] ") }

pub fn Page.text(self) -> Text { @lines.join("\n") + "\n" }

test "a long task wraps under itself" {
  var page = Page {}
  page.add_task("é".repeat(65) + " four more")
  expect page.lines == ["[ ] " + "é".repeat(65) + " four", "    more"]
}
