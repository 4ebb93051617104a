// Plain text that's laid out for a printer.
import unicode
import unicode/wrapping

// This suits letter or A4 paper, and leaves room for a border on a terminal of 80 columns.
const columns = 74

pub type Page { pub readonly lines: List<Text> = [] }

pub fn Page.new(case_title: Str, subject: Str) -> Page {
  var page = Page {}
  page.add(case_title)
  page.add(subject)
  page.lines.push("=".repeat(columns))
  page
}

// Text that doesn't fit on one line goes on below, lined up after the lead.
pub fn Page.add(edit self, text: Str, lead: Str = "") {
  indent = unicode.display_width(lead)

  // A very long tab number would leave no room for its title.
  if indent > columns / 2 { return @add("{lead.trim()} {text}", lead: "    ") }
  for at, line in wrap(text, columns - indent) {
    @lines.push((if at == 0 { "{lead}" } else { " ".repeat(indent) }) + line)
  }
}

// A word is only broken if it's wider than a whole line.
fn wrap(text: Str, room: Int) -> List<Text> {
  lines = wrapping.at_spaces(text, F64(room), word => F64(unicode.display_width(word)))
  lines.flat_map(line => cut_to_fit(line, room))
}

fn cut_to_fit(line: Str, room: Int) -> List<Text> {
  if unicode.display_width(line) <= room { return [line] }
  var pieces = List<Text>(), piece = "", used = 0
  for letter in unicode.graphemes(line) {
    width = unicode.display_width(letter)
    if used + width > room {
      pieces.push(replace(edit piece, ""))
      used = 0
    }

    piece.add(letter)
    used += width
  }

  pieces + [piece]
}

pub fn Page.add_heading(edit self, text: Str) {
  @lines.push("")
  @add(text)
}

pub fn Page.add_task(edit self, text: Str) { @add(text, lead: "[ ] ") }

// A heading with no tasks is left out.
pub fn Page.add_tasks(edit self, heading: Str, tasks: [Text]) {
  if not tasks.is_empty() { @add_heading(heading) }
  for task in tasks { @add_task(task) }
}

pub fn Page.text(self) -> Text { @lines.join("\n") + "\n" }

test "a long task wraps under itself" {
  var page = Page {}
  page.add_task("é".repeat(65) + " four more")
  expect page.lines == ["[ ] " + "é".repeat(65) + " four", "    more"]
}
