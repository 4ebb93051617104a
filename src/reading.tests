// Reads the printed pages back, knowing only how they're laid out.
import ./packet { Packet }

pub const index_heading = "\n\nINDEX BY TAB\n"

// Returns the page of a printed file that has this subject below the case's title.
fn page_in(file: Str, subject: Str) -> Text? {
  page = try file.split('\x0c').first_where(page => page.lines()[1].starts_with(subject))
  "{page}"
}

pub fn printing_list_in(made: Packet) -> Text {
  page_in(made.team_text, "Printing list") else panic("there's always a printing list")
}

// This looks in both files.
pub fn sheet_in(made: Packet, name: Str) -> Text? {
  subject = "Update sheet for {name}"
  page_in(made.team_text, subject) else page_in(try made.outside_text, subject)
}

// Returns a page's tasks, or just those under one heading, with wrapped lines joined again. Each
// item that a task inserts is a task of its own, which begins with a +.
pub fn tasks_in(page: Str, under: Str = "") -> List<Text> {
  parts = page.split_text("\n\n").list()[1..].filter(part => part.starts_with(under))
  parts.flat_map(part => {
    joined = part.replace("\n    + ", "\n+ ").replace("\n    ", " ")
    joined.lines()[1..].map(line => "{line.trim_prefix("[ ] ")}")
  })
}

// Returns the lines of the index that's in a file or on a page, without their margin. One that's
// wrapped keeps its line breaks.
pub fn index_in(text: Str) -> List<Text> {
  below = text.cut_text(index_heading).1 else return []
  var lines = List<Text>()
  for printed in below.cut('\x0c').0.lines() {
    line = printed.strip_prefix("    ") else panic("{printed} has no margin")
    if line.starts_with(" ") { lines[lines.size - 1].add("\n{line}") } else { lines.push(line) }
  }

  lines
}

pub fn single_spaced(line: Str) -> Text { line.words().list().join(" ") }
