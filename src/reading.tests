// Reads the printed pages back, knowing only how they're laid out.

pub const index_heading = "\n\nINDEX BY TAB\n"

// Returns a page's tasks, or just those under one heading, with wrapped lines joined again. Each
// item that a task inserts is a task of its own, which begins with a +.
pub fn tasks_in(page: Str, under: Str = "") -> List<Text> {
  parts = page.split_text("\n\n").list()[1..].filter(part => part.starts_with(under))
  parts.flat_map(part => {
    joined = part.replace("\n    + ", "\n+ ").replace("\n    ", " ")
    joined.lines()[1..].map(line => "{line.trim_prefix("[ ] ")}")
  })
}

// Returns the lines of the index that's in a file or on a page, without their margin. One that's
// wrapped keeps its line breaks.
pub fn index_in(text: Str) -> List<Text> {
  below = text.cut_text(index_heading).1 else return []
  var lines = List<Text>()
  for printed in below.cut('\x0c').0.lines() {
    line = printed.strip_prefix("    ") else panic("{printed} has no margin")
    if line.starts_with(" ") { lines[lines.size - 1].add("\n{line}") } else { lines.push(line) }
  }

  lines
}

pub fn single_spaced(line: Str) -> Text { line.words().list().join(" ") }
