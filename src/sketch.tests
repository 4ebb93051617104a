// A short way for tests to write an outline. In "A 1 2 | 3:40", A is a divider, 1 and 2 are the ids
// of one-page documents, | begins the next volume, and document 3 has 40 pages. A * after a
// document marks it as team only.
import random
import time
import ./cases { Case }
import ./outline { Document, DocumentId, Outline, Mark, Row }

pub fn row_of(word: Str) -> Row {
  if word == "|" { return :volume }
  (head, tail) = word.trim_suffix("*").cut(':')
  id = head.to_int() else return :item(:divider(word))
  pages = (tail else "1").to_int() else panic("pages are a number")
  mark: Mark? = if word.ends_with("*") { :team_only } else { none }
  :item(:document(Document { id: DocumentId(id), title: "Paper {id}", pages, restriction: mark }))
}

pub fn outline_of(sketch: Str) -> Outline {
  var built = Outline.new()
  for word in sketch.words() {
    built.insert_after(built.rows.size - 1, row_of(word)) catch _ { panic("sections differ") }
  }

  built
}

pub fn sketch_of(drawn: Outline) -> Text {
  words: List<Text> = drawn.rows[1..].map(row => match row {
    :volume => "|"
    :item(:divider(name)) => "{name}"
    :item(:document(document)) => "{Int(document.id)}"
      + (if document.pages == 1 { "" } else { ":{document.pages}" })
      + if document.is_marked() { "*" } else { "" }
  })

  words.join(" ")
}

// Makes a sketch's outside set by leaving out documents, then dividers and then volumes.
pub fn plain_outside(sketch: Str) -> Text {
  unmarked = sketch.words().filter(word => not word.ends_with("*"))
  var left = List<Text>()
  for at, word in unmarked {
    next = unmarked[at + 1..].first_where(other => other != "|")
    has_documents = next is some(following) and following[0].is_digit()
    if has_documents or not word[0].is_letter() { left.push(word) }
  }

  left.join(" ").split('|').map(volume => volume.trim()).filter(volume => volume != "").join(" | ")
}

// Shuffles most of eight documents and three dividers into at most four volumes.
pub fn random_sketch(edit rng: random.Rng) -> Text {
  var words = "1 2 3 4:2 5:3 6:5 7:8 8:13 A B C | | |".words().filter(_ => rng.below(5) > 0)
  rng.shuffle(edit words)
  words.join(" ")
}

// Returns every sketch of this many rows, with a document of each kind, such as ":3" or "*".
pub fn every_sketch(rows: Size, kinds: [Str] = [""]) -> List<Text> {
  var sketches: List<Text> = [""]
  for at in 0..rows {
    words: List<Text> = ["|", "S{at}"] + kinds.map(kind => "{at}{kind}")
    sketches = sketches.flat_map(start => words.map(word => "{start} {word}"))
  }

  sketches
}

pub fn today() -> time.Date { time.Date.of(2027, 1, 9) else panic("that's a date") }

// Issues each of these outlines in turn.
pub fn case_of(editions: [Str]) -> Case {
  var case = Case.new()
  for sketch in editions {
    case.draft = outline_of(sketch)
    case.issue(today()) catch _ { panic("a sketch fits") }
  }

  case
}

// Issues one edition. Ann is on the team, and Judge is outside. Neither has any binders.
pub fn ann_and_judge(first_edition: Str) -> Case {
  var case = case_of([first_edition])
  for at, name in ["Ann", "Judge"] {
    case.add_holder(name) catch _ { panic("the names differ") }
    if (case.holders[at].due() is :outside) != (name == "Judge") { case.switch_set(at) }
  }

  case
}
