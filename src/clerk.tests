// A clerk who keeps paper binders for edition after edition, and knows only the words on the
// sheets.
import random
import ./cases { Case }
import ./outline { Audience, Document, DocumentId }
import ./packet { Packet }
import ./paralegal { Paralegal }
import ./preview { Preview }
import ./reading { index_heading, index_in, printing_list_in, sheet_in, single_spaced, tasks_in }
import ./sketch { outline_of, plain_outside, random_sketch, sketch_of, today }

// Each item is known by its printed line, such as "Tab 3, Paper 7 (8 pages)".
type Binder {
  room: Int,
  items: List<Text> = [],
  // The least room that it could have had before this sheet, for all that the program knows.
  least_room: Int = 0,
  is_to_change: Bool = false,
}

type Clerk {
  shelf: Map<Int, Binder> = Map(),
  table: List<List<Text>> = [],
  // The text that's behind each tab, which no sheet shows.
  texts: Map<Text, Int> = Map(),
  skips_what_it_may: Bool = false,
}

// What came back from the printer, for everyone.
type Supplies { copies: Map<Text, Int> = Map(), texts: Map<Text, Int> = Map(), binders: Int = 0 }

const mark = " - team only"

fn numbers_in(line: Str) -> List<Int> {
  line.words().filter_map(word => word.trim_chars(ascii_set(",:()")).to_int())
}

fn after(line: Str, words: Str) -> Str {
  line.cut_text(words).1 else panic("{line} has no {words}")
}

fn label(item: Str) -> Str { item.cut(',').0 }
fn pages(item: Str) -> Int { numbers_in(item.cut('(').1 else "0")[0] }

fn Binder.place_of(self, name: Str) -> Size {
  @items.find_where(item => label(item) == name) else panic("{name} isn't in that binder")
}

fn Binder.thickness(self) -> Int { @items.sum(inside => pages(inside) + 1) }

fn Binder.put(edit self, place: Size, item: Str) {
  @items.insert(place, item)
  expect @thickness() <= @room
}

fn ends_of(bundle: Str) -> (Str, Str) {
  (first, last) = label(bundle.cut_text(" (").0).cut_text(" through ")
  (first, last else first)
}

// Returns the binder sizes of the editions up to the one that this holder has.
fn sizes_met(case: Case, holder: Size) -> List<Int> {
  case.editions[..case.holders[holder].edition else 0].map(edition => edition.outline.capacity)
}

fn Clerk.follow(edit self, sheet: Str, sizes: [Int], edit supplies: Supplies) {
  for number in @shelf.keys() {
    edit binder = @shelf[number]
    least = sizes.filter(size => size >= binder.thickness()).min() else panic("it was issued")
    (binder.least_room, binder.is_to_change) = (least, false)
  }

  for task in tasks_in(sheet, under: "RETURN") + tasks_in(sheet, under: "PULL") {
    edit binder = @shelf[numbers_in(task)[0]]
    place = binder.place_of(label(after(task, ": ")))
    expect binder.items.remove(place) == after(task, ": ")
  }

  for task in tasks_in(sheet, under: "LIFT") {
    edit binder = @shelf[numbers_in(task)[0]]
    (first, last) = ends_of(after(task, ": "))
    (start, end) = (binder.place_of(first), binder.place_of(last) + 1)
    @table.push(copy binder.items[start..end])
    binder.items.remove_range(start, end)
  }

  @handle_binders(tasks_in(sheet, under: "BINDERS"), edit supplies)
  @file_items(tasks_in(sheet, under: "MOVE"), edit supplies)
  expect @table.is_empty()
  for _, binder in @shelf {
    expect binder.is_to_change == (binder.thickness() > binder.least_room)
  }
}

fn Clerk.handle_binders(edit self, tasks: [Text], edit supplies: Supplies) {
  var relabeled = Map<Int, Binder>()
  for task in tasks.filter(task => task.starts_with("Put away") or task.starts_with("Relabel")) {
    numbers = numbers_in(task)
    binder = @shelf.swap_remove(numbers[0]) else panic("there's no binder for {task}")
    if numbers is [_, number] { relabeled[number] = binder } else { expect binder.items.is_empty() }
  }

  for number, binder in relabeled { @shelve(number, binder) }
  for task in tasks {
    numbers = numbers_in(task)
    if task.starts_with("Change") {
      [volume, size, needed] = numbers else panic("{task} can't be understood")
      supplies.binders -= 1
      edit binder = @shelf[volume]
      binder.is_to_change = true
      if not (@skips_what_it_may and binder.room >= needed) { binder.room = size }
      expect binder.thickness() <= binder.room
    } else if task.starts_with("Start") {
      supplies.binders -= 1
      @shelve(numbers[0], Binder { room: numbers[1], least_room: numbers[1] })
    }
  }
}

fn Clerk.shelve(edit self, number: Int, take binder: Binder) {
  expect not @shelf.has(number)
  @shelf[number] = binder
}

fn Clerk.file_items(edit self, tasks: [Text], edit supplies: Supplies) {
  var volume = 0, place = 0
  for task in tasks {
    var items = List<Text>()
    if task.strip_prefix("+ ") is some(item) {
      supplies.copies[item] -= 1
      if supplies.texts.get(label(item)) is some(text) { @texts[label(item)] = text }
      items.push(item)
    } else {
      volume = numbers_in(after(task, "Volume"))[0]
      anchor = task.trim_suffix(":").cut_text("right after ").1
      place = if anchor is some(name) { @shelf[volume].place_of(name) + 1 } else { 0 }
    }

    if task.strip_prefix("Move ") is some(rest) {
      ends = ends_of(rest.cut_text(" to Volume").0)
      found = @table.find_where(pile => (label(pile[0]), label(pile[pile.size - 1])) == ends)
      items = @table.remove(found else panic("nothing was lifted out for {task}"))
    }

    for item in items {
      @shelf[volume].put(place, item)
      place += 1
    }
  }
}

// Checks the binders against a new contents list, which may give the same paper another title.
fn Clerk.read_contents(edit self, contents: Str) {
  volumes = contents.cut_text(index_heading).0.split_text("\n\n").list()[1..]
  expect volumes.size == @shelf.size
  for at, volume in volumes {
    listed = volume.lines()[1..].map(line => {
      words = line.trim_suffix(mark).words().list()
      if line.starts_with("    Tab") {
        "Tab {words[1]}, {words[2..].join(" ")}"
      } else {
        "divider \"{line.trim()}\""
      }
    })

    edit binder = @shelf[at + 1]
    expect binder.items.map(item => untitled(item)) == listed.map(item => untitled(item))
    binder.items = listed
  }

  @check_index(contents)
}

// Leafs through the binders. Each tab has one line, which says where it was found.
fn Clerk.check_index(self, contents: Str) {
  var found = List<Text>(), section = ""
  for number in 1..=@shelf.size {
    for item in @shelf[number].items {
      if item.strip_prefix("divider ") is some(name) {
        section = ", " + name.replace("\"", "")
      } else {
        title = label(after(item, ", ").cut_text(" (").0)
        found.push("{label(item)} {title} - Volume {number}{section}")
      }
    }
  }

  lines = index_in(contents).map(line => single_spaced(line))
  expect lines.filter(line => not line.contains(" withdrawn")).sorted() == found.sorted()
  expect Set.of(lines.map(line => "{line.words().list()[1]}")).size == lines.size

  // An outsider reads no title that isn't in the binders.
  if contents.contains("Contents of the outside set") {
    expect lines.all(
      line => found.has(line) or line.words().list() is ["Tab", _, "withdrawn", "in", "edition", _]
    )
  }
}

fn untitled(item: Str) -> Text {
  "{label(item)} {item.cut_text(", version").1 else ""} {pages(item)}"
}

fn Clerk.sketch(self) -> Text {
  var words = List<Text>()
  for number in 1..=@shelf.size {
    if number > 1 { words.push("|") }
    for item in @shelf[number].items {
      words.push(match numbers_in(item.cut(',').1 else "") {
        [id, 1] => "{id}"
        [id, count] => "{id}:{count}"
        else => item.trim_prefix("divider ").replace("\"", "")
      })
    }
  }

  words.join(" ")
}

fn total_of(list: Str, noun: Str) -> Int {
  tasks_in(list, under: "IN ALL")
    .filter(task => task.contains(noun))
    .sum(task => numbers_in(task)[0])
}

fn print_supplies(list: Str) -> Supplies {
  var supplies = Supplies {}
  for task in tasks_in(list, under: "PRINT") {
    supplies.copies[after(task, " x ").trim_suffix(mark)] = numbers_in(task)[0]
  }

  for task in tasks_in(list, under: "IN ALL") {
    if task.contains("binder") { supplies.binders = numbers_in(task)[0] }
  }

  lines = supplies.copies.entry_list()
  expect total_of(list, "page") == lines.sum(line => line.value * pages(line.key))
  for noun in ["tab", "divider"] {
    expect total_of(list, noun)
      == lines.filter(line => line.key.lower_ascii().starts_with(noun)).sum(line => line.value)
  }

  supplies
}

// A sheet that can be followed names nothing else but what its holder ends up with, so only these
// two lists could give a team-only document away.
fn expect_returns(sheet: Str, case: Case, holder: Size, marked: Set<DocumentId>) {
  is_outside = case.holders[holder].due() is :outside
  due = if is_outside { marked.keys() } else { [] }
  tabs = due.filter_map(id => case.register.tabs.get(id).map(tab => "Tab {tab}"))
  expect tasks_in(sheet, under: "RETURN").all(task => tabs.has(label(after(task, ": "))))
  expect not tasks_in(sheet, under: "PULL").any(task => tabs.has(label(after(task, ": "))))

  if case.holders[holder].edition is none { return }
  verb = if tasks_in(sheet, under: "RETURN").is_empty() { "Discard" } else { "Send back" }
  expect tasks_in(sheet, under: "FINISH") is [_, last]
    and last.starts_with("{verb} the contents list for")
}

fn contents_in(made: Packet, audience: Audience) -> Text {
  file = if audience is :team { some(made.team_text) } else { made.outside_text }
  pages = (file else panic("it goes with the sheet")).split('\x0c').list()
  pages[if audience is :team { 1 } else { 0 }]
}

// Each sheet on the screen is in its holder's file alone, and comes with one contents list of the
// right kind.
fn expect_filed(made: Packet, case: Case) {
  (team_text, outside_text) = (made.team_text, made.outside_text else "")
  shown = Preview(case)
  var team_sheets = 0, outside_sheets = 0
  for at, holder in case.holders {
    page = (shown.to_dos[at] else continue).sheet
    is_outside = holder.due() is :outside
    expect outside_text.contains(page.text()) == is_outside
    expect team_text.contains(page.text()) != is_outside
    if is_outside { outside_sheets += 1 } else { team_sheets += 1 }
  }

  list = printing_list_in(made)
  expect list == shown.printing_list.text() and team_text.count("\x0c") == team_sheets + 1
  expect total_of(list, "outside contents") == outside_sheets
  expect total_of(list, "contents") == team_sheets + outside_sheets
  expect outside_text.count("\x0c") == outside_sheets
    and outside_text.is_empty() == (outside_sheets == 0)
}

// Someone who notes what each edition drops, and crosses it off if it comes back.
type Archivist { latest: List<Document> = [], dropped: List<(Document, Int)> = [] }

fn Archivist.note(edit self, case: Case) {
  for document in replace(edit @latest, case.draft.documents()) {
    @dropped.push((document, case.editions.size))
  }

  @dropped.retain(((gone, _)) => @latest.all(document => document.id != gone.id))
}

fn Archivist.check_indexes(self, made: Packet, case: Case, marked: Set<DocumentId>) {
  for audience in Audience.all {
    if audience is :outside and made.outside_text is none { continue }
    due = @dropped
      .filter(((gone, _)) => audience is :team or not (marked.has(gone.id) or gone.is_marked()))
      .map(((gone, edition)) => {
        title = if audience is :team { "{gone.title} - " } else { "" }
        "Tab {case.register.tab_of(gone.id)} {title}withdrawn in edition {edition}"
      })

    lines = index_in(contents_in(made, audience)).map(line => single_spaced(line))
    expect lines.filter(line => line.contains(" withdrawn")).sorted() == due.sorted()
    expect lines.map(line => numbers_in(line.words().list()[1].replace(".", " "))).is_sorted()
  }
}

// The first three are always on the team, and the others come and go.
const names: List<Str> = ["Ann", "Bo", "Cy", "Di", "Ed", "Flo"]

fn random_switches(edit rng: random.Rng) -> List<Size> {
  List<Size>.filled_by(3, at => at + 3).filter(_ => rng.below(3) == 0)
}

test "following the sheets gives the current edition, and uses up just what was printed" (
  seed: u64,
) {
  var rng = random.new(seed), case = Case(), tab_owners = Map<Text, Int>()
  var clerks = List.filled_by(names.size, at => Clerk { skips_what_it_may: at % 3 > 0 })
  var marks = Map<DocumentId, Bool>()
  for name in names { case.add_holder(name) }
  for _ in 0..6 {
    for at in random_switches(edit rng) { case.switch_set(at) }
    case.set_draft(outline_of(random_sketch(edit rng)))
    for _ in 0..rng.below(4) { case.draft.toggle_marks(rng.below(case.draft.rows.size)) }
    for document in case.draft.documents() { marks[document.id] = document.is_marked() }
    case.draft.capacity = 14 + 8 * rng.below(3)
    case.draft.fit()
    case.issue(today())
    made = Packet(case)
    expect_filed(made, case)
    var supplies = print_supplies(printing_list_in(made))
    for at, name in names {
      var clerk = copy clerks[at]
      sheet = sheet_in(made, name)
      if sheet is some(page) {
        clerk.follow(page, sizes_met(case, at), edit supplies)
        expect_returns(page, case, at, Set.of(marks.keys().filter(id => marks[id])))
        clerk.check_index(contents_in(made, case.holders[at].due()))
      }

      expect clerk.sketch() == match case.holders[at].due() {
        :team => sketch_of(case.draft).replace("*", "")
        :outside => plain_outside(sketch_of(case.draft))
      }

      for _, binder in clerk.shelf {
        for item in binder.items.filter(item => item.starts_with("Tab")) {
          id = numbers_in(after(item, "Paper"))[0]
          expect tab_owners.get_or_insert(label(item), id) == id
        }
      }

      // Half the time the sheet is ignored, so the holders come to have different editions.
      if rng.below(2) == 0 {
        clerks[at] = clerk
        case.record_edition(at, case.editions.size)
      }
    }

    expect supplies.copies.all((_, left) => left == 0) and supplies.binders == 0
  }
}

test "nobody keeps stale paper, whatever is revised, renamed, pulled, restored or undone" (
  seed: u64,
) {
  var rng = random.new(seed), paralegal = Paralegal(names, 3), archivist = Archivist {}
  var clerks = List.filled_by(names.size, at => Clerk { skips_what_it_may: at % 3 > 0 })
  for _ in 0..10 {
    for at in random_switches(edit rng) { paralegal.switch_set(at) }
    for _ in 0..rng.below(10) { paralegal.do_anything(edit rng) }
    paralegal.issue()
    case = copy paralegal.app.case.value
    made = Packet(case)
    archivist.note(case)
    archivist.check_indexes(made, case, paralegal.marked)
    var supplies = print_supplies(printing_list_in(made))
    for document in case.draft.documents() {
      supplies.texts["Tab {case.register.tab_of(document.id)}"] = paralegal.texts[document.id]
    }

    for at, name in names {
      var clerk = copy clerks[at]
      sheet = sheet_in(made, name)
      if sheet is some(page) {
        clerk.follow(page, sizes_met(case, at), edit supplies)
        expect_returns(page, case, at, paralegal.marked)
      }

      is_outside = case.holders[at].due() is :outside
      if not is_outside or sheet is not none {
        clerk.read_contents(contents_in(made, case.holders[at].due()))
      }

      // An outside holder who gets no new contents list has to have the current titles already.
      due = case.draft.documents()
        .filter(each => not (is_outside and paralegal.marked.has(each.id)))
      shelved = clerk.shelf.values().flat_map(binder => binder.items)
      expect shelved.count(item => item.starts_with("Tab")) == due.size
      for document in due {
        tab = "Tab {case.register.tab_of(document.id)}"
        expect clerk.texts[tab] == supplies.texts[tab]
        expect shelved.any(item => item.starts_with("{tab}, {document.title}"))
      }

      if rng.below(3) == 0 {
        clerks[at] = clerk
        paralegal.record_update(at)
      }
    }

    expect supplies.copies.all((_, left) => left == 0) and supplies.binders == 0
  }
}

// Returns the tabs of the documents that are marked now, such as "Tab 3".
fn marked_tabs(paralegal: Paralegal) -> List<Text> {
  tabs = paralegal.app.case.register.tabs
  paralegal.marked.keys().filter_map(id => tabs.get(id).map(tab => "Tab {tab}"))
}

test "an outsider is checked or asked for whatever marked paper any sheet could have given them" (
  seed: u64,
) {
  var rng = random.new(seed), paralegal = Paralegal(["Judge"], 3)
  paralegal.switch_set(0)

  // The tabs that he had when he was last recorded, and those that his sheets have had since.
  var recorded = Set<Text>(), offered = Set<Text>()
  for _ in 0..40 {
    paralegal.do_anything(edit rng)
    if rng.below(3) == 0 {
      paralegal.issue()
      if paralegal.app.preview.to_dos[0] is some(to_do) {
        inserts = tasks_in(to_do.sheet.text(), under: "MOVE")
          .filter_map(task => task.strip_prefix("+ ").map(item => "{label(item)}"))
        offered.extend(inserts)
      }

      if rng.below(4) == 0 {
        paralegal.record_everyone()
        case = paralegal.app.case.value
        due = case.draft.documents().filter(document => not paralegal.marked.has(document.id))
        recorded = Set.of(due.map(document => "Tab {case.register.tab_of(document.id)}"))
        offered.clear()
        expect paralegal.app.preview.to_dos == [none]
      }
    }

    to_do = paralegal.app.preview.to_dos[0]?.summary else "up to date"
    for tab in marked_tabs(paralegal) {
      if recorded.has(tab) {
        expect to_do.contains("to return")
      } else if offered.has(tab) {
        expect to_do.starts_with("CHECK")
      }
    }
  }
}
