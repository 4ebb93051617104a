// A user who does things at random, and knows what the program can't: each document's text. That's
// a number here, and every revision has a new one, even if its page count is the same.
import json
import random
import ./app { App, Prompt, Question }
import ./cases { Case }
import ./outline { Document, DocumentId, Row }
import ./sketch { today }

pub type Paralegal {
  pub readonly app: App = App(Case()),
  pub readonly texts: Map<DocumentId, Int> = Map(),
  // Each document as the outline last showed it, even if it has been pulled since.
  last_seen: Map<DocumentId, Document> = Map(),
  // The text and the page count that each version of a document was printed with.
  printings: Map<(DocumentId, Int), (Int, Int)> = Map(),
  // The documents that she has marked, or that began that way, whether or not they're pulled.
  pub readonly marked: Set<DocumentId> = Set(),
  // What `texts` and `marked` would be after each undo, and each redo.
  earlier: List<(Map<DocumentId, Int>, Set<DocumentId>)> = [],
  later: List<(Map<DocumentId, Int>, Set<DocumentId>)> = [],
  turn: Int = 0,
}

type Action =
  | add
  | section
  | volume
  | revise
  | rename
  | mark
  | remove
  | restore
  | up
  | down
  | resize
  | undo
  | redo
  | restart

// The actions that could leave someone with stale paper are the likeliest.
const actions: List<Action> =
  Action.all.list() + [:revise, :revise, :mark, :remove, :restore, :undo, :undo, :redo]

pub fn Paralegal.new(holders: [Str], documents: Size) -> Paralegal {
  var paralegal = Paralegal {}
  for name in holders { paralegal.answer(:new_holder, name) }
  for _ in 0..documents { paralegal.change(:add, 0) }
  paralegal
}

fn Paralegal.answer(edit self, question: Question, typed: Str) {
  @app.submit(Prompt { question, typed })
  expect @app.dialog is none
}

fn Paralegal.answer_if_asked(edit self, typed: Str) {
  if copy @app.dialog is some(:prompt(asked)) { @answer(asked.question, typed) }
}

pub fn Paralegal.do_anything(edit self, edit rng: random.Rng) {
  @app.cursor = rng.below(@app.case.draft.rows.size)
  @change(actions[rng.below(actions.size)], rng.below(6))
  for document in @app.case.draft.documents() + @app.case.pulled() {
    expect document.is_marked() == @marked.has(document.id)
  }
}

fn Paralegal.change(edit self, action: Action, choice: Size) {
  @turn += 1
  (draft, texts, marked) = (copy @app.case.draft, copy @texts, copy @marked)
  for document in draft.documents() { @last_seen[document.id] = document }
  match action {
    :add => {
      others = ids_in_section(draft.rows, @app.cursor)
      @answer(:new_pages("Paper {@turn}"), "{1 + choice}")
      @note_text(@turn)
      @note_marks(not others.is_empty() and others.all(id => @marked.has(id)))
    }
    :section => @answer(:new_section, "S{@turn}")
    :volume => @app.add_volume()
    :revise => {
      @app.start_revision()
      @answer_if_asked("{1 + choice % 2}")
      @note_text(@turn)
    }
    :rename => {
      @app.start_rename()
      @answer_if_asked("Renamed{@turn}")
    }
    :mark => {
      @app.toggle_marks()
      @note_marks(not @selected_ids().all(id => @marked.has(id)))
    }
    :remove => @app.remove()
    :restore => @restore(choice)
    :up => @app.move_up()
    :down => @app.move_down()
    :resize => @answer(:capacity, "{8 + 4 * choice}")
    :undo | :redo => return @retrace(action)
    :restart => @app = App(json.decode_saved<Case>(json.encode(@app.case.value)) catch _ {
      panic("it was just saved")
    })
  }

  if @app.case.draft != draft {
    @earlier.push((texts, marked))
    @later.clear()
  }
}

fn Paralegal.note_text(edit self, text: Int) {
  if @app.case.draft.rows[@app.cursor] is :item(:document(document)) { @texts[document.id] = text }
}

fn Paralegal.selected_ids(self) -> List<DocumentId> {
  ids_in(@app.case.draft.family(@app.cursor).map(at => copy @app.case.draft.rows[at]))
}

fn Paralegal.note_marks(edit self, is_marked: Bool) {
  ids = Set.of(@selected_ids())
  @marked = if is_marked { @marked.union(ids) } else { @marked.difference(ids) }
}

fn ids_in(rows: [Row]) -> List<DocumentId> {
  rows.filter_map(row => if row is :item(:document(document)) { document.id } else { none })
}

fn ids_in_section(rows: [Row], at: Size) -> List<DocumentId> {
  section = rows[..=at].count(row => row is :item(:divider(_)))
  ids_in(rows.split_where(row => row is :item(:divider(_)))[section])
}

// Pulling a document doesn't change it, so it comes back as it left, and with the same text.
fn Paralegal.restore(edit self, choice: Size) {
  @app.start_restore()
  some(:restore(pulled, _)) = copy @app.dialog else return
  id = pulled[choice % pulled.size].id
  @app.restore(id)
  expect pulled.all(document => document == @last_seen[document.id])
  expect @app.case.draft.rows[@app.cursor] == :item(:document(@last_seen[id]))
}

// The program decides how far back undo goes, so this would follow one that went past an edition.
fn Paralegal.retrace(edit self, action: Action) {
  @app.notice = none
  if action is :undo { @app.undo() } else { @app.redo() }
  if @app.notice is not none { return }
  if action is :undo {
    @later.push((@texts, @marked))
    (@texts, @marked) = @earlier.pop() else panic("nothing was done")
  } else {
    @earlier.push((@texts, @marked))
    (@texts, @marked) = @later.pop() else panic("nothing was undone")
  }
}

// Splits any volume that's too thick, and presses p and y.
pub fn Paralegal.issue(edit self) {
  if @app.case.draft.first_too_thick() is not none {
    @app.fit()
    @earlier.push((@texts, @marked))
  }

  @app.ask_to_print()
  if copy @app.dialog is some(:confirm(action)) {
    @app.confirm(action)
    @app.issue(today())
  }

  expect not @app.case.has_changes()
  for document in @app.case.draft.documents() {
    printing: (Int, Int) = (@texts[document.id], document.pages)
    expect @printings.get_or_insert((document.id, document.version), printing) == printing
  }
}

pub fn Paralegal.record_update(edit self, holder: Size) {
  @app.holder = holder
  @app.record_edition(@app.case.editions.size)
}

pub fn Paralegal.record_everyone(edit self) { @app.confirm(:update_everyone) }

pub fn Paralegal.switch_set(edit self, holder: Size) {
  @app.holder = holder
  @app.switch_set()
}

// Tries every run of this many steps on the outline's last row, and returns how many there were.
fn try_every_run(start: Paralegal, steps: Size) -> Int {
  if steps == 0 { return 1 }
  var runs = 0
  choices: List<(Action, Size)?> = [
    (:revise, 0),
    (:revise, 1),
    (:remove, 0),
    (:restore, 0),
    (:undo, 0),
    (:redo, 0),
    none,
  ]
  for choice in choices {
    var next = copy start
    next.app.cursor = next.app.case.draft.rows.size - 1
    if choice is some((action, number)) { next.change(action, number) } else { next.issue() }
    if next.app.case.value != start.app.case.value { runs += try_every_run(next, steps - 1) }
  }

  runs
}

test "two printings of a document never share a version, in any short run" {
  var paralegal = Paralegal([], 1)
  paralegal.issue()
  expect try_every_run(paralegal, 7) > 1000
}
