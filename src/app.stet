// The state of the interface, and what the user can do to it. There are no ports here.
import time
import ./cases { Case, is_kept_copy, keeps_documents }
import ./fields { Name, Sheets, parse_name, parse_sheets }
import ./folder { Seen }
import ./outline { Document, DocumentId, Outline, Row, keeps_marks }
import ./preview { Preview }
import ./tabs { keeps_tabs }
import ./versions { follows, is_current, is_new_version, is_sound }

pub table Screen | key: Char | title: Str {
  outline        | '1'       | "1 Outline"
  holders        | '2'       | "2 Holders"
  printing_list  | '3'       | "3 Printing list"
}

// A question that's answered by typing a line.
pub type Question =
  | new_section
  | new_title
  | new_pages(title: Name)
  | rename
  | revised_pages
  | capacity
  | case_title
  | new_holder

pub data Prompt { question: Question, typed: Text, problem: Text = "" }

// Something that can't be undone.
pub type Confirmation = remove_holder | update_everyone | issue

pub type Dialog =
  | prompt(Prompt)
  | confirm(Confirmation)
  | choose_edition(selected: Size)
  | restore(pulled: Frozen<List<Document>>, selected: Size)

pub type App {
  // The whole App is copied for each key, so its large parts are frozen.
  pub readonly case: Frozen<Case>,
  pub readonly preview: Frozen<Preview>,
  pub is_saved: Bool = true,
  pub save_problem: Text? = none,
  pub seen: Seen = Seen.new(),
  // The file that has this window's work, once the case has been changed elsewhere.
  pub kept_in: Text? = none,
  // The user has asked for the packet. Before the next key, main issues any changes and writes it,
  // if the folder allows that.
  pub wants_packet: Bool = false,
  pub screen: Screen = :outline,
  // The position of the selected holder.
  pub holder: Size = 0,
  // The selected row of the outline.
  pub cursor: Size = 0,
  // The rows that are picked up, to be dropped somewhere else.
  pub picked: Set<Size> = Set(),
  undo_steps: List<Step> = [],
  redo_steps: List<Step> = [],
  pub dialog: Dialog? = none,
  // What came of the last key. The next one clears it.
  pub notice: Notice? = none,
}
  // Each document in the outline, or that restore, undo or redo can bring back, has a higher
  // version than any that was issued, or else the highest of those with the same page count.
  claim is_sound(@case.value)
  claim every step in @undo_steps { follows(step.draft.value, @case.editions) }
  claim every step in @redo_steps { follows(step.draft.value, @case.editions) }

  // A document that has a tab is never lost: it leaves the outline only to be set aside, just as it
  // was, and stays there until it's back.
  claim every method { keeps_documents(old @case.value, @case.value) }

  // Nothing else changes the mark of a document that stays in the outline.
  claim every pub method except [toggle_marks, undo, redo] {
    keeps_marks(old @case.draft.rows, @case.draft.rows)
  }

  // What has gone out on paper is never rewritten, and undo never goes back past it.
  claim every method {
    keeps_tabs(old @case.register, @case.register)
      and (old @case.editions).is_prefix_of(@case.editions)
  }
  claim every method {
    @case.editions.size == old @case.editions.size
      or @undo_steps.is_empty() and @redo_steps.is_empty()
  }

pub data Notice { text: Text, is_problem: Bool = false }

// The outline as it was, and where the cursor was in it.
pub data Step { draft: Frozen<Outline>, cursor: Size }

pub fn App.new(take case: Case) -> App {
  proved require is_sound(case)

  App { preview: Frozen.of(Preview(case)), case: Frozen.of(case) }
}

fn App.change_case<E>(edit self, change: nonblocking fn(edit Case) fails E) {
  @case.edit_value((edit case) => change(edit case))
  @note_change()
}

// Every change to the case ends here, so that the preview is never stale.
fn App.note_change(edit self) {
  @preview = Frozen.of(Preview(@case.value))
  @is_saved = false
}

pub fn App.note_saved(edit self) {
  @is_saved = true
  @save_problem = none
}

pub fn App.refuse(edit self, reason: Str) { @notice = Notice { text: reason, is_problem: true } }

pub fn App.ask(edit self, take question: Question, typed: Str = "") {
  @dialog = :prompt(Prompt { question, typed })
}

// An answer that's refused stays in its prompt, to be corrected.
pub fn App.submit(edit self, prompt: Prompt) {
  @dialog = none
  @answer(prompt.question, prompt.typed) catch refusal {
    @dialog = :prompt(Prompt { ..prompt, problem: refusal.reason })
  }
}

fn App.answer(edit self, question: Question, typed: Str) {
  match question {
    :new_section => @add(:item(:divider(parse_name(typed))))
    :rename => {
      name = parse_name(typed)
      @change_draft((edit draft, at) => {
        draft.rename(at, name)
        at
      })
    }
    :revised_pages => @revise(parse_sheets(typed))
    :capacity => {
      sheets = parse_sheets(typed)
      @change_draft((edit draft, at) => {
        draft.capacity = sheets
        at
      })
    }
    :case_title => {
      title = parse_name(typed)
      @change_case((edit case) => case.title = title)
    }
    :new_holder => {
      name = parse_name(typed)
      @change_case((edit case) => case.add_holder(name))
      @holder = @case.holders.size - 1
    }
    :new_title => @ask(:new_pages(parse_name(typed)))
    :new_pages(title) => {
      id = @case.unused_id()
      mark = @case.draft.mark_for_newcomer(@cursor)
      @add(:item(:document(Document { id, title, pages: parse_sheets(typed), restriction: mark })))
    }
  }
}

fn App.revise(edit self, pages: Sheets) {
  claim if succeeds {
    @case.draft.rows.get(@cursor) is some(:item(:document(revised)))
      and is_new_version(revised.id, revised.version, @case.editions)
  } else {
    identical(self, old self)
  }

  :item(:document(document)) = @case.draft.rows[@cursor] else panic("only a document is revised")
  var draft = copy @case.draft
  draft.revise(@cursor, pages, @case.next_version(document.id))
  @take_step(draft, @cursor)
}

pub fn App.add_volume(edit self) {
  @add(:volume) catch _ { panic("only a name can be refused") }
}

fn App.add(edit self, row: Row) {
  proved require if row is :item(:document(document)) { is_current(document, @case.editions) }

  var draft = copy @case.draft
  draft.insert_after(@cursor, row)
  @take_step(draft, @cursor + 1)
}

// `change` gets the cursor, and returns its new row.
fn App.change_draft<E>(edit self, change: fn(edit Outline, Size) -> Size fails E) {
  var draft = copy @case.draft
  cursor = change(edit draft, @cursor)
  @take_step(draft, cursor)
}

// Every change to the outline goes through here.
fn App.take_step(edit self, take draft: Outline, cursor: Size) {
  proved require follows(draft, @case.editions)
  claim @case.draft == old draft

  if draft != @case.draft {
    @undo_steps.push(@current_step())
    @redo_steps.clear()
  }

  @go_to(Step { draft: Frozen.of(draft), cursor })
}

fn App.current_step(self) -> Step { Step { draft: Frozen.of(@case.draft), cursor: @cursor } }

fn App.go_to(edit self, step: Step) {
  proved require follows(step.draft.value, @case.editions)

  @case.edit_value((edit case) => case.set_draft(step.draft.value))
  @note_change()
  @cursor = step.cursor
  @picked.clear()
}

pub fn App.undo(edit self) {
  step = @undo_steps.pop() else return @refuse("There's nothing to undo.")
  @redo_steps.push(@current_step())
  @go_to(step)
}

pub fn App.redo(edit self) {
  step = @redo_steps.pop() else return @refuse("There's nothing to redo.")
  @undo_steps.push(@current_step())
  @go_to(step)
}

pub fn App.move_up(edit self) {
  @change_draft((edit draft, at) => draft.move_up(at)) catch refusal { @refuse(refusal.reason) }
}

pub fn App.move_down(edit self) {
  @change_draft((edit draft, at) => draft.move_down(at)) catch refusal { @refuse(refusal.reason) }
}

// Picks up the selected document, section or volume's contents, or puts them back.
pub fn App.toggle_pick(edit self) {
  members = Set.of(@case.draft.family(@cursor).filter(at => @case.draft.rows[at] is :item(_)))
  @picked = if @picked.has_all(members) {
    @picked.difference(members)
  } else {
    @picked.union(members)
  }
}

pub fn App.drop_picked(edit self) {
  if @picked.is_empty() { return @refuse("Pick something up with Space first.") }
  picked = copy @picked
  @change_draft((edit draft, at) => draft.move_after(picked, at))
}

pub fn App.toggle_marks(edit self) {
  if not @picked.is_empty() {
    return @refuse("No mark was changed. Rows are picked up, so put them back first with Esc.")
  }

  if not @case.draft.family(@cursor).any(at => @case.draft.rows[at] is :item(:document(_))) {
    return @refuse("There's nothing here to mark yet, so add a document and then mark it.")
  }

  @change_draft((edit draft, at) => {
    draft.toggle_marks(at)
    at
  })
}

pub fn App.start_rename(edit self) {
  match @case.draft.rows[@cursor] {
    :volume => @refuse("Volumes are numbered in order, and have no names.")
    :item(:divider(name)) => @ask(:rename, name)
    :item(:document(document)) => @ask(:rename, document.title)
  }
}

pub fn App.start_revision(edit self) {
  :item(:document(document)) =
    @case.draft.rows[@cursor] else return @refuse("Only a document can be revised.")

  @ask(:revised_pages, "{document.pages}")
}

pub fn App.start_restore(edit self) {
  pulled = @case.pulled()
  if pulled.is_empty() {
    return @refuse("Every document that was issued is in the outline.")
  }

  @dialog = :restore(pulled: Frozen.of(pulled), selected: 0)
}

pub fn App.restore(edit self, id: DocumentId) {
  claim @case.draft.rows.get(@cursor) is some(:item(:document(restored)))
    and restored.id == id
    and is_kept_copy(restored, old @case.set_aside, @case.editions)

  @dialog = none
  document = @case.kept_copies()[id]
  @add(:item(:document(document))) catch _ { panic("only a name can be refused") }
}

pub fn App.remove(edit self) {
  @change_draft((edit draft, at) => {
    draft.remove(at)
    min(at, draft.rows.size - 1)
  }) catch refusal {
    @refuse(refusal.reason)
  }
}

pub fn App.fit(edit self) {
  if @case.draft.first_too_thick() is none { return @refuse("Every volume fits already.") }
  @change_draft((edit draft, at) => {
    selected = copy draft.rows[at]
    draft.fit()
    if selected is :volume { return min(at, draft.rows.size - 1) }
    draft.rows.find(selected) else panic("a fit keeps every item")
  })

  prove keeps_marks(old @case.draft.rows, @case.draft.rows)
  if @case.draft.first_too_thick() is some(number) {
    @refuse(
      "The document in Volume {number} is thicker than a binder. Choose bigger binders with b."
    )
  }
}

pub fn App.switch_set(edit self) {
  at = @holder
  @change_case((edit case) => case.switch_set(at))
}

pub fn App.record_edition(edit self, edition: Int?) {
  @dialog = none
  at = @holder
  @change_case((edit case) => case.record_edition(at, edition))
}

pub fn App.ask_to_update_everyone(edit self) {
  if @case.editions.is_empty() { return @refuse("No edition has been issued yet.") }
  @dialog = :confirm(:update_everyone)
}

pub fn App.confirm(edit self, action: Confirmation) {
  @dialog = none
  match action {
    :remove_holder => {
      at = @holder
      @change_case((edit case) => case.remove_holder(at))
      @holder = max(at - 1, 0)
    }
    :issue => @wants_packet = true
    :update_everyone => @change_case((edit case) => case.record_latest_for_all())
  }
}

// Only an edition is ever printed, so any changes are issued first.
pub fn App.ask_to_print(edit self) {
  if @seen.is_changed_elsewhere {
    @refuse("Nothing was issued or printed.")
  } else if @case.draft.first_too_thick() is some(number) {
    @refuse("Volume {number} is too thick to issue. In the outline, f splits it.")
  } else if @case.has_changes() {
    @dialog = :confirm(:issue)
  } else {
    @wants_packet = true
  }
}

pub fn App.issue(edit self, today: time.Date) {
  @case.edit_value((edit case) => case.issue(today))

  // An undo from here could bring back a draft that disagrees with what was just printed.
  @undo_steps.clear()
  @redo_steps.clear()
  @note_change()
}
