// A case: its outline as it stands, the editions that were issued, and who holds which.
import json { Json }
import time
import ./fields { Name, Refusal, name_key }
import ./outline { Audience, Document, DocumentId, Outline, Row }
import ./outsiders { need_of }
import ./tabs { Register, keeps_tabs }
import ./versions { are_in_order, is_current, is_new_version, last_issued, was_issued }

pub data Edition { date: time.Date, outline: Outline }

pub data Holder {
  name: Name,
  // Editions are numbered from 1. Someone who has no binders yet has none.
  edition: Int? = none,
  // These are as case.json has them, so read them by `due` and `held`. The team's set is none,
  // which isn't saved, so an older case.json needn't be written again.
  due_set: Audience? = none,
  held_set: Audience? = none,
}

// Returns which set they should have.
pub fn Holder.due(self) -> Audience { @due_set else :team }

// Returns which set of their edition they do have.
pub fn Holder.held(self) -> Audience { @held_set else :team }

pub type Case {
  pub title: Name = "Trial binder",
  pub draft: Outline = Outline.new(),
  pub readonly register: Register = Register.new(),
  pub readonly editions: List<Frozen<Edition>> = [],
  pub readonly holders: List<Holder> = [],
  // The pulled documents as they left the outline, with any changes that were never issued.
  pub readonly set_aside: List<Document> = [],
}
  claim every edition in @editions { edition.outline.fits() },
    "has an edition that doesn't fit its binders"
  claim every edition in @editions { has_tabs(edition.outline.rows, @register) },
    "has an issued document with no tab"
  claim every holder in @holders {
    if holder.edition is some(number) { 1 <= number <= @editions.size }
  },
    "has a holder of an edition that was never issued"

  // What has gone out on paper is never rewritten.
  claim every method {
    keeps_tabs(old @register, @register) and (old @editions).is_prefix_of(@editions)
  }

pub Case is Json { is_saved = true }

spec fn has_tabs(rows: [Row], register: Register) -> Bool {
  every row in rows {
    if row is :item(:document(document)) { register.tabs.has(document.id) }
  }
}

pub spec fn keeps_documents(before: Case, after: Case) -> Bool {
  every document: Document {
    if before.register.tabs.has(document.id)
        and (before.set_aside.has(document) or before.draft.rows.has(:item(:document(document)))) {
      after.draft.has_document(document.id) or after.set_aside.has(document)
    }
  }
}

pub fn Case.new() -> Case { Case {} }

pub fn Case.edition(self, number: Int) -> read Edition { @editions[number - 1].value }

// Replaces the outline, and sets aside each document that has a tab and isn't in the new one.
pub fn Case.set_draft(edit self, take draft: Outline) {
  claim @draft == draft
  claim every document: Document {
    @set_aside.has(document)
      == (((old @set_aside).has(document) or (old @draft).rows.has(:item(:document(document))))
        and @register.tabs.has(document.id)
        and not draft.has_document(document.id))
  }

  present = draft.ids()
  @set_aside = (@set_aside + @draft.documents()).filter(
    document => @register.tabs.has(document.id) and not present.has(document.id)
  )
  @draft = draft
}

// Whether the outline differs from the latest edition.
pub fn Case.has_changes(self) -> Bool {
  not (@editions.last() is some(latest) and latest.outline == @draft)
}

// The edition that the outline is, or will be when it's issued.
pub fn Case.current_number(self) -> Int {
  @editions.size + if @has_changes() { 1 } else { 0 }
}

// Returns the tabs as they'd be if the outline were issued now. Until then a newcomer's may change.
pub fn Case.current_register(self) -> Register {
  claim keeps_tabs(@register, result) and has_tabs(@draft.rows, result)

  var register = copy @register
  register.number_newcomers(@draft.documents().map(document => document.id))
  register
}

// Makes the outline an edition, unless it's the latest one already.
pub fn Case.issue(edit self, date: time.Date) {
  claim succeeds == old @draft.fits()
  claim if succeeds {
    @editions.last() is some(latest) and latest.outline == old @draft
  }

  claim if fails { identical(self, old self) }

  if @draft.first_too_thick() is some(number) {
    fail Refusal { reason: "Volume {number} is too thick for its binder." }
  }

  if not @has_changes() { return }
  @register = @current_register()
  @editions.push(Frozen.of(Edition { date, outline: @draft }))
}

pub fn Case.unused_id(self) -> DocumentId {
  claim not @register.tabs.has(result) and not @draft.has_document(result)

  ids = @register.tabs.keys() + @draft.documents().map(document => document.id)
  highest = ids.map(id => Int(id)).max() else 0
  if highest.checked_add(1) is some(next) { return DocumentId(next) }

  // A case.json can have any ids, and their order means nothing.
  taken = Set.of(ids)
  var free = 1
  while taken.has(DocumentId(free)) { free += 1 }

  DocumentId(free)
}

// However often a document is revised between two editions, that's one new version.
pub fn Case.next_version(self, id: DocumentId) -> Int {
  claim if succeeds and are_in_order(@editions) { is_new_version(id, result, @editions) }

  issued = last_issued(@editions).get(id)?.version else 0
  issued.checked_add(1)
    else fail Refusal { reason: "Its version can't go any higher, so add it as a new document." }
}

// Returns the documents that were issued and aren't in the outline now.
pub fn Case.pulled(self) -> List<Document> {
  present = @draft.ids()
  @kept_copies().values().filter(document => not present.has(document.id))
}

// This copy is the one that was set aside. An older case.json has none, so there it was issued.
pub spec fn is_kept_copy(
  document: Document,
  set_aside: [Document],
  editions: [Frozen<Edition>],
) -> Bool {
  set_aside.has(document)
    or was_issued(document, editions)
      and is_current(document, editions)
      and every other in set_aside { other.id != document.id }
}

// Returns each document that has a tab, as it would be restored.
pub fn Case.kept_copies(self) -> Map<DocumentId, Document> {
  claim if are_in_order(@editions) {
    every id, document in result {
      document.id == id and is_kept_copy(document, @set_aside, @editions)
    }
  }

  var copies = last_issued(@editions)
  for at, aside in @set_aside {
    invariant if are_in_order(@editions) {
      every id, document in copies {
        document.id == id and is_kept_copy(document, @set_aside[..at], @editions)
      }
    }

    copies[aside.id] = aside
  }

  copies
}

pub spec fn Case.is_marked(self, id: DocumentId) -> Bool {
  @draft.is_marked(id)
    or any document in @set_aside { document.id == id and document.restriction is not none }
}

// Returns the documents that are marked now, whether they're in the outline or pulled.
pub fn Case.marked_ids(self) -> Set<DocumentId> {
  claim every id: DocumentId { result.has(id) == @is_marked(id) }

  marked = (@draft.documents() + @set_aside).filter(document => document.is_marked())
  Set.of(marked.map(document => document.id))
}

pub fn Case.add_holder(edit self, take name: Name) {
  if @holders.any(holder => name_key(holder.name) == name_key(name)) {
    fail Refusal { reason: "There's already a holder with that name." }
  }

  has_marks = @draft.documents().any(document => document.is_marked())
  @holders.push(Holder { name, due_set: if has_marks { :outside } else { none } })
}

pub fn Case.remove_holder(edit self, at: Size) {
  require at < @holders.size

  @holders.remove(at)
}

pub fn Case.switch_set(edit self, at: Size) {
  require at < @holders.size

  @holders[at].due_set = match @holders[at].due() {
    :team => :outside
    :outside => none
  }
}

// Returns the documents in the binders that are recorded for a holder.
pub fn Case.ids_held_by(self, holder: Holder) -> Set<DocumentId> {
  require if holder.edition is some(number) { 1 <= number <= @editions.size }
  claim every id: DocumentId {
    result.has(id)
      == (holder.edition is some(number) and @editions[number - 1].outline.gives(holder.held(), id))
  }

  Set.of(@edition(holder.edition else return Set()).outline.ids_for(holder.held()))
}

pub fn Case.record_edition(edit self, at: Size, edition: Int?) {
  require at < @holders.size
  require if edition is some(number) { 1 <= number <= @editions.size }

  @holders[at].edition = edition
  @holders[at].held_set = if edition is none { none } else { @holders[at].due_set }
}

// An outside holder who needed no sheet still has the contents list with the old edition's number.
pub fn Case.record_latest_for_all(edit self) {
  require not @editions.is_empty()

  latest = @editions.size
  for at in 0..@holders.size {
    holder = @holders[at]
    if holder.due() is :team or need_of(self, holder, @edition(latest).outline) is :sheet(_) {
      @record_edition(at, latest)
    }
  }
}
