import random
import ./cases { Case }
import ./outline { Document, thickness }
import ./preview { Hint, Preview }
import ./sketch { outline_of, random_sketch, row_of, today }
import ./updates { binders_of }

fn papers_of(items: [Item]) -> List<Paper> { items.map(item => item.paper()) }

// Carries out the steps as a holder would, and says whether that gives just what's wanted.
fn works(held: [List<Item>], steps: Plan, wanted: [List<Item>]) -> Bool {
  follow(held, steps) == wanted.map(items => papers_of(items))
}

// Returns none if a step can't be done, or if any paper is left over.
fn follow(held: [List<Item>], steps: Plan) -> List<List<Paper>>? {
  var shelf = held.map(items => papers_of(items)), table = Set<List<Paper>>()
  for (volume, item) in steps.pulls { shelf[volume].remove(try shelf[volume].find(item.paper())) }
  for lift in steps.lifts {
    bundle = papers_of(lift.items)
    start = try shelf[lift.volume].find(bundle[0])
    if shelf[lift.volume][start..].first_items(bundle.size) != bundle { return none }
    shelf[lift.volume].remove_range(start, start + bundle.size)
    table.add(bundle)
  }

  var relabeled = List<List<Paper>>()
  for binder in steps.binders {
    relabeled.push(if binder is some(volume) { replace(edit shelf[volume], []) } else { [] })
  }

  for placement in steps.placements {
    bundle = papers_of(placement.items)
    if placement.is_move and not table.swap_remove(bundle) { return none }
    edit rings = relabeled[placement.volume]
    start = if placement.after is some(item) { (try rings.find(item.paper())) + 1 } else { 0 }
    behind = rings.split_off(start)
    rings += bundle + behind
  }

  if table.is_empty() and shelf.all(left => left.is_empty()) { relabeled } else { none }
}

fn one_size(held: [List<Item>], wanted: [List<Item>]) -> Sizes {
  Sizes { rooms: held.map(_ => 500), needs: wanted.map(items => thickness(items)) }
}

// `leads_to` is proved and never runs, so every plan here is also followed by this second model.
fn checked_plan(held: [List<Item>], wanted: [List<Item>]) -> Plan {
  steps = between(held, wanted, one_size(held, wanted))
  expect works(held, steps, wanted)
  steps
}

fn plan_for(held: Str, wanted: Str) -> Plan {
  checked_plan(outline_of(held).volumes(), outline_of(wanted).volumes())
}

fn moved_documents(steps: Plan) -> Int {
  steps.lifts.sum(lift => lift.items.count(item => item is :document(_)))
}

test "nothing is done to binders that are right already" {
  expect plan_for("A 1 | | 2", "A 1 | | 2")
    == Plan { pulls: [], lifts: [], binders: [0, 1, 2], placements: [] }
}

test "sending the first document to the back moves only that one" {
  expect moved_documents(plan_for("1 2 3 4", "2 3 4 1")) == 1
}

test "the shorter of two sections moves, as one bundle" {
  steps = plan_for("A 1 9 2 B 3 4 5", "B 3 4 5 A 1 2")
  expect steps.lifts.map(lift => lift.items.size) == [3] and steps.placements.size == 1
}

test "dividers move, and binders are relabeled, to spare a document" {
  expect moved_documents(plan_for("1 A B C", "A B C 1")) == 0
  expect plan_for("1 | 2", "2 | 1")
    == Plan { pulls: [], lifts: [], binders: [1, 0], placements: [] }
  expect plan_for("1 2 3", "1 | 2 3").binders == [none, 0]
  expect plan_for("1 | 2 3", "1 2 3").binders == [1]
}

test "where it spares nothing, a binder keeps its label" {
  expect plan_for("1 2", "1 | 2").binders == [0, none]
  expect plan_for("1 | 2 | 3", "4 | 5 | 6").binders == [0, 1, 2]
}

test "someone with no binders inserts everything" {
  steps = checked_plan([], outline_of("A 1 | 2").volumes())
  expect steps.binders == [none, none] and steps.placements.map(step => step.items.size) == [2, 1]
}

test "the check rejects a plan that has a step missing or wrong" {
  held = outline_of("1 2 3 4 | 5").volumes()
  wanted = outline_of("3 4 1 6 | 5").volumes()
  var steps = between(held, wanted, one_size(held, wanted))
  match each(0..5) {
    0 => steps.pulls.clear()
    1 => steps.lifts.clear()
    2 => steps.binders.reverse()
    3 => _ = steps.placements.pop()
    else => steps.placements[0].after = none
  }

  expect not works(held, steps, wanted)
}

// The slow model. Some documents can all stay if, with the others out of the way, the same
// non-empty binders are on the shelf before and after, under whatever labels.
fn shelf_of(sketch: Str, kept: [Str]) -> List<Text> {
  volumes = sketch.split('|').map(volume => volume.words().filter(word => kept.has(word)).join(" "))
  volumes.filter(volume => not volume.is_empty()).sorted()
}

fn fewest_moves(held: Str, wanted: Str) -> Int {
  common = held.words().filter(word => word[0].is_digit() and wanted.words().has(word))
  var fewest = common.size
  for subset in 0..(1 << common.size) {
    var kept = List<Str>()
    for bit, word in common {
      if ((subset >> bit) & 1) == 1 { kept.push(word) }
    }

    if shelf_of(held, kept) == shelf_of(wanted, kept) {
      fewest = min(fewest, common.size - kept.size)
    }
  }

  fewest
}

test "no other way moves fewer documents" (seed: u64) {
  var rng = random.new(seed)
  for _ in 0..5 {
    held = random_sketch(edit rng)
    wanted = random_sketch(edit rng)
    expect moved_documents(plan_for(held, wanted)) == fewest_moves(held, wanted)
  }
}

// A second model, for cases too large to try every subset. It tries every way to give out the old
// binders, and keeps the longest run of documents that's in the same order before and after.
fn most_kept(held: [List<Document>], wanted: [List<Document>]) -> Int {
  [volume, ..] = wanted else return 0
  var most = most_kept(held, wanted[1..])
  for at, binder in held {
    kept = longest_in_common(binder, volume)
    if kept > 0 {
      most = max(most, kept + most_kept(held[..at] + held[at + 1..], wanted[1..]))
    }
  }

  most
}

fn longest_in_common(before: [Document], after: [Document]) -> Int {
  var longest = List.filled(before.size + 1, List.filled(after.size + 1, 0))
  for i, one in before {
    for j, other in after {
      longest[i + 1][j + 1] = if is_same_copy(one, other) {
        longest[i][j] + 1
      } else {
        max(longest[i][j + 1], longest[i + 1][j])
      }
    }
  }

  longest[before.size][after.size]
}

fn is_same_copy(one: Document, other: Document) -> Bool {
  Document { ..one, title: other.title } == other
}

fn documents_in(items: [Item]) -> List<Document> {
  items.filter_map(item => if item is :document(document) { document } else { none })
}

// Puts each item at a random place in one of up to six volumes.
fn deal(items: [Item], edit rng: random.Rng) -> List<List<Item>> {
  var volumes = List.filled(1 + rng.below(6), List<Item>())
  for item in items {
    edit volume = volumes[rng.below(volumes.size)]
    volume.insert(rng.below(volume.size + 1), item)
  }

  volumes
}

// Revises, renames or pulls some of the items, and carries runs of them elsewhere.
fn rework(held: [List<Item>], edit rng: random.Rng) -> List<List<Item>> {
  var volumes = held.map(items => items.filter_map(item => match (item, rng.below(16)) {
    (_, 0) => none
    (:divider(name), 1) => some(Item.divider("{name}, renamed"))
    (:document(document), 1) => :document(Document { ..document, title: "Renamed" })
    (:document(document), 2) => :document(Document { ..document, version: 2 })
    (:document(document), 3) => :document(Document { ..document, pages: 2 })
    else => item
  }))

  volumes.insert(rng.below(volumes.size + 1), [])
  for _ in 0..rng.below(20) {
    edit from = volumes[rng.below(volumes.size)]
    run = from.split_off(rng.below(from.size + 1))
    edit to = volumes[rng.below(volumes.size)]
    behind = to.split_off(rng.below(to.size + 1))
    to += run + behind
  }

  volumes
}

test "no other way moves fewer of forty documents, when some are revised or renamed" (seed: u64) {
  var rng = random.new(seed)
  rows = List.filled_by(52, at => row_of(if at < 40 { "{at}" } else { "S{at}" }))
  held = deal(rows.filter_map(row => if row is :item(item) { item } else { none }), edit rng)
  var wanted = rework(held, edit rng)
  if rng.below(3) == 0 { wanted = deal(wanted.flatten(), edit rng) }

  steps = checked_plan(held, wanted)
  (before, after) =
    (held.map(items => documents_in(items)), wanted.map(items => documents_in(items)))
  usable =
    after.flatten().count(document => before.flatten().any(had => is_same_copy(had, document)))
  expect moved_documents(steps) == usable - most_kept(before, after)
  expect documents_in(steps.pulls.map(pull => pull.1)).size == 40 - usable
}

// A third model, which knows how many sheets each held binder takes. It returns the most documents
// that can stay in binders that aren't changed, and then the most that can also stay on their
// rings.
fn most_spared(held: [(List<Item>, Int)], wanted: [List<Item>]) -> (Int, Int) {
  [volume, ..] = wanted else return (0, 0)
  var most = most_spared(held, wanted[1..])
  for at, (items, room) in held {
    kept = longest_in_common(documents_in(items), documents_in(volume))
    if kept == 0 { continue }
    rest = most_spared(held[..at] + held[at + 1..], wanted[1..])
    both = (rest.0 + if thickness(volume) <= room { kept } else { 0 }, rest.1 + kept)
    if both > most { most = both }
  }

  most
}

// Ann holds the second of two editions. Those and the outline each have a binder size of their own.
fn case_with_mixed_sizes(edit rng: random.Rng) -> Case {
  var case = Case()
  for edition in 1..=3 {
    var draft = outline_of(random_sketch(edit rng))
    draft.capacity = 14 + rng.below(10 * edition)
    draft.fit()
    case.set_draft(draft)
    if edition < 3 { case.issue(today()) }
  }

  case.add_holder("Ann")
  case.record_edition(0, case.editions.size)
  case
}

fn assumed_room(case: Case, items: [Item]) -> Int {
  sizes = case.editions.map(edition => edition.outline.capacity).sorted()
  sizes.first_where(size => size >= thickness(items)) else panic("it was issued")
}

test "no other way moves fewer documents, counting those in a changed binder" (seed: u64) {
  var rng = random.new(seed)
  for _ in 0..10 {
    case = case_with_mixed_sizes(edit rng)
    update = updates.for_holders(case)[0] else continue
    (held, wanted) = (binders_of(case, case.editions.size, :team), case.draft.volumes())
    expect works(held, update.steps, wanted)

    lifted = update.steps.lifts.flat_map(lift => papers_of(lift.items))
    var spared = 0, kept = 0
    for volume, items in wanted {
      stayers = items.count(
        item => item is :document(_) and held.flatten().has(item) and not lifted.has(item.paper())
      )
      kept += stayers
      if not update.outgrown[volume] { spared += stayers }
    }

    with_room = held.map(items => (items, assumed_room(case, items)))
    expect (spared, kept) == most_spared(with_room, wanted)

    // Sizes are no reason to depart from steps that change no binder.
    usual = checked_plan(held, wanted)
    changes = List
      .filled_by(wanted.size, at => at)
      .count(
        at => usual.binders[at] is some(binder) and with_room[binder].1 < thickness(wanted[at])
      )

    if changes == 0 { expect update.steps == usual }

    shown = Preview(case)
    for item in wanted.flatten() {
      expect (shown.hint_for(item) == Hint.move) == lifted.has(item.paper())
    }
  }
}
