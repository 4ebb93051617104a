import random
import ./sketch { outline_of, random_sketch }

fn plan_for(held: Str, wanted: Str) -> Plan {
  between(outline_of(held).volumes(), outline_of(wanted).volumes())
}

fn moved_documents(steps: Plan) -> Int {
  steps.lifts.sum(lift => lift.items.count(item => item is :document(_)))
}

test "nothing is done to binders that are right already" {
  expect plan_for("A 1 | | 2", "A 1 | | 2")
    == Plan { pulls: [], lifts: [], binders: [0, 1, 2], placements: [] }
}

test "sending the first document to the back moves only that one" {
  expect moved_documents(plan_for("1 2 3 4", "2 3 4 1")) == 1
}

test "the shorter of two sections moves, as one bundle" {
  steps = plan_for("A 1 9 2 B 3 4 5", "B 3 4 5 A 1 2")
  expect steps.lifts.map(lift => lift.items.size) == [3] and steps.placements.size == 1
}

test "dividers move, and binders are relabeled, to spare a document" {
  expect moved_documents(plan_for("1 A B C", "A B C 1")) == 0
  expect plan_for("1 | 2", "2 | 1")
    == Plan { pulls: [], lifts: [], binders: [1, 0], placements: [] }
  expect plan_for("1 2 3", "1 | 2 3").binders == [none, 0]
  expect plan_for("1 | 2 3", "1 2 3").binders == [1]
}

test "where it spares nothing, a binder keeps its label" {
  expect plan_for("1 2", "1 | 2").binders == [0, none]
  expect plan_for("1 | 2 | 3", "4 | 5 | 6").binders == [0, 1, 2]
}

test "someone with no binders inserts everything" {
  steps = between([], outline_of("A 1 | 2").volumes())
  expect steps.binders == [none, none] and steps.placements.map(step => step.items.size) == [2, 1]
}

test "the check rejects a plan that has a step missing or wrong" {
  held = outline_of("1 2 3 4 | 5").volumes()
  wanted = outline_of("3 4 1 6 | 5").volumes()
  var steps = between(held, wanted)
  match each(0..5) {
    0 => steps.pulls.clear()
    1 => steps.lifts.clear()
    2 => steps.binders.reverse()
    3 => _ = steps.placements.pop()
    else => steps.placements[0].after = none
  }

  expect not leads_to(held, steps, wanted)
}

// The slow model. Some documents can all stay if, with the others out of the way, the same
// non-empty binders are on the shelf before and after, under whatever labels.
fn shelf_of(sketch: Str, kept: [Str]) -> List<Text> {
  volumes = sketch.split('|').map(volume => volume.words().filter(word => kept.has(word)).join(" "))
  volumes.filter(volume => not volume.is_empty()).sorted()
}

fn fewest_moves(held: Str, wanted: Str) -> Int {
  common = held.words().filter(word => word[0].is_digit() and wanted.words().has(word))
  var fewest = common.size
  for subset in 0..(1 << common.size) {
    var kept = List<Str>()
    for bit, word in common {
      if ((subset >> bit) & 1) == 1 { kept.push(word) }
    }

    if shelf_of(held, kept) == shelf_of(wanted, kept) {
      fewest = min(fewest, common.size - kept.size)
    }
  }

  fewest
}

test "no other way moves fewer documents" (seed: u64) {
  var rng = random.new(seed)
  for _ in 0..5 {
    held = random_sketch(edit rng)
    wanted = random_sketch(edit rng)
    expect moved_documents(plan_for(held, wanted)) == fewest_moves(held, wanted)
  }
}
