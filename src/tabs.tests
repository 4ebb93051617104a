import random

// Numbers each edition in turn, and returns the last one's tabs. The first documents of the
// alphabet may have tabs from an older case.
fn numbered(editions: [Str], older: Str = "") -> Text {
  entries = List.filled_by(older.words().count(), at => {
    (DocumentId(Int('a') + at), Tab.read(older.words().list()[at]) else panic("it's a tab"))
  })

  var register = Register.from_stand_in(entries) else panic("they differ"), shown = ""
  for edition in editions {
    ids = edition.words().map(word => DocumentId(Int(word[0])))
    register.number_newcomers(ids)
    shown = ids.map(id => "{register.tab_of(id)}").join(" ")
  }

  shown
}

expect numbered(["a b c"]) == "1 2 3"
expect numbered(["a b", "w a x y b z"]) == "0.1 1 1.1 1.2 2 3"
expect numbered(["a b", "a x y b", "a p x q y r b"]) == "1 1.0.99 1.1 1.1.1 1.2 1.3 2"

test "a pulled document's number isn't given out again, and comes back with it" {
  expect numbered(["a b c", "a x c"]) == "1 1.1 3"
  expect numbered(["a b c", "a b", "a b x"]) == "1 2 4"
  expect numbered(["a b", "a x b", "a b", "a y b"]) == "1 1.2 2"
  expect numbered(["a b", "b", "b a"]) == "2 1"
}

test "among documents that have moved, a newcomer follows the one in front of it" {
  expect numbered(["a b c", "c x y a b z"]) == "3 3.1 3.2 1 2 4"
}

test "a section that's kept newest first counts down from 99" {
  editions: List<Str> = ["a b", "a c b", "a d c b", "a e d c b", "a f g e d c b", "a f g e d h c b"]
  expect numbered(editions[..4]) == "1 1.0.98 1.0.99 1.1 2"
  expect numbered(editions) == "1 1.0.96 1.0.97 1.0.98 1.0.99 1.0.100 1.1 2"
  expect numbered(["a", "b a", "c b a", "d c b a"]) == "0.0.98 0.0.99 0.1 1"
  expect numbered(["x a b c"], older: "0.0.1 0.1 1") == "0.0.0.99 0.0.1 0.1 1"
}

test "counting down passes over the numbers of pulled documents" {
  expect numbered(["a x y b"], older: "1 1.1 1.0.99 1.0.97") == "1 1.0.96 1.0.98 1.1"
}

test "newcomers count down only if there's an ending for each of them" {
  expect numbered(["a x y b"], older: "1.0.96 1.1") == "1.0.96 1.0.98 1.0.99 1.1"
  expect numbered(["a w x y z b"], older: "1.0.96 1.1") == "1.0.96 1.0.97 1.0.98 1.0.99 1.0.100 1.1"
  expect numbered(["a x y z b"], older: "1 1.0.3") == "1 1.0.1 1.0.2 1.0.2.1 1.0.3"
}

test "a newcomer after the largest number that a part can be gets another part" {
  most = Size.largest()
  expect numbered([each("a b x", "b x a")], older: "1 {most}").contains("{most} {most}.1")
}

test "a hundred editions of newest first need only three parts" {
  var register = Register.new(), ids: List<DocumentId> = [DocumentId(0), DocumentId(1)]
  register.number_newcomers(ids)
  for id in 2..102 {
    ids.insert(1, DocumentId(id))
    register.number_newcomers(ids)
  }

  expect register.tabs.all((_, tab) => tab.parts.size <= 3)
}

// A plain version, which numbers a whole run of newcomers the lowest way, and then raises it.
fn plainly_numbered(ids: [DocumentId], take tabs: Map<DocumentId, Tab>) -> Map<DocumentId, Tab> {
  for start, first in ids {
    if tabs.has(first) { continue }
    count = ids[start..].find_where(id => tabs.has(id)) else ids.size - start
    low = if start == 0 { List<Size>() } else { tabs[ids[start - 1]].parts }
    high = ceiling(low, ids.get(start + count).map(id => copy tabs[id]))
    used = Map.of_pairs(tabs.map((id, tab) => (tab, id)))
    var run: List<Tab> = [unused_between(low, high, used)]
    for at in 1..count { run.push(unused_between(run[at - 1].parts, high, used)) }

    stem = copy run[0].parts[..run[0].parts.size - 1]
    free = List
      .filled_by(99, at => Tab { parts: stem + [at + 1] })
      .filter(tab => low < tab.parts and is_below(tab, high) and not used.has(tab))
    if stem.size >= 2 and stem.last() == 0 and free.size >= count {
      run = copy free.last_items(count)
    }

    for at, tab in run { tabs[ids[start + at]] = tab }
  }

  tabs
}

test "newcomers get the plain version's numbers, whatever is added, pulled or moved" (seed: u64) {
  var rng = random.new(seed), register = Register.new(), ids = List<DocumentId>(), next = 0
  for _ in 0..10 {
    for _ in 0..3 {
      // Most changes are near the front, where the numbers soon get crowded.
      place = rng.below(min(ids.size, if rng.below(4) == 0 { 200 } else { 2 }) + 1)
      if place < ids.size and rng.below(3) == 0 {
        id = ids.remove(place)
        if rng.below(2) == 0 { ids.insert(rng.below(ids.size + 1), id) }
        continue
      }

      for _ in 0..=rng.below(if rng.below(6) == 0 { 110 } else { 3 }) {
        ids.insert(place, DocumentId(next))
        next += 1
      }
    }

    expected = plainly_numbered(ids, register.tabs)
    register.number_newcomers(ids)
    expect register.tabs == expected
  }
}

type Change = add(u8) | pull(u8) | issue

test "while nothing moves, the tabs are in order and none is printed for two documents" (
  changes: List<Change>,
) {
  var register = Register.new(), ids = List<DocumentId>(), printed = Map<Text, DocumentId>()
  for turn, change in changes + [:issue] {
    match change {
      :add(place) => ids.insert(place % (ids.size + 1), DocumentId(turn))
      :pull(place) => if not ids.is_empty() { _ = ids.remove(place % ids.size) }
      :issue => {
        register.number_newcomers(ids)
        expect ids.map(id => copy register.tab_of(id).parts).is_sorted()
        for id in ids {
          expect printed.get_or_insert("{register.tab_of(id)}", id) == id
        }
      }
    }
  }
}

test "a tab reads back as it's printed" (tab: Tab) { expect Tab.read("{tab}") == tab }

test "other text isn't a tab" {
  expect Tab.read(each("", "0", "1.0", "1.", "-1", "2a")) is none
}
