// Tab numbers, and the register of every one that has been issued.
import ./outline { DocumentId }

// A number such as 12, 12.1 or 12.0.1. They sort part by part, so 12.10 follows 12.9. None ends in
// 0, and so there's always room for another between any two.
pub type Tab { parts: List<Size> } where parts.last() is some(last) and last > 0

pub Tab is Shown, FromText {
  misfit = "must be a tab number, such as 12 or 12.1"

  fn text(self) -> Text { @parts.map(part => "{part}").join(".") }

  fn read(text: Str) -> Tab? {
    var parts = List<Size>()
    for digits in text.split('.') { parts.push(try Size.of(try digits.parse_digits(10))) }
    if parts.last() is none | some(0) { return none }
    Tab { parts }
  }
}

// Numbers such as 12.0.99 are given out from this ending downward.
const top_ending = 99

// Nothing is ever taken out, so a document that's pulled keeps its number.
pub type Register {
  pub readonly tabs: Map<DocumentId, Tab> = Map(),
  owners: Map<Tab, DocumentId> = Map(),
}
  claim every id, tab in @tabs { @owners.get(tab) == id }
  claim every method { keeps_tabs(old self, self) }

// Each number is saved once, beside its document's id.
pub Register is StandIn {
  rejection = "has a tab number or a document twice"

  fn stand_in(self) -> List<(DocumentId, Tab)> { @tabs.map((id, tab) => (id, tab)) }

  fn from_stand_in(take entries: List<(DocumentId, Tab)>) -> Register? {
    var register = Register.new()
    for (id, tab) in entries {
      if register.tabs.has(id) or register.owners.has(tab) { return none }
      register.tabs[id] = tab
      register.owners[tab] = id
    }

    register
  }
}

pub spec fn keeps_tabs(before: Register, after: Register) -> Bool {
  every id, tab in before.tabs { after.tabs.get(id) == tab }
}

// No number is ever on two documents, in one edition or in different ones.
pub proof fn never_reused(before: Register, after: Register, one: DocumentId, other: DocumentId) {
  require keeps_tabs(before, after), before.tabs.has(one), one != other
  claim before.tabs.get(one) != after.tabs.get(other)
}

pub fn Register.new() -> Register { Register {} }

pub fn Register.tab_of(self, id: DocumentId) -> read Tab {
  @tabs.get(id) else panic("newcomers are numbered before they're shown")
}

pub fn Register.in_tab_order(self, ids: [DocumentId]) -> List<DocumentId> {
  claim is_permutation(result, ids)

  ids.sorted_by(id => @tab_of(id).parts[..])
}

// Gives a number to each of these documents that has none. They're in the binders' order.
pub fn Register.number_newcomers(edit self, ids: [DocumentId]) {
  claim every id in ids { @tabs.has(id) }

  // For each document, the nearest number that comes after it, and how many newcomers come first.
  var following = List<Tab?>.filled(ids.size, none), waiting = List.filled(ids.size, 0)
  for at in reverse 1..ids.size {
    following[at - 1] = @tabs.get(ids[at]) else following[at]
    if not @tabs.has(ids[at]) { waiting[at - 1] = waiting[at] + 1 }
  }

  var previous = List<Size>()
  for at, id in ids {
    if not @tabs.has(id) {
      high = ceiling(previous, following[at])
      tab = leaving_room(unused_between(previous, high, @owners), high, waiting[at], @owners)
      @tabs[id] = tab
      @owners[tab] = id
    }

    previous = @tab_of(id).parts
  }
}

// Returns what a newcomer's number has to stay below. Where a move has left its neighbors out of
// sequence, it's numbered after the one in front of it. The largest whole number has no ceiling.
fn ceiling(previous: [Size], next: Tab?) -> Tab? {
  tab = try next
  if previous < tab.parts[..] { tab } else { Tab { parts: [try Size.of(previous[0] + 1)] } }
}

fn is_below(tab: Tab, high: Tab?) -> Bool {
  high is none or high is some(limit) and tab.parts < limit.parts
}

// Returns the shortest unused number above `low` and below `high`.
fn unused_between(low: [Size], high: Tab?, used: Map<Tab, DocumentId>) -> Tab {
  require if high is some(limit) { low < limit.parts[..] }
  claim not used.has(result)

  var stem = List<Size>()
  loop {
    part = low.get(stem.size) else 0
    for ending in part + 1..=Size.largest() {
      candidate = Tab { parts: stem + [ending] }
      if not is_below(candidate, high) { break }
      if not used.has(candidate) { return candidate }
    }

    stem.push(part)
  }
}

// Any number between 1 and 1.0.1 is a part longer, so a section that's kept newest first would gain
// a part with each edition. Such a number therefore gives way to the highest that still leaves one
// for each of the newcomers that are waiting behind it. If too few are free, it stays as it is.
fn leaving_room(lowest: Tab, high: Tab?, waiting: Int, used: Map<Tab, DocumentId>) -> Tab {
  claim result == lowest or not used.has(result)

  last = lowest.parts.size - 1
  if last < 2 or lowest.parts[last - 1] != 0 { return lowest }
  var passed = 0
  for ending in reverse lowest.parts[last]..=top_ending {
    candidate = Tab { parts: lowest.parts[..last] + [ending] }
    if used.has(candidate) or not is_below(candidate, high) { continue }
    if passed == waiting { return candidate }
    passed += 1
  }

  lowest
}
