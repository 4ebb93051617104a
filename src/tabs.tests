// Numbers each edition in turn, and returns the last one's tabs.
fn numbered(editions: [Str]) -> Text {
  var register = Register.new(), shown = ""
  for edition in editions {
    ids = edition.words().map(word => DocumentId(Int(word[0])))
    register.number_newcomers(ids)
    shown = ids.map(id => "{register.tab_of(id)}").join(" ")
  }

  shown
}

expect numbered(["a b c"]) == "1 2 3"
expect numbered(["a b", "w a x y b z"]) == "0.1 1 1.1 1.2 2 3"
expect numbered(["a b", "a x y b", "a p x q y r b"]) == "1 1.0.1 1.1 1.1.1 1.2 1.3 2"

test "a pulled document's number isn't given out again, and comes back with it" {
  expect numbered(["a b c", "a x c"]) == "1 1.1 3"
  expect numbered(["a b c", "a b", "a b x"]) == "1 2 4"
  expect numbered(["a b", "a x b", "a b", "a y b"]) == "1 1.2 2"
  expect numbered(["a b", "b", "b a"]) == "2 1"
}

test "among documents that have moved, a newcomer follows the one in front of it" {
  expect numbered(["a b c", "c x y a b z"]) == "3 3.1 3.2 1 2 4"
}

type Change = add(u8) | pull(u8) | issue

test "while nothing moves, the tabs are in order and none is printed for two documents" (
  changes: List<Change>,
) {
  var register = Register.new(), ids = List<DocumentId>(), printed = Map<Text, DocumentId>()
  for turn, change in changes + [:issue] {
    match change {
      :add(place) => ids.insert(place % (ids.size + 1), DocumentId(turn))
      :pull(place) => if not ids.is_empty() { _ = ids.remove(place % ids.size) }
      :issue => {
        register.number_newcomers(ids)
        expect ids.map(id => copy register.tab_of(id).parts).is_sorted()
        for id in ids {
          expect printed.get_or_insert("{register.tab_of(id)}", id) == id
        }
      }
    }
  }
}

test "a tab reads back as it's printed" (tab: Tab) { expect Tab.read("{tab}") == tab }

test "other text isn't a tab" {
  expect Tab.read(each("", "0", "1.0", "1.", "-1", "2a")) is none
}
