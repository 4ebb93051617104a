import ./app { App, Prompt, Question }
import ./cases { Case }

fn invisible_chars() -> List<Char> {
  var found = List<Char>()
  for code in u32(0)..0x11_0000 {
    if Char.of(code) is some(char) and unicode.is_default_ignorable(char) { found.push(char) }
  }

  found
}

fn is_refused(state: App, question: Question, typed: Str) -> Bool {
  var after = copy state
  after.submit(Prompt { question, typed })
  after.dialog is some(:prompt(asked)) and not asked.problem.is_empty()
}

test "no invisible character makes a name, or tells two sections or two holders apart" {
  var state = App(Case())
  state.submit(Prompt { question: :new_holder, typed: "Ann Lee" })
  for typed in ["Ann Lee", "Other"] { state.submit(Prompt { question: :new_section, typed }) }

  question: Question = each(:new_section, :rename, :new_holder)
  for mark in invisible_chars() {
    for typed in ["{mark}", "{mark} {mark}", "{mark}Ann Lee", "An{mark}n Lee", "Ann {mark} Lee"] {
      expect is_refused(state, question, typed)
    }

    expect not is_refused(state, question, "Ann Le{mark}")
  }
}

test "any text is a name or is refused" (typed: Text) {
  name = parse_name(typed) catch _ { return }
  expect parse_name(name) == name and name_key(name) == name_key(typed)
}
