import ./packet { Packet }
import ./preview { Preview }
import ./reading { printing_list_in, sheet_in, tasks_in }
import ./sheets { sheet_for }
import ./sketch { ann_and_judge, case_of, outline_of, today }

test "a binder is changed once its volume is a sheet too thick for it" {
  expect not sheet_for(["1:400"], 750, draft: "1:400 2:98").contains("BINDERS")
  expect sheet_for(["1:400"], 750, draft: "1:400 2:99").contains("Change the binder of Volume 1")

  // A binder of the same size would be no help to an outline that's too thick to issue.
  expect not sheet_for(["1:400"], 500, draft: "1:400 2:99").contains("BINDERS")
}

test "a binder that's relabeled and changed goes by its new label" {
  expect sheet_for(["1:400 | 2"], 750, draft: "2 | 1:400 3:200").contains("""
    BINDERS, going by the labels they came with
    [ ] Relabel Volume 1 as Volume 2
    [ ] Relabel Volume 2 as Volume 1
    [ ] Change the binder that you relabeled as Volume 2 for one that holds
        750 sheets, with the same label. Skip this if it's big enough already
        for 602 sheets
    """)
}

test "a binder is changed by the thickness of the holder's own volume" {
  (held, draft) = ("A 1:300 2:100*", "A 1:300 2:100* 3:150")
  expect sheet_for([held], 800, draft).contains("big enough already for 554")
  expect not sheet_for([held], 800, draft, :outside, :outside).contains("BINDERS")
  expect sheet_for([held], 800, "{draft} 4:50", :outside, :outside).contains("already for 504")
}

// Issues the outline in binders of this size, and returns what's printed for a holder of `held`.
fn reissue(edit case: Case, sketch: Str, capacity: Int, held: Int) -> Packet {
  case.draft = outline_of(sketch)
  case.draft.capacity = capacity
  case.issue(today()) catch _ { panic("it fits") }
  case.record_edition(0, held)
  Packet(case)
}

fn sheet_for_ann(made: Packet) -> Text {
  sheet_in(made, "Ann") else panic("she has something to do")
}

// Returns Ann's steps about binders, and then the printing list's total.
fn binder_steps(made: Packet) -> List<Text> {
  tasks = tasks_in(sheet_for_ann(made)) + tasks_in(printing_list_in(made))
  tasks.filter(task => task.contains("binder"))
}

test "one thick document has a holder change only the binders that need it" {
  var case = case_of(["A 1:400 | 2:400 | 3:400"])
  case.add_holder("Ann")
  start = "Start Volume 4 in an empty binder for 800 sheets"
  change = "Change the binder of Volume 2 for one that holds 800 sheets, with the same label. "
    + "Skip this if it's big enough already"

  second = reissue(edit case, "A 1:400 | 2:400 | 3:400 | 4:700", 800, held: 1)
  expect binder_steps(second) == [start, "1 empty binder"]
  third = reissue(edit case, "A 1:400 | 2:400 5:150 | 3:400 | 4:700", 800, held: 2)
  expect binder_steps(third) == ["{change} for 552 sheets", "1 empty binder"]
  fourth = "A 1:400 | 2:400 5:150 6:100 | 3:400 | 4:700"
  expect binder_steps(reissue(edit case, fourth, 800, held: 3)).is_empty()
  expect binder_steps(reissue(edit case, fourth, 800, held: 1))
    == ["{change} for 653 sheets", start, "2 empty binders"]
}

test "bigger binders are counted only for the set that outgrows its own" {
  var case = ann_and_judge("A 1:300 2:100*")
  case.record_edition(1, 1)
  made = reissue(edit case, "A 1:300 2:100* 3:150", 800, held: 1)
  expect binder_steps(made) is [change, "1 empty binder"] and change.ends_with("for 554 sheets")
  expect made.outside_text is some(text)
    and text.contains("(453 sheets)")
    and not text.contains("BINDERS")
}

// Ann holds edition 2. Her Volume 1 has these documents in a binder for 100, and her Volume 2 has
// document 9 in one for 500.
fn small_and_big_binder(first_volume: Str) -> Case {
  var case = Case()
  case.add_holder("Ann") catch _ { panic("there's only one holder") }
  _ = reissue(edit case, first_volume, 100, held: 1)
  _ = reissue(edit case, "{first_volume} | 9:300", 500, held: 2)
  case
}

test "a big binder isn't put away while a small one is changed, if that moves more documents" {
  var case = small_and_big_binder("1:20")
  made = reissue(edit case, "1:20 9:300", 500, held: 2)
  expect tasks_in(sheet_for_ann(made)) == [
    "Volume 1: Tab 1, Paper 1 (20 pages)",
    "Put away Volume 1, which is now empty",
    "Relabel Volume 2 as Volume 1",
    "Move Tab 1 to Volume 1, at the front",
    "Put the contents list for edition 3 in the front pocket of Volume 1",
    "Discard the contents list for edition 2",
  ]
  expect not printing_list_in(made).contains("empty binder")

  case = small_and_big_binder("1:20 2:20 3:20")
  three = reissue(edit case, "1:20 2:20 3:20 9:300", 500, held: 2)
  expect Preview(case).to_dos is [some(to_do)] and to_do.summary == "3 to move"
  expect binder_steps(three).is_empty()
}

test "a volume that has merely outgrown its binder is changed in one step" {
  var case = small_and_big_binder("1:20")
  made = reissue(edit case, each("1:20 2:100 | 9:300", "1:20 2:100"), 500, held: 2)
  expect binder_steps(made) is [change, "1 empty binder"]
    and change.starts_with("Change the binder of Volume 1")
  expect not tasks_in(sheet_for_ann(made)).any(task => task.starts_with("Move"))
}
