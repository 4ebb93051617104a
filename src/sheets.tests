import ./outline { Audience }
import ./sketch { case_of, outline_of }
import ./updates

// Returns the sheet for someone who holds the first of these editions.
pub fn sheet_for(
  editions: [Str],
  capacity: Int = 500,
  draft: Str? = none,
  from: Audience = :team,
  to: Audience = :team,
) -> Text {
  var case = case_of(editions)
  if draft is some(sketch) { case.set_draft(outline_of(sketch)) }
  case.draft.capacity = capacity
  case.add_holder("Ann") catch _ { panic("there's only one holder") }
  if case.holders[0].due() != from { case.switch_set(0) }
  case.record_edition(0, 1)
  if from != to { case.switch_set(0) }
  update = updates.for_holders(case)[0] else return "nothing to do"
  sheet(case, case.current_register(), update).text()
}

test "a sheet says what to pull, move and insert" {
  expect sheet_for(["A 1 2 B 3 4 5 | 6 7:9 8", "B 3 9:4 4 5 A 1 2 | 8 6"]) == """
    Trial binder
    Update sheet for Ann
    ==========================================================================
    This turns edition 1, of 2027-01-09, into edition 2.
    Check your contents list first, and stop if it isn't for edition 1.
    "Through" takes in all that lies between, whatever its tab numbers.

    PULL these, with their tabs, and discard them
    [ ] Volume 2: Tab 7, Paper 7 (9 pages)

    LIFT OUT these, with their tabs, and set each aside in its order
    [ ] Volume 1: divider "A" through Tab 2 (2 documents)
    [ ] Volume 2: Tab 8, Paper 8 (1 page)

    MOVE AND INSERT, in this order
    [ ] Insert in Volume 1, right after Tab 3:
        + Tab 3.1, Paper 9 (4 pages)
    [ ] Move divider "A" through Tab 2 to Volume 1, right after Tab 5
    [ ] Move Tab 8 to Volume 2, at the front

    FINISH
    [ ] Put the contents list for edition 2 in the front pocket of Volume 1
    [ ] Discard the contents list for edition 1

    """
}

test "a sheet says what to do with the binders themselves" {
  expect sheet_for(["1 | 2 3", "1 2 3"]).contains("""
    [ ] Put away Volume 1, which is now empty
    [ ] Relabel Volume 2 as Volume 1
    """)
  expect sheet_for(["1", "1 | 2"]).contains("Start Volume 2 in an empty binder for 500 sheets")
  expect not sheet_for(["1"], capacity: each(250, 750)).contains("BINDERS")
}

test "a holder who skipped an edition does nothing that it would have undone" {
  text = sheet_for(["1 2", "2 3 1", "1 2"])
  expect text.contains("into edition 3") and not text.contains("Tab")
}

expect sheet_for(["1 2"]) == "nothing to do"

fn outside_sheet(editions: [Str]) -> Text { sheet_for(editions, from: :outside, to: :outside) }

test "an outside holder has nothing to do while only the team's set changes" {
  expect outside_sheet(["A 1 2*", "B 3* | A 2* 1 4* C"]) == "nothing to do"
  expect sheet_for(["1"], capacity: 800, from: :outside, to: :outside) == "nothing to do"
  expect outside_sheet(["A 1 2* 3", "A 1 2* | 3"]).contains("Start Volume 2")
}

test "the fewest moves go by the holder's own set" {
  editions: List<Str> = ["A 1 2* 3* 4* 5 6", "A 5 6 1 2* 3* 4*"]
  expect sheet_for(editions).contains("Move Tab 5 through Tab 6 to")
  expect outside_sheet(editions).lines()[3..].join("\n") == """
    This turns the outside set of edition 1, of 2027-01-09, into the outside
    set of edition 2.
    Check your contents list first, and stop if it isn't for the outside set
    of edition 1.

    LIFT OUT these, with their tabs, and set each aside in its order
    [ ] Volume 1: Tab 1, Paper 1 (1 page)

    MOVE AND INSERT, in this order
    [ ] Move Tab 1 to Volume 1, right after Tab 6

    FINISH
    [ ] Put the contents list for the outside set of edition 2 in the front
        pocket of Volume 1
    [ ] Discard the contents list for the outside set of edition 1
    """
}

test "someone who has the other set changes their contents list, even if nothing is marked" {
  expect sheet_for(["A 1"], to: :outside).contains("Discard the contents list for the team's set")
  expect sheet_for(["A 1"], from: :outside).contains("Discard the contents list for the outside")
}

test "someone who joins the team gets what their set left out" {
  expect sheet_for(["A 1 2* 3 | B 4* 5* | C 6"], from: :outside).lines()[3..].join("\n") == """
    This turns the outside set of edition 1, of 2027-01-09, into the team's
    set of edition 1.
    Check your contents list first, and stop if it isn't for the outside set
    of edition 1.

    BINDERS, going by the labels they came with
    [ ] Relabel Volume 2 as Volume 3
    [ ] Start Volume 2 in an empty binder for 500 sheets

    MOVE AND INSERT, in this order
    [ ] Insert in Volume 1, right after Tab 1:
        + Tab 2, Paper 2 (1 page)
    [ ] Insert in Volume 2, at the front:
        + divider "B"
        + Tab 4, Paper 4 (1 page)
        + Tab 5, Paper 5 (1 page)

    FINISH
    [ ] Put the contents list for the team's set of edition 1 in the front
        pocket of Volume 1
    [ ] Discard the contents list for the outside set of edition 1
    """
}

test "someone who leaves the team returns its documents, and moves none" {
  expect sheet_for(["A 1 2* 3 | B 4* 5* | C 6"], to: :outside).lines()[3..].join("\n") == """
    This turns the team's set of edition 1, of 2027-01-09, into the outside
    set of edition 1.
    Check your contents list first, and stop if it isn't for the team's set of
    edition 1.

    RETURN these, with their tabs: take them out and send them back to us
    [ ] Volume 1: Tab 2, Paper 2 (1 page)
    [ ] Volume 2: Tab 4, Paper 4 (1 page)
    [ ] Volume 2: Tab 5, Paper 5 (1 page)

    PULL these, with their tabs, and discard them
    [ ] Volume 2: divider "B"

    BINDERS, going by the labels they came with
    [ ] Put away Volume 2, which is now empty
    [ ] Relabel Volume 3 as Volume 2

    FINISH
    [ ] Put the contents list for the outside set of edition 1 in the front
        pocket of Volume 1
    [ ] Send back the contents list for the team's set of edition 1
    """
}

test "what's returned goes by today's marks, and the team returns nothing" {
  // Document 1 was marked as it was pulled, and 2 was cleared before it was.
  editions: List<Str> = ["1 2* 3", "1* 2 3"]
  expect sheet_for(editions, draft: "3", to: :outside).contains("""
    send them back to us
    [ ] Volume 1: Tab 1, Paper 1 (1 page)

    PULL these, with their tabs, and discard them
    [ ] Volume 1: Tab 2, Paper 2 (1 page)
    """)
  expect not sheet_for(editions, draft: "3", from: each(:team, :outside)).contains("RETURN")
}

test "the old contents list is sent back only along with a document" {
  expect outside_sheet(["1 2", "1 2*"])
    .ends_with("[ ] Send back the contents list for the outside set of edition 1\n")
  expect outside_sheet(["1 2 3*", "1"])
    .ends_with("[ ] Discard the contents list for the outside set of edition 1\n")
}
