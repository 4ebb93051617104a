// From the keys to the screen and the printed file, for a holder on the team.
import server/scenarios { wait }
import ../main { scene }
import ../reading { tasks_in }
import ./window { open_case, press, printed, quit, row_with, screen }

test "the README's first case runs as it's shown" with scenarios {
  scene(() => {
    program = open_case()
    press(program, "sPleadings\raComplaint\r12\raAnswer\r8\raPretrial Order\r31\r", "31 pp")
    press(program, "2aAnn\rpy", "Print edition-1.txt")
    press(program, "Ay1KKaWitness List\r2\rpy", "Print edition-2.txt")
    quit(program)
    expect printed("edition-2.txt").contains("""
      LIFT OUT these, with their tabs, and set each aside in its order
      [ ] Volume 1: Tab 3, Pretrial Order (31 pages)

      MOVE AND INSERT, in this order
      [ ] Move Tab 3 to Volume 1, right after divider "Pleadings"
      [ ] Insert in Volume 1, right after Tab 3:
          + Tab 3.1, Witness List (2 pages)
      """)
  })
}

test "a key that doesn't apply says why, and changes nothing" with scenarios {
  scene(() => {
    first = open_case()
    press(first, "sExhibits\raLease\r10\r2aAnn\r", "Update sheet for Ann")
    quit(first)
    saved = printed("case.json")

    program = open_case()
    press(program, "e", "Volumes are numbered in order, and have no names.")
    press(program, "x", "Volume 1 has no volume before it to join.")
    press(program, "f", "Every volume fits already.")
    press(program, "jr", "Only a document can be revised.")
    press(program, "u", "There's nothing to undo.")
    press(program, "2A", "No edition has been issued yet.")
    press(program, "aANN\r", "There's already a holder with that name.")
    expect screen(program).contains("ANN")
    wait(1s)
    expect printed("case.json") == saved
  })
}

test "renaming a section replaces its divider, and nothing else" with scenarios {
  scene(() => {
    program = open_case()
    press(program, "sExhibits\raLease\r10\r2aAnn\rpy", "Print edition-1.txt")
    press(program, "Ay1ke\x15Trial exhibits\r2py", "Print edition-2.txt")
    expect row_with(program, "Ann") == "Ann team edition 1 no documents to handle"

    [list, _, sheet] = printed("edition-2.txt").split('\x0c').list() else panic("Ann has a sheet")
    expect tasks_in(sheet, under: "PULL") == [`Volume 1: divider "Exhibits"`]
    expect tasks_in(sheet, under: "MOVE")
      == ["Insert in Volume 1, at the front:", `+ divider "Trial exhibits"`]
    expect not sheet.contains("LIFT")
    expect tasks_in(list, under: "IN ALL") == ["1 divider", "1 contents list", "1 update sheet"]
  })
}

test "thousands have commas, except in the outline's page counts" with scenarios {
  scene(() => {
    program = open_case()
    press(program, "b\x152000\raTranscript\r1500\r2aAnn\r1py", "Print edition-1.txt")
    expect screen(program).contains("1,501/2,000 sheets") and screen(program).contains("1500 pp")

    text = printed("edition-1.txt")
    expect text.contains("1 x Tab 1, Transcript (1,500 pages)")
    expect text.contains("VOLUME 1 (1,501 sheets)")
    expect text.contains("Start Volume 1 in an empty binder for 2,000 sheets")
  })
}
