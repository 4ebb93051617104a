// What's printed for outside holders, and what they're asked to return.
import server/scenarios { HostProcess, power_loss, read_file, set_disk_fault, wait, write_file }
import ../main { scene }
import ../reading { tasks_in }
import ../sketch { ann_and_judge, case_of, sketch_of }
import ./window {
  files_in_folder, open_case, open_saved, press, printed, quit, row_with, saved_case, screen,
}

// Opens a case whose first edition isn't printed yet. Its one holder, Judge, is outside.
fn case_with_a_judge() -> HostProcess {
  var case = case_of(["1 2*"])
  case.add_holder("Judge") catch _ { panic("there's only one holder") }
  open_saved(case)
}

test "an outside holder's sheet goes in a file of its own, which is never replaced" with scenarios {
  scene(() => {
    program = case_with_a_judge()
    press(program, "p", "Print edition-1.txt and edition-1-outside.txt from")
    text = printed("edition-1-outside.txt")
    expect text.contains("sheet for Judge") and not printed("edition-1.txt").contains("sheet for")

    // A file with one of the team's names doesn't count, whatever it has.
    write_file("ames/edition-1-outside.txt", "Sent on Monday")
    write_file("ames/edition-1-2.txt", text)
    for _ in 0..2 {
      program.type_text("p")
      wait(1s)
      expect screen(program).contains("Print edition-1.txt and edition-1-outside-2.txt from")
    }

    expect printed("edition-1-outside.txt") == "Sent on Monday"
    expect printed("edition-1-outside-2.txt") == text
  })
}

test "an outsider whose set has nothing gets an empty binder, and reads no names" with scenarios {
  scene(() => {
    program = open_case()
    press(program, "sWork product\raMemo\r10\rw2aJudge\rpy", "and edition-1-outside.txt")
    outside = printed("edition-1-outside.txt")
    [contents, sheet] = outside.split('\x0c').list() else panic("Judge has a sheet")
    expect contents.ends_with("\n\nVOLUME 1 (0 sheets)\n")
    expect tasks_in(sheet) == [
      "Start Volume 1 in an empty binder for 500 sheets",
      "Put the contents list for the outside set of edition 1 in the front pocket of Volume 1",
    ]

    expect not outside.contains("Memo") and not outside.contains("Work product")
  })
}

test "whatever fails, an outside file is of a saved edition, and p finishes the job"
    with scenarios {
  scene(() => {
    program = case_with_a_judge()
    simulate(() => {
      program.type_text("vaReply\r2\rpyq")
      _ = program.wait_for_exit(1m)
    })

    power_loss()
    if saved_case().editions.size == 2 {
      press(open_case(), "p", "Print edition-2.txt and edition-2-outside.txt from")
    } else {
      expect read_file("ames/edition-2-outside.txt") is none
    }
  })
}

// Prints edition 1, and records that Ann and Judge both have it. The Holders screen is showing, and
// Judge is selected.
fn both_sets_handed_out() -> HostProcess {
  program = open_saved(ann_and_judge("A 1:10 2:10* 3:10 | B 4:10* 5:10* | C 6:10"))
  press(program, "2jp", "Print edition-1.txt and edition-1-outside.txt from")
  press(program, "Ay", "up to date")
  program
}

test "an outside holder sits out an edition that only changes the team's set" with scenarios {
  scene(() => {
    program = both_sets_handed_out()
    press(program, "1jjjjjjjjaNotes\r10\rpy", "Print edition-2.txt from")
    expect printed("edition-2.txt").contains("1 x Tab 5.1, Notes (10 pages) - team only")
    expect read_file("ames/edition-2-outside.txt") is none

    press(program, "2Ay1kkkkkkaReply\r10\rpy", "Print edition-3.txt and edition-3-outside.txt")
    expect saved_case().holders.map(holder => holder.edition else 0) == [2, 1]
    expect printed("edition-3.txt").contains("right after Tab 2:\n    + Tab 2.1, Reply")
    outside = printed("edition-3-outside.txt")
    expect outside.contains("right after Tab 1:\n    + Tab 2.1, Reply")
    expect outside.contains("This turns the outside set of edition 1, of ")
    expect outside.contains("into the outside\nset of edition 3.")
  })
}

test "a holder who's switched gets a sheet in their new set's file, with no new edition"
    with scenarios {
  scene(() => {
    program = both_sets_handed_out()
    if each(true, false) {
      press(program, "kop", "Print edition-1-2.txt and edition-1-outside-2.txt from")
      expect printed("edition-1-outside-2.txt").contains("sheet for Ann")
      expect not printed("edition-1-2.txt").contains("sheet for")
    } else {
      press(program, "op", "Print edition-1-2.txt from")
      expect printed("edition-1-2.txt").contains("sheet for Judge")
      expect read_file("ames/edition-1-outside-2.txt") is none
    }

    expect saved_case().editions.size == 1
  })
}

test "switched holders' sets are saved under their old names, and print the same when reopened"
    with scenarios {
  scene(() => {
    program = open_case()
    press(program, "aLease\r10\raMemo\r10\rw2aAnn\roaJudge\raExpert\rpy", "Print edition-1.txt")
    both = "Print edition-1-2.txt and edition-1-outside-2.txt from"
    press(program, "Ayokkop", both)
    quit(program)

    saved = printed("case.json")
    expect saved.contains(`"title":"Lease","pages":10,"version":1}`)
    expect saved.contains(`"title":"Memo","pages":10,"version":1,"restriction":"team_only"}`)
    holders = [
      `{"name":"Ann","edition":1,"due_set":"outside"}`,
      `{"name":"Judge","edition":1,"due_set":"outside","held_set":"outside"}`,
      `{"name":"Expert","edition":1,"held_set":"outside"}`,
    ]

    expect saved.contains(`"holders":[` + holders.join(",") + "]")

    // Any write would fail on a full disk.
    files = files_in_folder()
    again = open_case()
    set_disk_fault(:full, optional: true)
    press(again, "p", both)
    quit(again)
    expect printed("case.json") == saved and files_in_folder() == files
  })
}

test "a marked document is asked for as its holder knows it, even once it's pulled" with scenarios {
  scene(() => {
    program = open_case()
    press(program, "sA\raOne\r10\raMemo\r10\raThree\r10\r2aAnn\raJudge\ropy", "Print edition-1")
    press(program, "Ay1kwe\x15Weak points\rr\x1512\rpy", "Print edition-2")
    memo = "\n[ ] Volume 1: Tab 2, Memo (10 pages)\n\n"
    expect printed("edition-2.txt").contains("discard them{memo}")
    expect printed("edition-2.txt").contains("+ Tab 2, Weak points, version 2 (12 pages)")
    press(program, "2", "1 to return")

    press(program, "1xpy", "Print edition-3")
    expect printed("edition-3.txt").contains("discard them{memo}")
    for outside in [printed("edition-2-outside.txt"), printed("edition-3-outside.txt")] {
      expect outside.contains("send them back to us{memo}FINISH")
      expect not outside.contains("Weak points")
    }

    quit(program)
    again = open_case()
    press(again, "2", "1 to return")
    press(again, "1R\r", "Weak points")
    quit(again)
    expect sketch_of(saved_case().draft) == "2:12* A 1:10 3:10"
  })
}

test "an outsider whose last sheet gave them something that's now marked has to be checked"
    with scenarios {
  scene(() => {
    program = open_case()
    press(program, "aLease\r10\r2aJudge\ropy", "Print edition-1.txt")
    press(program, "Ay1aCross outline\r10\rpy", "Print edition-2.txt")
    press(program, "wpy", "Print edition-3.txt and edition-3-outside.txt")
    expect printed("edition-3.txt")
      .contains("For: Judge\n\nIN ALL\n[ ] 1 outside contents list\n[ ] 1 update sheet\n\x0c")

    outside = printed("edition-3-outside.txt")
    expect ["Cross outline", "Tab 2", "edition 2"].all(words => not outside.contains(words))
    expect outside.ends_with("""
      Check your contents list first, and stop if it isn't for the outside set
      of edition 1.

      FINISH
      [ ] Put the contents list for the outside set of edition 3 in the front
          pocket of Volume 1
      [ ] Discard the contents list for the outside set of edition 1

      """)

    press(program, "2", "CHECK, no documents to handle")
    expect screen(program).contains("Tab 2 from edition 2")
    expect screen(program).contains("record the edition that they really hold")
    if each(true, false) {
      press(program, "\rj\r", "1 to return")
    } else {
      press(program, "A", "1 holder has, or may have, something to return.")
      press(program, "y", "edition 3 up to date")
    }

    expect not screen(program).contains("CHECK")
  })
}

test "an outsider who's checked returns what's recorded, and isn't told of the rest"
    with scenarios {
  scene(() => {
    program = open_case()
    press(program, "aLease\r10\raMemo\r10\r2aJudge\ropy", "Print edition-1.txt")
    press(program, "Ay1aNotes\r10\rpy", "Print edition-2.txt")
    press(program, "wkw2py", "Print edition-3.txt and edition-3-outside.txt")
    expect row_with(program, "Judge") == "Judge outside edition 1 CHECK, 1 to return"
    expect screen(program).contains("Tab 3 from edition 2")
    press(program, "A", "1 holder has, or may have, something to return.")

    outside = printed("edition-3-outside.txt")
    [_, sheet] = outside.split('\x0c').list() else panic("Judge has a sheet")
    expect tasks_in(sheet, under: "RETURN") == ["Volume 1: Tab 2, Memo (10 pages)"]
    expect sheet.ends_with("[ ] Send back the contents list for the outside set of edition 1\n")
    expect not outside.contains("Notes") and not outside.contains("Tab 3")
  })
}
