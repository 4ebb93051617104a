// These tests run the real main on a simulated machine, where waiting takes no time.
import sim
import server/scenarios {
  HostProcess, becomes_true, main_host, power_loss, read_file, remove_file, run_command,
  set_disk_fault, start_command, wait, write_file,
}
import ./cases { Case }
import ./reading { index_in }
import ./sketch { case_of, outline_of, sketch_of }
import ./scenes/window { case_with_a_holder, open_case, press, printed, quit, saved_case, screen }

pub fn scene(story: fn()) { scenarios.run(main, autostart: false, story) }

test "of two windows that open a case at once, one is refused" with scenarios {
  scene(() => {
    programs = [
      start_command("ames", has_terminal: true),
      start_command("ames", has_terminal: true),
    ]
    wait(1s)
    expect programs.count(program => program.exit_code() == 1) == 1
    expect programs.count(program => screen(program).contains("VOLUME 1")) == 1
  })
}

test "a file that isn't a case is left alone" with scenarios {
  scene(() => {
    write_file("ames/case.json", "shopping list")
    result = run_command("ames")
    expect result.exit_code == 1 and result.stderr.contains("isn't a valid case")
    expect read_file("ames/case.json") == "shopping list"
  })
}

test "a case that was edited to give two printings one version is left alone" with scenarios {
  scene(() => {
    saved = json.encode(case_of(["1:5", "1:6"]))
    write_file("ames/case.json", saved)
    result = run_command("ames")
    expect result.exit_code == 1 and result.stderr.contains("version is reused")
    expect read_file("ames/case.json") == saved
  })
}

test "it says so if there's no terminal" with scenarios {
  scene(() => {
    result = run_command("ames")
    expect result.exit_code == 1 and result.stderr.contains("can't use the terminal")
  })
}

test "a case.json from before an edition was printed can't give out its tab again" with scenarios {
  scene(() => {
    write_file("ames/case.json", json.encode(case_of(["1 2"])))
    write_file("ames/edition-2.txt", "Tab 1.1, Reply")
    program = start_command("ames", has_terminal: true)
    program.type_text("jaSubpoena\r4\rpyq")
    _ = program.wait_for_exit(2s)
    expect read_file("ames/edition-2.txt") == "Tab 1.1, Reply"
    expect saved_case().editions.size == 1 and program.exit_code() == 1
  })
}

test "a case opens if, and only if, it knows every edition in its folder" with scenarios {
  scene(() => {
    program = open_case()
    var backups: List<Text?> = [none]
    for number in 1..=3 {
      press(program, "aLetter\r1\rpy", "Print edition-{number}.txt")
      backups.push(read_file("ames/case.json"))
    }

    program.type_text("q")
    expect program.wait_for_exit(2s) == 0

    // Any of the editions' files may have been thrown away, and other files may look like them.
    known = each(0..=3)
    if backups[known] is some(text) {
      write_file("ames/case.json", text)
    } else {
      remove_file("ames/case.json")
    }

    var knows_all = true
    for number in 1..=3 {
      if each(true, false) {
        remove_file("ames/edition-{number}.txt")
      } else if number > known {
        knows_all = false
      }
    }

    for name in [
      "edition-9.pdf", "edition-9 old.txt", "edition-09.txt", "edition-9-1.txt", "9.txt",
      "edition-9-2-outside.txt", "edition-9-outside-1.txt", "edition-9-outside-outside.txt",
    ] {
      write_file("ames/{name}", "notes")
    }

    again = start_command("ames", has_terminal: true)
    again.type_text("q")
    expect again.wait_for_exit(2s) == if knows_all { 0 } else { 1 }
    expect again.terminal_output().contains("VOLUME 1") == knows_all
    expect read_file("ames/case.json") == backups[known]
  })
}

test "a folder that has only a second printing, or an outside one, isn't opened" with scenarios {
  scene(() => {
    name = each("edition-1-2.txt", "edition-1-outside.txt", "edition-1-outside-2.txt")
    write_file("ames/{name}", "Tab 1, Complaint")
    result = run_command("ames")
    expect result.exit_code == 1 and result.stderr.contains("edition 1 was printed")
  })
}

// The program wrote these two files before it had marks or an outside set.
fn older_case() -> Text {
  `{"title":"Trial binder","draft":{"rows":["volume",{"item":{"divider":"A"}},{"item":{"docum`
    + `ent":{"id":1,"title":"One","pages":1,"version":1}}}],"capacity":500},"register":[[1,"1"],[`
    + `2,"2"]],"editions":[{"date":"2027-01-09","outline":{"rows":["volume",{"item":{"divider":"A`
    + `"}},{"item":{"document":{"id":1,"title":"One","pages":1,"version":1}}},{"item":{"document"`
    + `:{"id":2,"title":"Two","pages":2,"version":1}}}],"capacity":500}},{"date":"2027-01-09","ou`
    + `tline":{"rows":["volume",{"item":{"divider":"A"}},{"item":{"document":{"id":1,"title":"One`
    + `","pages":1,"version":1}}}],"capacity":500}}],"holders":[{"name":"Ann"},{"name":"Bo","edit`
    + `ion":1}],"set_aside":[{"id":2,"title":"Two","pages":2,"version":1}]}`
}

const older_printing = """
  Trial binder
  Printing list for edition 2
  ==========================================================================
  For: Ann; Bo

  PRINT, on one side, with a tab for each document
  [ ] 1 x divider "A"
  [ ] 1 x Tab 1, One (1 page)

  IN ALL
  [ ] 1 page
  [ ] 1 tab
  [ ] 1 divider
  [ ] 1 empty binder
  [ ] 2 contents lists
  [ ] 2 update sheets
  \x0cTrial binder
  Contents of edition 2
  ==========================================================================

  VOLUME 1 (3 sheets)
    A
      Tab 1      One (1 page)
  \x0cTrial binder
  Update sheet for Ann
  ==========================================================================
  This makes up a new set of edition 2.

  BINDERS
  [ ] Start Volume 1 in an empty binder for 500 sheets

  MOVE AND INSERT, in this order
  [ ] Insert in Volume 1, at the front:
      + divider "A"
      + Tab 1, One (1 page)

  FINISH
  [ ] Put the contents list for edition 2 in the front pocket of Volume 1
  \x0cTrial binder
  Update sheet for Bo
  ==========================================================================
  This turns edition 1, of 2027-01-09, into edition 2.
  Check your contents list first, and stop if it isn't for edition 1.

  PULL these, with their tabs, and discard them
  [ ] Volume 1: Tab 2, Two (2 pages)

  FINISH
  [ ] Put the contents list for edition 2 in the front pocket of Volume 1
  [ ] Discard the contents list for edition 1

  """

// Returns an older program's file, with an index at the end of its contents list.
fn with_index(printing: Str, lines: [Text]) -> Text {
  var pages = printing.split('\x0c').map(page => "{page}")
  pages[1].add("\nINDEX BY TAB\n" + lines.map(line => "    {line}\n").join(""))
  pages.join("\x0c")
}

test "an older case prints as it did but for the index, and isn't saved again" with scenarios {
  scene(() => {
    write_file("ames/case.json", older_case())
    lines: List<Text> = ["Tab 1      One - Volume 1, A", "Tab 2      Two - withdrawn in edition 2"]
    write_file("ames/edition-2.txt", with_index(older_printing, lines))
    program = open_case()
    set_disk_fault(:full, optional: true)
    press(program, "p", "Print edition-2.txt from")
    quit(program)
    expect read_file("ames/case.json") == older_case()
  })
}

// Opens a case whose first edition isn't printed yet. Its one holder, Judge, is outside.
fn case_with_a_judge() -> HostProcess {
  var case = case_of(["1 2*"])
  case.add_holder("Judge") catch _ { panic("there's only one holder") }
  write_file("ames/case.json", json.encode(case))
  open_case()
}

test "an outside holder's sheet goes in a file of its own, which is never replaced" with scenarios {
  scene(() => {
    program = case_with_a_judge()
    press(program, "p", "Print edition-1.txt and edition-1-outside.txt from")
    text = printed("edition-1-outside.txt")
    expect text.contains("sheet for Judge") and not printed("edition-1.txt").contains("sheet for")

    // A file with one of the team's names doesn't count, whatever it has.
    write_file("ames/edition-1-outside.txt", "Sent on Monday")
    write_file("ames/edition-1-2.txt", text)
    for _ in 0..2 {
      program.type_text("p")
      wait(1s)
      expect screen(program).contains("Print edition-1.txt and edition-1-outside-2.txt from")
    }

    expect printed("edition-1-outside.txt") == "Sent on Monday"
    expect printed("edition-1-outside-2.txt") == text
  })
}

test "whatever fails, an outside file is of a saved edition, and p finishes the job"
    with scenarios {
  scene(() => {
    program = case_with_a_judge()
    simulate(() => {
      program.type_text("vaReply\r2\rpyq")
      _ = program.wait_for_exit(1m)
    })

    power_loss()
    if saved_case().editions.size == 2 {
      press(open_case(), "p", "Print edition-2.txt and edition-2-outside.txt from")
    } else {
      expect read_file("ames/edition-2-outside.txt") is none
    }
  })
}

// Prints the ticket's first case, and records that Ann, on the team, and Judge both have it. The
// Holders screen is showing, and Judge is selected.
fn ann_and_judge() -> HostProcess {
  var case = Case()
  case.draft = outline_of("A 1:10 2:10* 3:10 | B 4:10* 5:10* | C 6:10")
  write_file("ames/case.json", json.encode(case))
  program = open_case()
  press(program, "2aAnn\roaJudge\rpy", "Print edition-1.txt and edition-1-outside.txt from")
  press(program, "Ay", "up to date")
  program
}

test "an outside holder sits out an edition that only changes the team's set" with scenarios {
  scene(() => {
    program = ann_and_judge()
    press(program, "1jjjjjjjjaNotes\r10\rpy", "Print edition-2.txt from")
    expect printed("edition-2.txt").contains("1 x Tab 5.1, Notes (10 pages) - team only")
    expect read_file("ames/edition-2-outside.txt") is none

    press(program, "2Ay1kkkkkkaReply\r10\rpy", "Print edition-3.txt and edition-3-outside.txt")
    expect saved_case().holders.map(holder => holder.edition else 0) == [2, 1]
    expect printed("edition-3.txt").contains("right after Tab 2:\n    + Tab 2.1, Reply")
    outside = printed("edition-3-outside.txt")
    expect outside.contains("right after Tab 1:\n    + Tab 2.1, Reply")
    expect outside.contains("This turns the outside set of edition 1, of ")
    expect outside.contains("into the outside\nset of edition 3.")
  })
}

test "a holder who's switched gets a sheet in their new set's file, with no new edition"
    with scenarios {
  scene(() => {
    program = ann_and_judge()
    if each(true, false) {
      press(program, "kop", "Print edition-1-2.txt and edition-1-outside-2.txt from")
      expect printed("edition-1-outside-2.txt").contains("sheet for Ann")
      expect not printed("edition-1-2.txt").contains("sheet for")
    } else {
      press(program, "op", "Print edition-1-2.txt from")
      expect printed("edition-1-2.txt").contains("sheet for Judge")
      expect read_file("ames/edition-1-outside-2.txt") is none
    }

    expect saved_case().editions.size == 1
  })
}

test "a marked document is asked for as its holder knows it, even once it's pulled" with scenarios {
  scene(() => {
    program = open_case()
    press(program, "sA\raOne\r10\raMemo\r10\raThree\r10\r2aAnn\raJudge\ropy", "Print edition-1")
    press(program, "Ay1kwe\x15Weak points\rr\x1512\rpy", "Print edition-2")
    memo = "\n[ ] Volume 1: Tab 2, Memo (10 pages)\n\n"
    expect printed("edition-2.txt").contains("discard them{memo}")
    expect printed("edition-2.txt").contains("+ Tab 2, Weak points, version 2 (12 pages)")
    press(program, "2", "1 to return")

    press(program, "1xpy", "Print edition-3")
    expect printed("edition-3.txt").contains("discard them{memo}")
    for outside in [printed("edition-2-outside.txt"), printed("edition-3-outside.txt")] {
      expect outside.contains("send them back to us{memo}FINISH")
      expect not outside.contains("Weak points")
    }

    quit(program)
    again = open_case()
    press(again, "2", "1 to return")
    press(again, "1R\r", "Weak points")
    quit(again)
    expect sketch_of(saved_case().draft) == "2:12* A 1:10 3:10"
  })
}

const home = "\x1b[H"

const second_index: List<Text> = [
  "Tab 1      Complaint - Volume 1, Pleadings",
  "Tab 2      Answer - withdrawn in edition 2",
  "Tab 3      Lease - Volume 1, Pleadings",
  "Tab 4      Photos - Volume 2, Exhibits",
  "Tab 5      Survey - Volume 2, Exhibits",
]

test "the index follows each tab as it's moved, withdrawn and restored" with scenarios {
  scene(() => {
    program = open_case()
    press(program, "sPleadings\raComplaint\r10\raAnswer\r10\r", "Answer")
    press(program, "vsExhibits\raLease\r10\raPhotos\r10\r2aAnn\rpy", "Print edition-1.txt")
    expect index_in(printed("edition-1.txt")) == [
      "Tab 1      Complaint - Volume 1, Pleadings",
      "Tab 2      Answer - Volume 1, Pleadings",
      "Tab 3      Lease - Volume 2, Exhibits",
      "Tab 4      Photos - Volume 2, Exhibits",
    ]

    press(program, "Ay1aSurvey\r10\r{home}jjjx{home}jjjjjKKKjr\rpy", "Print edition-2.txt")
    expect index_in(printed("edition-2.txt")) == second_index
    expect not printed("edition-2.txt").contains("RETURN")
    expect printed("edition-2.txt").ends_with("[ ] Discard the contents list for edition 1\n")

    var lines = copy second_index
    press(program, "jjje\x15Roof photos\r", "Roof photos")
    press(program, "xaDraft\r10\r", "Draft")
    press(program, "xpy", "Print edition-3.txt")
    lines[3] = "Tab 4      Photos - withdrawn in edition 3"
    expect index_in(printed("edition-3.txt")) == lines

    press(program, "R\rpy", "Print edition-4.txt")
    lines[1] = "Tab 2      Answer - Volume 2, Exhibits"
    expect index_in(printed("edition-4.txt")) == lines

    press(program, "xpy", "Print edition-5.txt")
    lines[1] = "Tab 2      Answer - withdrawn in edition 5"
    expect index_in(printed("edition-5.txt")) == lines
  })
}

// The program wrote these two files for the second of those editions, before it had an index.
fn case_before_indexes() -> Text {
  `{"title":"Trial binder","draft":{"rows":["volume",{"item":{"divider":"Pleadings"}},{"item"`
    + `:{"document":{"id":3,"title":"Lease","pages":10,"version":1}}},{"item":{"document":{"id":1`
    + `,"title":"Complaint","pages":10,"version":2}}},"volume",{"item":{"divider":"Exhibits"}},{"`
    + `item":{"document":{"id":4,"title":"Photos","pages":10,"version":1}}},{"item":{"document":{`
    + `"id":5,"title":"Survey","pages":10,"version":1}}}],"capacity":500},"register":[[1,"1"],[2,`
    + `"2"],[3,"3"],[4,"4"],[5,"5"]],"editions":[{"date":"2027-01-09","outline":{"rows":["volume"`
    + `,{"item":{"divider":"Pleadings"}},{"item":{"document":{"id":1,"title":"Complaint","pages":`
    + `10,"version":1}}},{"item":{"document":{"id":2,"title":"Answer","pages":10,"version":1}}},"`
    + `volume",{"item":{"divider":"Exhibits"}},{"item":{"document":{"id":3,"title":"Lease","pages`
    + `":10,"version":1}}},{"item":{"document":{"id":4,"title":"Photos","pages":10,"version":1}}}`
    + `],"capacity":500}},{"date":"2027-01-09","outline":{"rows":["volume",{"item":{"divider":"Pl`
    + `eadings"}},{"item":{"document":{"id":3,"title":"Lease","pages":10,"version":1}}},{"item":{`
    + `"document":{"id":1,"title":"Complaint","pages":10,"version":2}}},"volume",{"item":{"divide`
    + `r":"Exhibits"}},{"item":{"document":{"id":4,"title":"Photos","pages":10,"version":1}}},{"i`
    + `tem":{"document":{"id":5,"title":"Survey","pages":10,"version":1}}}],"capacity":500}}],"ho`
    + `lders":[{"name":"Ann","edition":1}],"set_aside":[{"id":2,"title":"Answer","pages":10,"vers`
    + `ion":1}]}`
}

const printing_before_indexes = """
  Trial binder
  Printing list for edition 2
  ==========================================================================
  For: Ann

  PRINT, on one side, with a tab for each document
  [ ] 1 x Tab 1, Complaint, version 2 (10 pages)
  [ ] 1 x Tab 5, Survey (10 pages)

  IN ALL
  [ ] 20 pages
  [ ] 2 tabs
  [ ] 1 contents list
  [ ] 1 update sheet
  \x0cTrial binder
  Contents of edition 2
  ==========================================================================

  VOLUME 1 (23 sheets)
    Pleadings
      Tab 3      Lease (10 pages)
      Tab 1      Complaint, version 2 (10 pages)

  VOLUME 2 (23 sheets)
    Exhibits
      Tab 4      Photos (10 pages)
      Tab 5      Survey (10 pages)
  \x0cTrial binder
  Update sheet for Ann
  ==========================================================================
  This turns edition 1, of 2027-01-09, into edition 2.
  Check your contents list first, and stop if it isn't for edition 1.

  PULL these, with their tabs, and discard them
  [ ] Volume 1: Tab 1, Complaint (10 pages)
  [ ] Volume 1: Tab 2, Answer (10 pages)

  LIFT OUT these, with their tabs, and set each aside in its order
  [ ] Volume 2: Tab 3, Lease (10 pages)

  MOVE AND INSERT, in this order
  [ ] Move Tab 3 to Volume 1, right after divider "Pleadings"
  [ ] Insert in Volume 1, right after Tab 3:
      + Tab 1, Complaint, version 2 (10 pages)
  [ ] Insert in Volume 2, right after Tab 4:
      + Tab 5, Survey (10 pages)

  FINISH
  [ ] Put the contents list for edition 2 in the front pocket of Volume 1
  [ ] Discard the contents list for edition 1

  """

test "an edition from before there were indexes gets one, under the next free name" with scenarios {
  scene(() => {
    write_file("ames/case.json", case_before_indexes())
    write_file("ames/edition-2.txt", printing_before_indexes)
    program = open_case()
    press(program, "p", "Print edition-2-2.txt from")
    quit(program)
    expect printed("case.json") == case_before_indexes()
    expect printed("edition-2.txt") == printing_before_indexes
    expect printed("edition-2-2.txt") == with_index(printing_before_indexes, second_index)
  })
}

test "the outside index doesn't name what was pulled before its section was marked" with scenarios {
  scene(() => {
    program = open_case()
    press(program, "sExhibits\raLease\r10\rsWork product\raCross outline\r10\r", "Cross outline")
    press(program, "aWhy Smith is lying\r10\r2aAnn\rpy", "Print edition-1.txt")
    press(program, "1xpy", "Print edition-2.txt")
    press(program, "kw2aJudge\rpy", "Print edition-3.txt and edition-3-outside.txt")
    expect index_in(printed("edition-3.txt"))[2]
      == "Tab 3      Why Smith is lying - withdrawn in edition 2"
    outside = printed("edition-3-outside.txt")
    expect not outside.contains("Smith")
    expect outside.contains("""
      INDEX BY TAB
          Tab 1      Lease - Volume 1, Exhibits
          Tab 3      withdrawn in edition 2
      \x0c
      """)
  })
}

test "an outsider's sheet names what they're to pull, and their index doesn't" with scenarios {
  scene(() => {
    program = open_case()
    press(program, "aLease\r10\raMemo\r10\r2aJudge\ropy", "Print edition-1.txt")
    press(program, "Ay1xpy", "Print edition-2.txt and edition-2-outside.txt")
    outside = printed("edition-2-outside.txt")
    expect outside.contains("discard them\n[ ] Volume 1: Tab 2, Memo (10 pages)\n")
    expect outside.contains("\n    Tab 2      withdrawn in edition 2\n")

    press(program, "2Ay1R\rwpy", "Print edition-3.txt from")
    press(program, "2", "up to date")
    expect not screen(program).contains("CHECK") and read_file("ames/edition-3-outside.txt") is none
  })
}

test "an outsider whose last sheet gave them something that's now marked has to be checked"
    with scenarios {
  scene(() => {
    program = open_case()
    press(program, "aLease\r10\r2aJudge\ropy", "Print edition-1.txt")
    press(program, "Ay1aCross outline\r10\rpy", "Print edition-2.txt")
    press(program, "wpy", "Print edition-3.txt and edition-3-outside.txt")
    expect printed("edition-3.txt")
      .contains("For: Judge\n\nIN ALL\n[ ] 1 outside contents list\n[ ] 1 update sheet\n\x0c")

    outside = printed("edition-3-outside.txt")
    expect ["Cross outline", "Tab 2", "edition 2"].all(words => not outside.contains(words))
    expect outside.ends_with("""
      Check your contents list first, and stop if it isn't for the outside set
      of edition 1.

      FINISH
      [ ] Put the contents list for the outside set of edition 3 in the front
          pocket of Volume 1
      [ ] Discard the contents list for the outside set of edition 1

      """)

    press(program, "2", "CHECK, no documents to handle")
    expect screen(program).contains("Tab 2 from edition 2")
    expect screen(program).contains("record the edition that they really hold")
    if each(true, false) {
      press(program, "\rj\r", "1 to return")
    } else {
      press(program, "A", "1 holder has, or may have, something to return.")
      press(program, "y", "edition 3 up to date")
    }

    expect not screen(program).contains("CHECK")
  })
}

test "documents are added to a case whose saved id is the largest there is" with scenarios {
  scene(() => {
    first = open_case()
    press(first, "aLease\r10\r", "10 pp")
    quit(first)
    write_file("ames/case.json", printed("case.json").replace(`"id":1`, `"id":9223372036854775807`))

    program = open_case()
    press(program, "jaPhotos\r11\r", "11 pp")
    press(program, "aSurvey\r12\rpy", "Print edition-1.txt")
    expect index_in(printed("edition-1.txt")) == [
      "Tab 1      Lease - Volume 1",
      "Tab 2      Photos - Volume 1",
      "Tab 3      Survey - Volume 1",
    ]

    quit(program)
    press(open_case(), "", "Survey")
  })
}
