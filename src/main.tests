// These tests run the real main on a simulated machine, where waiting takes no time.
import sim
import server/scenarios {
  HostProcess, becomes_true, main_host, power_loss, read_file, remove_file, run_command,
  set_disk_fault, start_command, wait, write_file,
}
import ./cases { Case }
import ./reading { index_in }
import ./sketch { case_of, outline_of, sketch_of }
import ./scenes/window { case_with_a_holder, open_case, press, printed, quit, saved_case, screen }

pub fn scene(story: fn()) { scenarios.run(main, autostart: false, story) }

test "of two windows that open a case at once, one is refused" with scenarios {
  scene(() => {
    programs = [
      start_command("ames", has_terminal: true),
      start_command("ames", has_terminal: true),
    ]
    wait(1s)
    expect programs.count(program => program.exit_code() == 1) == 1
    expect programs.count(program => screen(program).contains("VOLUME 1")) == 1
  })
}

test "a file that isn't a case is left alone" with scenarios {
  scene(() => {
    write_file("ames/case.json", "shopping list")
    result = run_command("ames")
    expect result.exit_code == 1 and result.stderr.contains("isn't a valid case")
    expect read_file("ames/case.json") == "shopping list"
  })
}

test "a case that was edited to give two printings one version is left alone" with scenarios {
  scene(() => {
    saved = json.encode(case_of(["1:5", "1:6"]))
    write_file("ames/case.json", saved)
    result = run_command("ames")
    expect result.exit_code == 1 and result.stderr.contains("version is reused")
    expect read_file("ames/case.json") == saved
  })
}

test "it says so if there's no terminal" with scenarios {
  scene(() => {
    result = run_command("ames")
    expect result.exit_code == 1 and result.stderr.contains("can't use the terminal")
  })
}

test "a case.json from before an edition was printed can't give out its tab again" with scenarios {
  scene(() => {
    write_file("ames/case.json", json.encode(case_of(["1 2"])))
    write_file("ames/edition-2.txt", "Tab 1.1, Reply")
    program = start_command("ames", has_terminal: true)
    program.type_text("jaSubpoena\r4\rpyq")
    _ = program.wait_for_exit(2s)
    expect read_file("ames/edition-2.txt") == "Tab 1.1, Reply"
    expect saved_case().editions.size == 1 and program.exit_code() == 1
  })
}

test "a case opens if, and only if, it knows every edition in its folder" with scenarios {
  scene(() => {
    program = open_case()
    var backups: List<Text?> = [none]
    for number in 1..=3 {
      press(program, "aLetter\r1\rpy", "Print edition-{number}.txt")
      backups.push(read_file("ames/case.json"))
    }

    program.type_text("q")
    expect program.wait_for_exit(2s) == 0

    // Any of the editions' files may have been thrown away, and other files may look like them.
    known = each(0..=3)
    if backups[known] is some(text) {
      write_file("ames/case.json", text)
    } else {
      remove_file("ames/case.json")
    }

    var knows_all = true
    for number in 1..=3 {
      if each(true, false) {
        remove_file("ames/edition-{number}.txt")
      } else if number > known {
        knows_all = false
      }
    }

    for name in [
      "edition-9.pdf", "edition-9 old.txt", "edition-09.txt", "edition-9-1.txt", "9.txt",
      "edition-9-2-outside.txt", "edition-9-outside-1.txt", "edition-9-outside-outside.txt",
    ] {
      write_file("ames/{name}", "notes")
    }

    again = start_command("ames", has_terminal: true)
    again.type_text("q")
    expect again.wait_for_exit(2s) == if knows_all { 0 } else { 1 }
    expect again.terminal_output().contains("VOLUME 1") == knows_all
    expect read_file("ames/case.json") == backups[known]
  })
}

test "a folder that has only a second printing, or an outside one, isn't opened" with scenarios {
  scene(() => {
    name = each("edition-1-2.txt", "edition-1-outside.txt", "edition-1-outside-2.txt")
    write_file("ames/{name}", "Tab 1, Complaint")
    result = run_command("ames")
    expect result.exit_code == 1 and result.stderr.contains("edition 1 was printed")
  })
}

// Opens a case whose first edition isn't printed yet. Its one holder, Judge, is outside.
fn case_with_a_judge() -> HostProcess {
  var case = case_of(["1 2*"])
  case.add_holder("Judge") catch _ { panic("there's only one holder") }
  write_file("ames/case.json", json.encode(case))
  open_case()
}

test "an outside holder's sheet goes in a file of its own, which is never replaced" with scenarios {
  scene(() => {
    program = case_with_a_judge()
    press(program, "p", "Print edition-1.txt and edition-1-outside.txt from")
    text = printed("edition-1-outside.txt")
    expect text.contains("sheet for Judge") and not printed("edition-1.txt").contains("sheet for")

    // A file with one of the team's names doesn't count, whatever it has.
    write_file("ames/edition-1-outside.txt", "Sent on Monday")
    write_file("ames/edition-1-2.txt", text)
    for _ in 0..2 {
      program.type_text("p")
      wait(1s)
      expect screen(program).contains("Print edition-1.txt and edition-1-outside-2.txt from")
    }

    expect printed("edition-1-outside.txt") == "Sent on Monday"
    expect printed("edition-1-outside-2.txt") == text
  })
}

test "whatever fails, an outside file is of a saved edition, and p finishes the job"
    with scenarios {
  scene(() => {
    program = case_with_a_judge()
    simulate(() => {
      program.type_text("vaReply\r2\rpyq")
      _ = program.wait_for_exit(1m)
    })

    power_loss()
    if saved_case().editions.size == 2 {
      press(open_case(), "p", "Print edition-2.txt and edition-2-outside.txt from")
    } else {
      expect read_file("ames/edition-2-outside.txt") is none
    }
  })
}

// Prints the ticket's first case, and records that Ann, on the team, and Judge both have it. The
// Holders screen is showing, and Judge is selected.
fn ann_and_judge() -> HostProcess {
  var case = Case()
  case.draft = outline_of("A 1:10 2:10* 3:10 | B 4:10* 5:10* | C 6:10")
  write_file("ames/case.json", json.encode(case))
  program = open_case()
  press(program, "2aAnn\roaJudge\rpy", "Print edition-1.txt and edition-1-outside.txt from")
  press(program, "Ay", "up to date")
  program
}

test "an outside holder sits out an edition that only changes the team's set" with scenarios {
  scene(() => {
    program = ann_and_judge()
    press(program, "1jjjjjjjjaNotes\r10\rpy", "Print edition-2.txt from")
    expect printed("edition-2.txt").contains("1 x Tab 5.1, Notes (10 pages) - team only")
    expect read_file("ames/edition-2-outside.txt") is none

    press(program, "2Ay1kkkkkkaReply\r10\rpy", "Print edition-3.txt and edition-3-outside.txt")
    expect saved_case().holders.map(holder => holder.edition else 0) == [2, 1]
    expect printed("edition-3.txt").contains("right after Tab 2:\n    + Tab 2.1, Reply")
    outside = printed("edition-3-outside.txt")
    expect outside.contains("right after Tab 1:\n    + Tab 2.1, Reply")
    expect outside.contains("This turns the outside set of edition 1, of ")
    expect outside.contains("into the outside\nset of edition 3.")
  })
}

test "a holder who's switched gets a sheet in their new set's file, with no new edition"
    with scenarios {
  scene(() => {
    program = ann_and_judge()
    if each(true, false) {
      press(program, "kop", "Print edition-1-2.txt and edition-1-outside-2.txt from")
      expect printed("edition-1-outside-2.txt").contains("sheet for Ann")
      expect not printed("edition-1-2.txt").contains("sheet for")
    } else {
      press(program, "op", "Print edition-1-2.txt from")
      expect printed("edition-1-2.txt").contains("sheet for Judge")
      expect read_file("ames/edition-1-outside-2.txt") is none
    }

    expect saved_case().editions.size == 1
  })
}

test "a marked document is asked for as its holder knows it, even once it's pulled" with scenarios {
  scene(() => {
    program = open_case()
    press(program, "sA\raOne\r10\raMemo\r10\raThree\r10\r2aAnn\raJudge\ropy", "Print edition-1")
    press(program, "Ay1kwe\x15Weak points\rr\x1512\rpy", "Print edition-2")
    memo = "\n[ ] Volume 1: Tab 2, Memo (10 pages)\n\n"
    expect printed("edition-2.txt").contains("discard them{memo}")
    expect printed("edition-2.txt").contains("+ Tab 2, Weak points, version 2 (12 pages)")
    press(program, "2", "1 to return")

    press(program, "1xpy", "Print edition-3")
    expect printed("edition-3.txt").contains("discard them{memo}")
    for outside in [printed("edition-2-outside.txt"), printed("edition-3-outside.txt")] {
      expect outside.contains("send them back to us{memo}FINISH")
      expect not outside.contains("Weak points")
    }

    quit(program)
    again = open_case()
    press(again, "2", "1 to return")
    press(again, "1R\r", "Weak points")
    quit(again)
    expect sketch_of(saved_case().draft) == "2:12* A 1:10 3:10"
  })
}

test "an outsider whose last sheet gave them something that's now marked has to be checked"
    with scenarios {
  scene(() => {
    program = open_case()
    press(program, "aLease\r10\r2aJudge\ropy", "Print edition-1.txt")
    press(program, "Ay1aCross outline\r10\rpy", "Print edition-2.txt")
    press(program, "wpy", "Print edition-3.txt and edition-3-outside.txt")
    expect printed("edition-3.txt")
      .contains("For: Judge\n\nIN ALL\n[ ] 1 outside contents list\n[ ] 1 update sheet\n\x0c")

    outside = printed("edition-3-outside.txt")
    expect ["Cross outline", "Tab 2", "edition 2"].all(words => not outside.contains(words))
    expect outside.ends_with("""
      Check your contents list first, and stop if it isn't for the outside set
      of edition 1.

      FINISH
      [ ] Put the contents list for the outside set of edition 3 in the front
          pocket of Volume 1
      [ ] Discard the contents list for the outside set of edition 1

      """)

    press(program, "2", "CHECK, no documents to handle")
    expect screen(program).contains("Tab 2 from edition 2")
    expect screen(program).contains("record the edition that they really hold")
    if each(true, false) {
      press(program, "\rj\r", "1 to return")
    } else {
      press(program, "A", "1 holder has, or may have, something to return.")
      press(program, "y", "edition 3 up to date")
    }

    expect not screen(program).contains("CHECK")
  })
}

test "documents are added to a case whose saved id is the largest there is" with scenarios {
  scene(() => {
    first = open_case()
    press(first, "aLease\r10\r", "10 pp")
    quit(first)
    write_file("ames/case.json", printed("case.json").replace(`"id":1`, `"id":9223372036854775807`))

    program = open_case()
    press(program, "jaPhotos\r11\r", "11 pp")
    press(program, "aSurvey\r12\rpy", "Print edition-1.txt")
    expect index_in(printed("edition-1.txt")) == [
      "Tab 1      Lease - Volume 1",
      "Tab 2      Photos - Volume 1",
      "Tab 3      Survey - Volume 1",
    ]

    quit(program)
    press(open_case(), "", "Survey")
  })
}
