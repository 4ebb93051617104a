// Which cases the program opens, and which it refuses. Its other tests of main are in scenes/.
import server/scenarios { read_file, remove_file, run_command, start_command, wait, write_file }
import ./reading { index_in }
import ./sketch { case_of }
import ./scenes/window { open_case, press, printed, quit, saved_case, screen }

// Runs the real main on a simulated machine.
pub fn scene(story: fn()) { scenarios.run(main, autostart: false, story) }

test "it says so if there's no terminal" with scenarios {
  scene(() => {
    result = run_command("ames")
    expect result.exit_code == 1 and result.stderr.contains("can't use the terminal")
  })
}

test "of two windows that open a case at once, one is refused" with scenarios {
  scene(() => {
    programs = [
      start_command("ames", has_terminal: true),
      start_command("ames", has_terminal: true),
    ]
    wait(1s)
    expect programs.count(program => program.exit_code() == 1) == 1
    expect programs.count(program => screen(program).contains("VOLUME 1")) == 1
  })
}

test "a file that isn't a case is left alone" with scenarios {
  scene(() => {
    write_file("ames/case.json", "shopping list")
    result = run_command("ames")
    expect result.exit_code == 1 and result.stderr.contains("isn't a valid case")
    expect read_file("ames/case.json") == "shopping list"
  })
}

test "a case that was edited to give two printings one version is left alone" with scenarios {
  scene(() => {
    saved = json.encode(case_of(["1:5", "1:6"]))
    write_file("ames/case.json", saved)
    result = run_command("ames")
    expect result.exit_code == 1 and result.stderr.contains("version is reused")
    expect read_file("ames/case.json") == saved
  })
}

test "documents are added to a case whose saved id is the largest there is" with scenarios {
  scene(() => {
    first = open_case()
    press(first, "aLease\r10\r", "10 pp")
    quit(first)
    write_file("ames/case.json", printed("case.json").replace(`"id":1`, `"id":9223372036854775807`))

    program = open_case()
    press(program, "jaPhotos\r11\r", "11 pp")
    press(program, "aSurvey\r12\rpy", "Print edition-1.txt")
    expect index_in(printed("edition-1.txt")) == [
      "Tab 1      Lease - Volume 1",
      "Tab 2      Photos - Volume 1",
      "Tab 3      Survey - Volume 1",
    ]

    quit(program)
    press(open_case(), "", "Survey")
  })
}

test "a case.json from before an edition was printed can't give out its tab again" with scenarios {
  scene(() => {
    write_file("ames/case.json", json.encode(case_of(["1 2"])))
    write_file("ames/edition-2.txt", "Tab 1.1, Reply")
    program = start_command("ames", has_terminal: true)
    program.type_text("jaSubpoena\r4\rpyq")
    _ = program.wait_for_exit(2s)
    expect read_file("ames/edition-2.txt") == "Tab 1.1, Reply"
    expect saved_case().editions.size == 1 and program.exit_code() == 1
  })
}

test "a folder that has only a second printing, or an outside one, isn't opened" with scenarios {
  scene(() => {
    name = each("edition-1-2.txt", "edition-1-outside.txt", "edition-1-outside-2.txt")
    write_file("ames/{name}", "Tab 1, Complaint")
    result = run_command("ames")
    expect result.exit_code == 1 and result.stderr.contains("edition 1 was printed")
  })
}

test "a case opens if, and only if, it knows every edition in its folder" with scenarios {
  scene(() => {
    program = open_case()
    var backups: List<Text?> = [none]
    for number in 1..=3 {
      press(program, "aLetter\r1\rpy", "Print edition-{number}.txt")
      backups.push(read_file("ames/case.json"))
    }

    program.type_text("q")
    expect program.wait_for_exit(2s) == 0

    // Any of the editions' files may have been thrown away, and other files may look like them.
    known = each(0..=3)
    if backups[known] is some(text) {
      write_file("ames/case.json", text)
    } else {
      remove_file("ames/case.json")
    }

    var knows_all = true
    for number in 1..=3 {
      if each(true, false) {
        remove_file("ames/edition-{number}.txt")
      } else if number > known {
        knows_all = false
      }
    }

    for name in [
      "edition-9.pdf", "edition-9 old.txt", "edition-09.txt", "edition-9-1.txt", "9.txt",
      "edition-9-2-outside.txt", "edition-9-outside-1.txt", "edition-9-outside-outside.txt",
    ] {
      write_file("ames/{name}", "notes")
    }

    again = start_command("ames", has_terminal: true)
    again.type_text("q")
    expect again.wait_for_exit(2s) == if knows_all { 0 } else { 1 }
    expect again.terminal_output().contains("VOLUME 1") == knows_all
    expect read_file("ames/case.json") == backups[known]
  })
}
