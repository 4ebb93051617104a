// Another computer changes the folder while a window is open.
import json
import sim
import server/scenarios {
  HostProcess, main_host, read_file, remove_file, set_disk_fault, start_command, wait, write_file,
}
import ../main { scene }
import ../sketch { case_of, sketch_of }
import ./window { case_with_a_holder, open_case, open_saved, press, quit, saved_case, screen }

fn copy_file(name: Str, from: Str, to: Str) {
  write_file("{to}/{name}", read_file("{from}/{name}") else panic("there's no {name}"))
}

// Leaves edition 1 open, and issues edition 2 in a copy of its folder, where Tab 2 is Other.
fn case_that_went_on_elsewhere() -> HostProcess {
  program = open_case()
  press(program, "sA\raOne\r1\r2aAnn\r1py", "Print edition-1.txt")
  for name in ["case.json", "edition-1.txt"] { copy_file(name, from: "ames", to: "copy") }
  other = start_command("copy", has_terminal: true)
  press(other, "jjaOther\r2\rpy", "Print edition-2.txt")
  quit(other)
  program
}

test "a newer case that arrives while this one is open isn't written over" with scenarios {
  scene(() => {
    program = case_that_went_on_elsewhere()
    arrivals = ["case.json", "edition-2.txt"]
    for name in arrivals { copy_file(name, from: "copy", to: "ames") }
    program.type_text("aMine\r3\r")
    wait(each(0s, 1s))
    program.type_text("py")
    wait(1s)
    shown = screen(program)
    quit(program)

    for name in arrivals { expect read_file("ames/{name}") == read_file("copy/{name}") }
    expect shown.contains("changed elsewhere") and shown.contains("case-kept.json")
    expect sketch_of(saved_case("case-kept.json").draft) == "A 1 2:3"
    expect saved_case("case-kept.json").editions.size == 1
    press(open_case(), "", "2      Other")
  })
}

test "a window that only looked at a case leaves no file behind" with scenarios {
  scene(() => {
    program = open_saved(case_of(["1"]))
    write_file("ames/case.json", "theirs")
    quit(program)
    expect read_file("ames/case.json") == "theirs" and read_file("ames/case-kept.json") is none
  })
}

test "work that was kept is never written over, by this window or a later one" with scenarios {
  scene(() => {
    write_file("ames/case-kept.json", "last week's")
    program = open_case()
    write_file("ames/case.json", "theirs")
    press(program, "v", "case-kept-2.json")
    write_file("ames/case-kept-2.json", "edited")
    press(program, "v", "case-kept-3.json")
    quit(program)
    expect read_file("ames/case-kept.json") == "last week's"
    expect read_file("ames/case-kept-2.json") == "edited"
    expect sketch_of(saved_case("case-kept-3.json").draft) == "| |"
  })
}

test "a change elsewhere is reported even if the disk is too full to keep my work" with scenarios {
  scene(() => {
    program = open_case()
    write_file("ames/case.json", "theirs")
    set_disk_fault(:full)
    press(program, "v", "NOT SAVED")
    expect screen(program).contains("changed elsewhere") and not screen(program).contains("kept in")
    set_disk_fault(:ok)
    press(program, "", "kept in case-kept.json")
  })
}

test "a case.json that goes away and comes back unchanged is still mine" with scenarios {
  scene(() => {
    program = case_with_a_holder()
    wait(1s)
    copy_file("case.json", from: "ames", to: "away")
    remove_file("ames/case.json")
    set_disk_fault(:full)
    press(program, "1v", "NOT SAVED")
    saved = read_file("away/case.json") else panic("it was copied")
    main_host().edit_disk(disk => disk.write_file("ames/case.json", saved))
    set_disk_fault(:ok)
    press(program, "py", "Print edition-1.txt")
  })
}

test "a case that arrives during a save is only missed at the last instant" with scenarios {
  scene(() => {
    var missed = List<Int>(), operation = 1
    loop {
      remove_file("ames/case.json")
      program = case_with_a_holder()
      wait(1s)
      (_, arrival) = sim.pause_at_file_operation(
        operation,
        1m,
        () => {
          program.type_text("1v")
          wait(1s)
        },
        _ => write_file("ames/case.json", "theirs"),
      )

      quit(program)
      if arrival is none { break }
      if read_file("ames/case.json") != "theirs" { missed.push(operation) }
      operation += 1
    }

    // The new file is written and synced before the last look at the old one. After that look
    // there are five operations, ending with the rename.
    expect missed == List.filled_by(5, at => missed[0] + at)
  })
}

test "nothing is issued while the folder has a later edition's file" with scenarios {
  scene(() => {
    program = case_that_went_on_elsewhere()
    copy_file("edition-2.txt", from: "copy", to: "ames")
    program.type_text("aMine\r3\rpy")
    wait(1s)
    expect read_file("ames/edition-2.txt") == read_file("copy/edition-2.txt")
    expect read_file("ames/edition-2-2.txt") is none and saved_case().editions.size == 1
    expect screen(program).contains("has a file of edition 2")
  })
}

test "printing waits only while a later edition has a file, by any of its names" with scenarios {
  scene(() => {
    program = case_with_a_holder()
    name = each("edition-1.txt", "edition-1-2.txt", "edition-12-30.txt", "edition-1-outside.txt")
    write_file("ames/{name}", "theirs")
    press(program, "py", "Nothing was issued or printed")
    remove_file("ames/{name}")
    press(program, "py", "Print edition-1.txt")
  })
}

test "an edition that's waiting to be saved gives way to one that's printed" with scenarios {
  scene(() => {
    program = case_with_a_holder()
    set_disk_fault(:full)
    press(program, "py", "weren't written")
    main_host().edit_disk(disk => disk.write_file("ames/edition-1.txt", "theirs"))
    set_disk_fault(:ok)
    press(program, "", "kept in case-kept.json")
    press(program, "p", "Nothing was issued or printed")
    expect read_file("ames/edition-1.txt") == "theirs" and saved_case().editions.is_empty()
  })
}

// What the user does, and what a shared drive does to the folder meanwhile.
type Happening = add | print | case_arrives | case_vanishes | file_arrives | file_vanishes

// What the folder and the window should have, worked out from the rules alone.
type Expected {
  documents: Int = 1,
  editions: Int = 1,
  has_changes: Bool = false,
  // The case.json that came from elsewhere, for as long as it's there.
  arrival: Text? = none,
  has_later_file: Bool = false,
  has_noticed: Bool = false,
}

fn Expected.later_file(self) -> Text { "ames/edition-{@editions + 1}.txt" }

fn Expected.play(edit self, happening: Happening, program: HostProcess) {
  match happening {
    :add => {
      program.type_text("aMine\r3\r")
      @documents += 1
      @has_changes = true
      @expect_work_kept(program)
    }
    :print => {
      program.type_text("py")
      if @arrival is none and not @has_noticed and @has_later_file { return wait(1s) }
      if @arrival is none and not @has_noticed and replace(edit @has_changes, false) {
        @editions += 1
      }

      @expect_work_kept(program)
    }
    :case_arrives => {
      // This is the case as it was saved, but for its title.
      text = json.encode(saved_case()).replace("Trial", "Trail")
      write_file("ames/case.json", text)
      @arrival = text
    }
    :case_vanishes => {
      remove_file("ames/case.json")
      @arrival = none
    }
    :file_arrives | :file_vanishes => {
      @has_later_file = happening is :file_arrives
      if @has_later_file { write_file(@later_file(), "theirs") } else { remove_file(@later_file()) }
    }
  }
}

fn Expected.expect_work_kept(edit self, program: HostProcess) {
  wait(1s)
  if @arrival is not none { @has_noticed = true }
  if @has_noticed { expect read_file("ames/case.json") == @arrival }
  expect program.terminal_output().contains("case-kept.json") == @has_noticed
  kept = saved_case(if @has_noticed { "case-kept.json" } else { "case.json" })
  expect kept.draft.documents().size == @documents and kept.editions.size == @editions
}

test "whatever comes and goes in the folder, neither their work nor mine is lost" with scenarios {
  set_time_limit(120s)
  scene(() => {
    program = open_case()
    press(program, "aOne\r1\rpy", "Print edition-1.txt")
    var expected = Expected {}
    for _ in 0..4 {
      expected.play(each(Happening.all), program)
      later = read_file(expected.later_file())
      expect if expected.has_later_file { later == "theirs" } else { later is none }
    }

    quit(program)
    expected.expect_work_kept(program)
  })
}
