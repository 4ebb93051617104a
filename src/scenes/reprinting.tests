// Which files p writes and names, the first time and when an edition is printed again.
import json
import server/scenarios {
  main_host, power_loss, read_file, remove_file, set_disk_fault, write_file,
}
import ../cases { Case }
import ../main { scene }
import ../sketch { case_of }
import ./window {
  case_with_a_holder, files_in_folder, open_case, press, printed, quit, row_with, saved_case,
  screen,
}

test "p writes the packet, and writes it again for a holder who's added later" with scenarios {
  scene(() => {
    program = case_with_a_holder()
    press(program, "py", "Print edition-1.txt")
    expect read_file("ames/edition-1.txt") is some(text) and text.contains("1 x Tab 1, Complaint")
    press(program, "aBo\r", "Update sheet for Bo")
    press(program, "p", "Print edition-1-2.txt")
    expect printed("edition-1-2.txt").contains("2 x Tab 1, Complaint")
    expect saved_case().editions.size == 1
  })
}

test "printing again leaves the sheets that went out" with scenarios {
  scene(() => {
    program = case_with_a_holder()
    press(program, "aBo\rpy", "Print edition-1.txt")
    first = printed("edition-1.txt")
    expect first.count("Update sheet for") == 2
    press(program, "k", "Update sheet for Ann")
    press(program, "p", "Print edition-1.txt")
    expect read_file("ames/edition-1-2.txt") is none

    press(program, "\r\r", "up to date")
    press(program, "p", "Print edition-1")
    expect printed("edition-1.txt") == first and screen(program).contains("Print edition-1-2.txt")
    second = printed("edition-1-2.txt")
    expect second.count("Update sheet for") == 1 and second.contains("Update sheet for Bo")

    press(program, "Ayp", "Print edition-1-3.txt")
    expect printed("edition-1-3.txt").contains("Nobody needs an update")
    expect printed("edition-1.txt") == first and printed("edition-1-2.txt") == second
  })
}

test "a holder who's put back to nothing gets the first printing again" with scenarios {
  scene(() => {
    program = open_case()
    press(program, "aLease\r10\r2aAnn\rpy", "Print edition-1.txt")
    press(program, "Ay", "up to date")
    press(program, "\r", "Nothing yet")
    press(program, "j\r", "1 to insert")
    expect row_with(program, "Ann") == "Ann team nothing yet 1 to insert"
    press(program, "p", "Print edition-1.txt from")
    expect files_in_folder() == ["case.json", "edition-1.txt"]
  })
}

test "printing the same text again needs no room on the disk, since it writes nothing"
    with scenarios {
  scene(() => {
    program = case_with_a_holder()
    press(program, "py", "Print edition-1.txt")
    quit(program)
    again = open_case()
    set_disk_fault(:full, optional: true)
    press(again, "p", "Print edition-1.txt")
    quit(again)
  })
}

test "p names a file that has the text, or else the first free one, and changes none"
    with scenarios {
  scene(() => {
    program = case_with_a_holder()
    press(program, "py", "Print edition-1.txt")
    text = printed("edition-1.txt")
    remove_file("ames/edition-1.txt")

    // These only look like the edition's files, or are another edition's.
    for name in ["edition-1-1.txt", "edition-1-02.txt", "edition-1-2.pdf", "edition-0.txt"] {
      write_file("ames/{name}", text)
    }

    names = ["edition-1.txt", "edition-1-2.txt", "edition-1-3.txt", "edition-1-4.txt"]
    var files = Map<Text, Text>()
    for name in names[..3] {
      match each(0..4) {
        0 => {}
        1 => files[name] = text
        2 => files[name] = text + "Sent on Monday"
        else => files[name] = text.replace("Ann", "Amy")
      }
    }

    for name, contents in files { write_file("ames/{name}", contents) }
    due = names.first_where(name => files.get(name) == text)
      else names.first_where(name => not files.has(name))
      else panic("the last name is free")

    press(program, "1", "VOLUME 1")
    press(program, "p", "Print {due} ")
    files[due] = text
    for name in names { expect read_file("ames/{name}") == files.get(name) }
  })
}

test "a folder with a printing's name is passed over" with scenarios {
  scene(() => {
    write_file("ames/case.json", json.encode(case_of(["1"])))
    write_file("ames/edition-1.txt/notes", "mine")
    press(open_case(), "p", "Print edition-1-2.txt")
  })
}

test "on a disk that ignores capitals, a name that has them is taken" with scenarios {
  scene(() => {
    main_host().edit_disk(disk => disk.ignores_case = true)
    program = case_with_a_holder()
    for name in ["Edition-1.txt", "Case-kept.json"] { write_file("ames/{name}", "mine") }
    press(program, "py", "Print edition-1-2.txt")
    write_file("ames/case.json", "theirs")
    press(program, "p", "kept in case-kept-2.json")
  })
}

test "after a full disk, p prints the same edition" with scenarios {
  scene(() => {
    program = case_with_a_holder()
    set_disk_fault(:full)
    press(program, "py", "weren't written")
    expect read_file("ames/edition-1.txt") is none
    set_disk_fault(:ok)
    press(program, "p", "Print edition-1.txt")
  })
}

test "whatever fails, a packet that exists is of an edition that's saved" with scenarios {
  scene(() => {
    program = case_with_a_holder()
    simulate(() => {
      program.type_text("pyq")
      _ = program.wait_for_exit(1m)
    })

    power_loss()
    editions = saved_case().editions.size
    expect editions == 1 or read_file("ames/edition-1.txt") is none
  })
}
