// The case is saved as it changes, whatever stops the program or goes wrong with the disk.
import server/scenarios { becomes_true, power_loss, set_disk_fault, wait }
import ../main { scene }
import ../sketch { sketch_of }
import ./window { case_with_a_holder, open_case, press, saved_case, screen }

test "however the program is stopped, it saves and puts the terminal back" with scenarios {
  scene(() => {
    program = open_case()
    press(program, "aComplaint\r12\r", "12 pp")
    match each(0..3) {
      0 => {
        program.type_text("q")
        expect program.wait_for_exit(2s) == 0
      }
      1 => {
        program.type_text("\x03")
        expect program.wait_for_exit(2s) == 130
      }
      else => {
        program.signal(:term)
        expect program.wait_for_exit(2s) is not none
      }
    }

    // This leaves the terminal's alternate screen.
    expect program.terminal_output().contains("\x1b[?1049l")
    press(open_case(), "", "Complaint")
  })
}

test "a change that's a second old survives a power cut" with scenarios {
  scene(() => {
    press(open_case(), "aComplaint\r12\r", "12 pp")
    wait(1s)
    power_loss()
    expect sketch_of(saved_case().draft) == "1:12"
  })
}

test "a full disk is shown until the save works" with scenarios {
  scene(() => {
    program = open_case()
    set_disk_fault(:full)
    press(program, "v", "NOT SAVED")
    set_disk_fault(:ok)
    expect becomes_true(2s, () => not screen(program).contains("NOT SAVED"))
    expect sketch_of(saved_case().draft) == "|"
  })
}

test "a case that can't be saved is printed at the end" with scenarios {
  scene(() => {
    program = open_case()
    set_disk_fault(:full)
    program.type_text("sMotions\rq")
    expect program.wait_for_exit(2s) == 1
    expect program.terminal_output().contains(`{"divider":"Motions"}`)
  })
}

test "a save that fails partway isn't taken for a change elsewhere" with scenarios {
  scene(() => {
    program = case_with_a_holder()
    wait(1s)
    set_disk_fault(:error_after(each(0, 1)))
    press(program, "1v", "NOT SAVED")
    program.type_text("v")
    wait(1s)
    set_disk_fault(:ok)
    press(program, "py", "Print edition-1.txt")
  })
}
