// The tests in this folder run the real main on a simulated machine, where waiting takes no time.
// These helpers work its window, and read the case's folder, which is called ames.
import json
import extra/tui
import server/scenarios {
  HostProcess, becomes_true, main_host, read_file, start_command, write_file,
}
import ../cases { Case }
import ../desk { line_with }

pub fn screen(program: HostProcess) -> Text {
  var pane = tui.Pane.new(80, 24, 0)
  _ = pane.push(program.terminal_output().bytes)
  pane.frame(0).text()
}

pub fn row_with(program: HostProcess, text: Str) -> Text { line_with(screen(program), text) }

// Types the keys, and waits for the screen to show the text.
pub fn press(program: HostProcess, keys: Str, expected: Str) {
  program.type_text(keys)
  expect becomes_true(2s, () => screen(program).contains(expected))
}

pub fn open_case() -> HostProcess {
  program = start_command("ames", has_terminal: true)
  press(program, "", "VOLUME 1")
  program
}

pub fn open_saved(case: Case) -> HostProcess {
  write_file("ames/case.json", json.encode(case))
  open_case()
}

pub fn case_with_a_holder() -> HostProcess {
  program = open_case()
  press(program, "aComplaint\r12\r2aAnn\r", "Update sheet for Ann")
  program
}

pub fn quit(program: HostProcess) {
  program.type_text("q")
  expect program.wait_for_exit(2s) == 0
}

pub fn saved_case(name: Str = "case.json") -> Case {
  text = read_file("ames/{name}") else return Case()
  json.try_decode<Case>(text) else panic("the saved case can't be read")
}

pub fn printed(name: Str) -> Text { read_file("ames/{name}") else panic("there's no {name}") }

pub fn files_in_folder() -> List<Text> {
  var names = List<Text>()
  main_host().edit_disk(disk => {
    names = disk.files.keys().filter_map(path => path.cut_text("ames/").1.map(name => "{name}"))
  })

  names.sorted()
}
