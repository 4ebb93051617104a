// Folders that earlier versions of the program wrote still open and print.
import server/scenarios { read_file, set_disk_fault, write_file }
import ../main { scene }
import ./window { open_case, press, printed, quit }
import ./indexes { second_index }

// A case.json and its edition-2.txt, from before there were marks or an outside set.
const case_before_marks: Str = embed "older/before_marks.json"
const printing_before_marks: Str = embed "older/before_marks.txt"

// The same two files from before there were indexes, for the second edition in indexes.tests.
const case_before_indexes: Str = embed "older/before_indexes.json"
const printing_before_indexes: Str = embed "older/before_indexes.txt"

// Returns an older program's file, with an index at the end of its contents list.
fn with_index(printing: Str, lines: [Text]) -> Text {
  var pages = printing.split('\x0c').map(page => "{page}")
  pages[1].add("\nINDEX BY TAB\n" + lines.map(line => "    {line}\n").join(""))
  pages.join("\x0c")
}

test "an older case prints as it did but for the index, and isn't saved again" with scenarios {
  scene(() => {
    write_file("ames/case.json", case_before_marks)
    lines: List<Text> = ["Tab 1      One - Volume 1, A", "Tab 2      Two - withdrawn in edition 2"]
    write_file("ames/edition-2.txt", with_index(printing_before_marks, lines))
    program = open_case()
    set_disk_fault(:full, optional: true)
    press(program, "p", "Print edition-2.txt from")
    quit(program)
    expect read_file("ames/case.json") == case_before_marks
  })
}

test "an edition from before there were indexes gets one, under the next free name" with scenarios {
  scene(() => {
    write_file("ames/case.json", case_before_indexes)
    write_file("ames/edition-2.txt", printing_before_indexes)
    program = open_case()
    press(program, "p", "Print edition-2-2.txt from")
    quit(program)
    expect printed("case.json") == case_before_indexes
    expect printed("edition-2.txt") == printing_before_indexes
    expect printed("edition-2-2.txt") == with_index(printing_before_indexes, second_index)
  })
}
