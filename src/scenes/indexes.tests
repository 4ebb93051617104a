// What the printed indexes say, from one edition to the next.
import server/scenarios { read_file }
import ../main { scene }
import ./window { open_case, press, printed, screen }
import ../reading { index_in }

const home = "\x1b[H"

pub const second_index: List<Text> = [
  "Tab 1      Complaint - Volume 1, Pleadings",
  "Tab 2      Answer - withdrawn in edition 2",
  "Tab 3      Lease - Volume 1, Pleadings",
  "Tab 4      Photos - Volume 2, Exhibits",
  "Tab 5      Survey - Volume 2, Exhibits",
]

test "the index follows each tab as it's moved, withdrawn and restored" with scenarios {
  scene(() => {
    program = open_case()
    press(program, "sPleadings\raComplaint\r10\raAnswer\r10\r", "Answer")
    press(program, "vsExhibits\raLease\r10\raPhotos\r10\r2aAnn\rpy", "Print edition-1.txt")
    expect index_in(printed("edition-1.txt")) == [
      "Tab 1      Complaint - Volume 1, Pleadings",
      "Tab 2      Answer - Volume 1, Pleadings",
      "Tab 3      Lease - Volume 2, Exhibits",
      "Tab 4      Photos - Volume 2, Exhibits",
    ]

    press(program, "Ay1aSurvey\r10\r{home}jjjx{home}jjjjjKKKjr\rpy", "Print edition-2.txt")
    expect index_in(printed("edition-2.txt")) == second_index
    expect not printed("edition-2.txt").contains("RETURN")
    expect printed("edition-2.txt").ends_with("[ ] Discard the contents list for edition 1\n")

    var lines = copy second_index
    press(program, "jjje\x15Roof photos\r", "Roof photos")
    press(program, "xaDraft\r10\r", "Draft")
    press(program, "xpy", "Print edition-3.txt")
    lines[3] = "Tab 4      Photos - withdrawn in edition 3"
    expect index_in(printed("edition-3.txt")) == lines

    press(program, "R\rpy", "Print edition-4.txt")
    lines[1] = "Tab 2      Answer - Volume 2, Exhibits"
    expect index_in(printed("edition-4.txt")) == lines

    press(program, "xpy", "Print edition-5.txt")
    lines[1] = "Tab 2      Answer - withdrawn in edition 5"
    expect index_in(printed("edition-5.txt")) == lines
  })
}

test "the outside index doesn't name what was pulled before its section was marked" with scenarios {
  scene(() => {
    program = open_case()
    press(program, "sExhibits\raLease\r10\rsWork product\raCross outline\r10\r", "Cross outline")
    press(program, "aWhy Smith is lying\r10\r2aAnn\rpy", "Print edition-1.txt")
    press(program, "1xpy", "Print edition-2.txt")
    press(program, "kw2aJudge\rpy", "Print edition-3.txt and edition-3-outside.txt")
    expect index_in(printed("edition-3.txt"))[2]
      == "Tab 3      Why Smith is lying - withdrawn in edition 2"
    outside = printed("edition-3-outside.txt")
    expect not outside.contains("Smith")
    expect outside.contains("""
      INDEX BY TAB
          Tab 1      Lease - Volume 1, Exhibits
          Tab 3      withdrawn in edition 2
      \x0c
      """)
  })
}

test "an outsider's sheet names what they're to pull, and their index doesn't" with scenarios {
  scene(() => {
    program = open_case()
    press(program, "aLease\r10\raMemo\r10\r2aJudge\ropy", "Print edition-1.txt")
    press(program, "Ay1xpy", "Print edition-2.txt and edition-2-outside.txt")
    outside = printed("edition-2-outside.txt")
    expect outside.contains("discard them\n[ ] Volume 1: Tab 2, Memo (10 pages)\n")
    expect outside.contains("\n    Tab 2      withdrawn in edition 2\n")

    press(program, "2Ay1R\rwpy", "Print edition-3.txt from")
    press(program, "2", "up to date")
    expect not screen(program).contains("CHECK") and read_file("ames/edition-3-outside.txt") is none
  })
}
