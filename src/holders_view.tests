import ./desk { desk_with, line_with }

test "each holder's sheet starts from the edition that's recorded for them" {
  var desk = desk_with("2 3 1", ["1 2", "1 2 3"])
  screen = desk.press("2aAnn\r\r\raBo\r\rj\raCy\rk")
  expect line_with(screen, "Ann") == "Ann team edition 2 1 to move"
  expect line_with(screen, "Bo") == "Bo team edition 1 1 to move, 1 to insert"
  expect line_with(screen, "Cy") == "Cy team nothing yet 3 to insert"
  expect screen.contains("Update sheet for Bo") and screen.contains("LIFT OUT")
  expect desk.press("\t\x1b[F").contains("Discard the contents list for edition 1")
  expect desk.press("3").contains("2 x Tab 3")
}

test "everyone is brought up to date, or a holder removed, only after y" {
  var desk = desk_with("1", ["1"])
  expect not desk.press("2aAnn\raBo\rAnxn").contains("up to date")
  expect line_with(desk.press("Ay"), "Bo") == "Bo team edition 1 up to date"
  expect not desk.press("xy").contains("Bo")
  expect desk.press("xy").contains("Press a to add")
}

test "a new holder starts as outside if the outline has a marked document" {
  var desk = desk_with("1 2", ["1 2"])
  screen = desk.press("2aAnn\r1jw2aJudge\r1x2aBo\r")
  expect line_with(screen, "Ann") == "Ann team nothing yet 1 to insert"
  expect line_with(screen, "Judge") == "Judge outside nothing yet CHECK, 1 to insert"
  expect line_with(screen, "Bo") == "Bo team nothing yet 1 to insert"
}

test "o switches a holder, who holds the same set until Enter or A records another" {
  var desk = desk_with("1 2*", ["1 2*"])
  expect desk.press("2aAnn\r\r").contains("Edition 1, of 2027-01-09 (outside set)")
  expect line_with(desk.press("\r"), "Ann") == "Ann outside edition 1 up to date"
  expect line_with(desk.press("o"), "Ann") == "Ann team outside ed. 1 1 to insert"
  expect line_with(desk.press("o"), "Ann") == "Ann outside edition 1 up to date"

  record = each("\r\r", "Ay")
  expect line_with(desk.press("o{record}"), "Ann") == "Ann team edition 1 up to date"
  expect line_with(desk.press("o"), "Ann") == "Ann outside team ed. 1 1 to return"
  expect line_with(desk.press(record), "Ann") == "Ann outside edition 1 up to date"
  expect not desk.state.case.has_changes()
}

test "a new title alone gives an outside holder a new contents list" {
  var desk = desk_with("1 2*", ["1 2*"])
  screen = desk.press("2aJudge\rAy1je, signed\r2")
  expect line_with(screen, "Judge") == "Judge outside edition 1 no documents to handle"
  expect line_with(desk.press("pyAy"), "Judge") == "Judge outside edition 2 up to date"
}

test "A compares an outside holder's set with the latest edition's, and not with the outline's" {
  var desk = desk_with("1 2*", ["1 2*"])
  screen = desk.press("2aJudge\rAy1jjxpyw2Ay")
  expect line_with(screen, "Judge") == "Judge outside edition 1 1 to return"
  expect line_with(desk.press("py1w2Ay"), "Judge") == "Judge outside edition 3 1 to insert"
}

test "A first says how many holders have something to return, if any do" {
  var desk = desk_with("1 2*", ["1 2*"])
  screen = desk.press("2aAnn\roaJudge\rA")
  expect line_with(screen, "Does every").contains("Does every holder now have edition 1?")
  expect not screen.contains("CHECK") and not screen.contains("return")
  expect line_with(desk.press("yko"), "Ann") == "Ann outside team ed. 1 1 to return"
  expect desk.press("A").contains("1 holder has, or may have, something to return. Does every")
}

test "an outsider who holds nothing yet is checked as soon as an issued document is marked" {
  var desk = desk_with("1 2", ["1 2"])
  screen = desk.press("2aAnn\raJudge\ro1jjw2")
  expect line_with(screen, "Ann") == "Ann team nothing yet 2 to insert"
  expect line_with(screen, "Judge") == "Judge outside nothing yet CHECK, 1 to insert"
  expect screen.contains("Tab 2 from edition 1") and not desk.press("k").contains("really hold")
  expect line_with(desk.press("1x2"), "Judge") == "Judge outside nothing yet CHECK, 1 to insert"
  expect line_with(desk.press("1uu2"), "Judge") == "Judge outside nothing yet 2 to insert"
}

test "a check names the earliest edition in doubt, and the first such tab in its binders" {
  var desk = desk_with("1* 2* 3* 4* 5", ["1 2* 3* 4* 5", "1 2* 4 3 5", "1 2 3 4 5"])
  screen = desk.press("2aJudge\r\rjj\r")
  expect line_with(screen, "Judge") == "Judge outside edition 1 CHECK, 1 to return"
  expect screen.contains("Tab 4 from edition 2")
  expect desk.press("aExpert\r").contains("Tab 1 from edition 1")
  expect desk.press("A").contains("2 holders have, or may have, something to return.")
}
