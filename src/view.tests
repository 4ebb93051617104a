// A Session runs the view with no terminal.
import ./sketch { outline_of, sketch_of }

const down = "\x1b[B"
const escape = "\x1b"

type Desk { state: App, session: ui.Session = ui.Session.new((80, 24)) }

fn desk_with(sketch: Str) -> Desk { Desk { state: App { draft: outline_of(sketch) } } }

// Types the keys, and returns what's then on the screen.
fn Desk.press(edit self, keys: Str) -> Text {
  @session.send_keys(keys)
  frame = @session.render((edit provider) => with ui.View = edit provider { show(edit @state) })
  frame.text()
}

fn Desk.sketch(self) -> Text { sketch_of(@state.draft) }

test "sections, documents and volumes are added below the cursor" {
  var desk = desk_with("1")
  screen = desk.press("{down}sPleadings\raComplaint\r12\rv")
  expect desk.sketch() == "1 Pleadings 2:12 |"
  expect screen.contains("Complaint") and screen.contains("12 pp") and screen.contains("VOLUME 2")
}

test "an answer that's refused can be corrected or given up" {
  var desk = desk_with("")
  expect desk.press("aAnswer\r3x\r").contains("Type a whole number")
  _ = desk.press("\x7f\raReply\r{escape}")
  expect desk.sketch() == "1:3" and desk.state.prompt is none
}

test "q in a prompt is only a letter" {
  var desk = desk_with("")
  _ = desk.press("sq\r")
  expect desk.sketch() == "q" and not desk.session.has_quit()
}
