// A Desk runs the view with no terminal and no folder.
import extra/term_ui as ui
import ./app { App }
import ./reading { single_spaced }
import ./sketch { case_of, outline_of, sketch_of, today }
import ./view

pub const down = "\x1b[B"
pub const escape = "\x1b"

pub data Desk {
  state: App,
  session: ui.Session = ui.Session.new((80, 24)),
  has_printed: Bool = false,
}

pub fn desk_with(sketch: Str, editions: [Str] = []) -> Desk {
  var case = case_of(editions)
  case.draft = outline_of(sketch)
  Desk { state: App(case) }
}

// Types the keys, and returns what's then on the screen.
pub fn Desk.press(edit self, keys: Str) -> Text {
  @session.send_keys(keys)
  frame = @session.render((edit provider) => with ui.View = edit provider {
    view.show(edit @state)

    // This is what main does next, if the folder allows it.
    if replace(edit @state.wants_packet, false) {
      if @state.case.has_changes() {
        @state.issue(today()) catch _ { panic("it has to fit") }
      }

      @has_printed = true
    }
  })

  frame.text()
}

pub fn Desk.sketch(self) -> Text { sketch_of(@state.case.draft) }

// Returns the first line that has this text, with single spaces and no border.
pub fn line_with(screen: Str, text: Str) -> Text {
  line = screen.lines().first_where(line => line.contains(text)) else return "not shown"
  single_spaced(line.replace("│", " "))
}
