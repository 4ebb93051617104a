// binders FOLDER
//
// Arranges a case's trial binders on the screen. The case is saved in FOLDER as it changes.
import cli
import io
import json
import screen_io { ScreenIo }
import system
import terminal
import time
import zone
import extra/term_ui as ui
import ./app { App, Notice }
import ./fields { Refusal }
import ./folder
import ./view

// Arranges the trial binders of the case that's kept in FOLDER, which is made if it's new.
data Options { folder: cli.File }

Options is cli.Cli { folder as "FOLDER" }

// How long the program has to finish after a signal such as SIGTERM.
const time_to_stop = 5s

// A key that's held down makes many changes, which are saved together.
const save_delay = 250ms

// Nothing reaches the printer that a crash could make the program forget.
claim before folder.write_packet(place, case) { folder.save(place, case, _) returned _ }

// A file is only ever written under a name that's free, or by the one function that first looks at
// what it would replace.
claim never uses files except [files.read, reserve, folder.replace_if_seen, io.save_new]

type Failure { message: LogLine }

fn save(place: Path, edit state: App) {
  folder.save(place, state.case.value, edit state.seen) catch folder.ChangedElsewhere(_) {
    state.kept_in = folder.keep(place, state.case.value, edit state.seen)
  }

  state.note_saved()
}

// The user can go on working after a failure, and the save is tried again.
fn try_to_save(place: Path, edit state: App) {
  save(place, edit state) catch e {
    state.is_saved = false
    state.save_problem = "{e.unquoted()}"
  }
}

// Issues any changes as an edition, and returns the names of the files to print.
fn print(place: Path, edit state: App, today: time.Date) -> List<Text> {
  folder.check_up_to_date(place, edit state.seen)
  if state.case.has_changes() { state.issue(today) }
  folder.save(place, state.case.value, edit state.seen)
  state.note_saved()
  folder.write_packet(place, state.case.value)
}

fn print_if_asked(place: Path, edit state: App, today: time.Date) {
  if not replace(edit state.wants_packet, false) { return }
  names = print(place, edit state, today) catch e {
    return match e {
      io.Error(problem) =>
        state.refuse("The sheets weren't written, so press p again. {problem.unquoted()}")
      Refusal(refusal) => state.refuse(refusal.reason)
      folder.UnknownEdition(unknown) => state.refuse(
        "Nothing was issued or printed. The folder has a file of edition {unknown.number}, which was issued elsewhere, so tab numbers could be reused. Open the case again once its newer case.json has arrived."
      )
      folder.ChangedElsewhere(_) => try_to_save(place, edit state)
    }
  }

  files = names.join(" and ")
  state.notice = Notice {
    text: "Print {files} from the case's folder. When a binder is updated, record it under Holders.",
  }
}

// Two windows on one case could give the same tab number to different documents.
fn reserve(place: Path) -> io.Lock {
  io.make_folders(place)
  io.lock("{place}/", 0s) catch io.Error { reason: :busy, .. } {
    fail Failure { message: "that case is already open in another window" }
  }
}

fn run(place: Path) -> ui.Ending {
  _lock = reserve(place)
  (case, seen) = folder.load(place)
  var state = App(case)
  state.seen = seen

  // The zone only dates editions, so one that can't be found is no reason to stop.
  local = zone.local(system.time_zone()) catch _ { zone.Zone.new_utc() }
  (ending, received) = terminal.full_screen(time_to_stop, screen => with ScreenIo = screen.io() {
    ui.run(edit state, (edit draft, edit provider) => with ui.View = edit provider {
      view.show(edit draft)
      print_if_asked(place, edit draft, local.to_local(Clock.now()).date)
      if not draft.is_saved and ui.every("save", save_delay) { try_to_save(place, edit draft) }
    })
  }) catch e {
    fail Failure { message: "can't use the terminal: {e}" }
  }

  // If a signal stopped the program, it exits by that signal once main has returned.
  if received is some(signal) { Signals.exit_with_signal(signal) }

  save_at_end(place, edit state) catch e {
    Console.print(json.encode(state.case.value))
    fail Failure { message: "can't save the case, so its case.json is printed above: {e}" }
  }

  ending
}

fn save_at_end(place: Path, edit state: App) {
  if not state.is_saved or folder.is_displaced(place, state.seen) { save(place, edit state) }
  if state.kept_in is some(name) {
    Log.line("binders: the case was changed elsewhere, so your work is kept in {name}")
  }
}

fn main() -> u8 {
  options = cli.read<Options>("binders") catch e { return cli.report(e) }
  ending = run(options.folder.path()) catch e {
    return match e {
      Failure(failure) => io.report(1, "binders: {failure.message}")
      io.Error(problem) => io.report(1, "binders: {problem}")
      json.Error(problem) => io.report(1, "binders: case.json isn't a valid case: {problem}")
      folder.StaleVersion(_) => io.report(
        1,
        "binders: case.json isn't a valid case: a document's version is reused or goes down, or it's both pulled and in the outline",
      )
      folder.UnknownEdition(unknown) => io.report(
        1,
        "binders: edition {unknown.number} was printed, but case.json is missing or older, so tab numbers could be reused. Put back the newer case.json, or if nobody has the later editions, move their files out of the folder",
      )
    }
  }

  match ending {
    :quit => 0
    :interrupted => 130  // as a shell reports Ctrl-C
  }
}
