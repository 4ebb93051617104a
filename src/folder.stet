// The files in a case's folder, which other computers may change at any time.
import file_changes
import io
import json
import ./cases { Case }
import ./outline { Audience }
import ./packet { Packet }
import ./versions

pub data StaleVersion {}

// The folder has this edition's file, but case.json is missing or is from before it was issued.
pub data UnknownEdition { number: Int }

// Somebody else has changed the case since this window last read or saved it.
pub data ChangedElsewhere {}

// What one window has seen of the folder.
pub type Seen {
  // What it last read from the file that it saves to, or saved there.
  contents: Frozen<List<u8>>? = none,
  // What it has tried to save since. A save that fails may still have taken effect.
  attempt: Frozen<List<u8>>? = none,
  // How many editions case.json had then.
  editions: Size = 0,
  has_saved: Bool = false,
  // Once this is set, the window saves to a file of its own, which `kept_name` names.
  pub readonly is_changed_elsewhere: Bool = false,
  kept_name: Text? = none,
}

pub fn Seen.new() -> Seen { Seen {} }

// Whether replacing a file that holds this would lose nothing of anyone else's.
fn Seen.knows(self, found: file_changes.Snapshot) -> Bool {
  found.bytes is none or holds(found, @contents) or holds(found, @attempt)
}

fn holds(found: file_changes.Snapshot, contents: Frozen<List<u8>>?) -> Bool {
  found.bytes is some(bytes) and contents is some(known) and known.value == bytes
}

fn case_file(folder: Path) -> Path { "{folder}/case.json" }

// These go from notes.txt to notes-2.txt, notes-3.txt and so on.
fn numbered_name(stem: Str, number: Int, extension: Str) -> Text {
  if number > 1 { "{stem}-{number}.{extension}" } else { "{stem}.{extension}" }
}

fn first_free_name(folder: Path, stem: Str, extension: Str) -> Text {
  listed = Set.of(io.list_names(folder))
  var number = 1
  loop {
    // Only the listing shows a broken link, and only a disk knows whether it ignores capitals.
    name = numbered_name(stem, number, extension)
    if not listed.has(name) and not io.exists("{folder}/{name}") { return name }
    number += 1
  }
}

// One of an edition's files. Each set's are numbered from 1.
data Printing { edition: Int, audience: Audience, number: Int }

fn packet_stem(edition: Int, audience: Audience) -> Text {
  match audience {
    :team => "edition-{edition}"
    :outside => "edition-{edition}-outside"
  }
}

fn Printing.name(self) -> Text {
  numbered_name(packet_stem(@edition, @audience), @number, "txt")
}

fn printings(folder: Path) -> List<Printing> {
  io.list_names(folder).filter_map(name => {
    numbers = name.trim_prefix("edition-").trim_suffix(".txt").replace("-outside", "")
    (edition, number) = numbers.cut('-')
    printing = Printing {
      edition: try edition.to_int(),
      audience: if name.contains("-outside") { :outside } else { :team },
      number: try (number else "1").to_int(),
    }

    if name == printing.name() { printing } else { none }
  })
}

// Returns the highest edition that has a file, or else 0.
fn last_printed(folder: Path) -> Int { printings(folder).map(each => each.edition).max() else 0 }

// A case that doesn't know an edition would give that edition's tab numbers out again.
fn check_editions(folder: Path, seen: Seen) {
  printed = last_printed(folder)
  if printed > seen.editions { fail UnknownEdition { number: printed } }
}

// A folder with no case in it begins a new one. A file that can't be read, or is refused, is left
// as it is.
pub fn load(folder: Path) -> (Case, Seen) {
  claim if succeeds { versions.is_sound(result.0) }

  var case = Case(), seen = Seen()
  if file_changes.snapshot(case_file(folder)).bytes is some(bytes) {
    case = json.decode_saved<Case>(bytes)
    seen = Seen { contents: Frozen.of(bytes), editions: case.editions.size }
  }

  if not versions.check(case) { fail StaleVersion {} }
  check_editions(folder, seen)
  (case, seen)
}

// Fails if the folder shows that the case has gone on without this window.
pub fn check_up_to_date(folder: Path, edit seen: Seen) {
  if seen.is_changed_elsewhere or not seen.knows(file_changes.snapshot(case_file(folder))) {
    seen.is_changed_elsewhere = true
    fail ChangedElsewhere {}
  }

  check_editions(folder, seen)
}

// Returns false, and leaves the file alone, if it holds something that the window hasn't seen.
fn replace_if_seen(file: Path, bytes: [u8], edit seen: Seen) -> Bool {
  loop {
    found = file_changes.snapshot(file)
    if not seen.knows(found) { return false }

    // A synced drive would send even the same bytes out, perhaps over a newer case on its way here.
    if seen.attempt is none and found.bytes is some(held) and held == bytes {
      io.sync(file)
      io.sync_parent(file)
      return true
    }

    if holds(found, seen.attempt) { seen.contents = seen.attempt }
    seen.attempt = Frozen.of(copy bytes)
    found.replace_if_unchanged(file, bytes) catch io.Error { reason: :changed, .. } { continue }
    seen.contents = seen.attempt.take()
    seen.has_saved = true
    return true
  }
}

pub fn save(folder: Path, case: Case, edit seen: Seen) {
  claim if succeeds {
    (any file_changes.Snapshot.replace_if_unchanged(_, path, saved, _) returned _ {
      path == case_file(folder) and saved == json.encode(case).bytes
    })
      or any file_changes.snapshot(path, _) returned found {
        path == case_file(folder)
          and found.bytes is some(held)
          and held == json.encode(case).bytes
          and io.sync(path) returned _
          and io.sync_parent(path) returned _
      }
  }

  // While an edition waited to be saved, somebody else may have printed one with its number.
  is_overtaken = case.editions.size > seen.editions and last_printed(folder) > seen.editions
  if seen.is_changed_elsewhere
      or is_overtaken
      or not replace_if_seen(case_file(folder), json.encode(case), edit seen) {
    seen.is_changed_elsewhere = true
    fail ChangedElsewhere {}
  }

  seen.editions = case.editions.size
}

// Saves a case that was changed elsewhere to a file of this window's own, and returns its name.
pub fn keep(folder: Path, case: Case, edit seen: Seen) -> Text {
  loop {
    name = seen.kept_name else first_free_name(folder, "case-kept", "json")
    seen.kept_name = name
    if replace_if_seen("{folder}/{name}", json.encode(case), edit seen) { return name }
    seen.kept_name = none
  }
}

// Whether the window's file has gone, or has been written over since the window saved work in it.
pub fn is_displaced(folder: Path, seen: Seen) -> Bool {
  file: Path = if seen.kept_name is some(name) { "{folder}/{name}" } else { case_file(folder) }
  found = file_changes.snapshot(file)
  if found.bytes is none { return seen.contents is not none }
  seen.has_saved and not seen.knows(found)
}

// Returns the names of the files to print for the latest edition: the team's, and then the outside
// one if anybody needs it.
pub fn write_packet(folder: Path, case: Case) -> List<Text> {
  require not case.has_changes()
  claim never uses files except [files.read, io.save_new]

  made = Packet(case)
  edition = case.editions.size
  team_file = write_printing(folder, edition, :team, made.team_text)
  outside_text = made.outside_text else return [team_file]
  [team_file, write_printing(folder, edition, :outside, outside_text)]
}

// Returns the name of a file that has this text. It writes a new one unless the set has such a
// file.
fn write_printing(folder: Path, edition: Int, audience: Audience, text: Str) -> Text {
  earlier = printings(folder).filter(each => each.edition == edition and each.audience == audience)
  for printing in earlier.sorted_by(each => each.number) {
    name = printing.name()
    if has_text("{folder}/{name}", text) { return name }
  }

  name = first_free_name(folder, packet_stem(edition, audience), "txt")
  io.save_new("{folder}/{name}", text)
  name
}

// What this user can't read as a file is of no use for printing.
fn has_text(file: Path, text: Str) -> Bool {
  found = io.read(file) catch e {
    if e.reason is :missing | :denied | :is_folder { return false }
    fail e
  }

  found == text.bytes
}
