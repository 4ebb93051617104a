// The files in a case's folder.
import io
import json
import ./cases { Case }
import ./packet { Packet }
import ./versions

pub data StaleVersion {}

// The folder has this edition's file, but case.json is missing or is from before it was issued.
pub data UnknownEdition { number: Int }

fn case_file(folder: Path) -> Path { "{folder}/case.json" }

fn packet_name(edition: Int) -> Text { "edition-{edition}.txt" }

// Returns the highest edition that has a file, or else 0.
fn last_printed(folder: Path) -> Int {
  numbers = io.list_names(folder).filter_map(name => {
    number = try name.trim_prefix("edition-").trim_suffix(".txt").to_int()
    if name == packet_name(number) { number } else { none }
  })

  numbers.max() else 0
}

// A folder with no case in it begins a new one.
fn read_case(folder: Path) -> Case {
  bytes = io.read(case_file(folder)) catch io.Error { reason: :missing, .. } { return Case() }
  json.decode_saved<Case>(bytes)
}

// A file that can't be read, or is refused, is left as it is.
pub fn load(folder: Path) -> Case {
  claim if succeeds { versions.is_sound(result) }

  case = read_case(folder)
  if not versions.check(case) { fail StaleVersion {} }

  // A case that doesn't know an edition would give that edition's tab numbers out again.
  printed = last_printed(folder)
  if printed > case.editions.size { fail UnknownEdition { number: printed } }
  case
}

pub fn save(folder: Path, case: Case) {
  claim if succeeds {
    any io.save(path, saved, _) returned _ {
      path == case_file(folder) and saved == json.encode(case).bytes
    }
  }

  io.save(case_file(folder), json.encode(case))
}

// Writes the latest edition's printing list, contents and sheets to one file, and returns its name.
pub fn write_packet(folder: Path, case: Case) -> Text {
  require not case.has_changes()

  name = packet_name(case.editions.size)
  io.save("{folder}/{name}", Packet(case, case.register).text())
  name
}
