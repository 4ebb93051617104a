// The files in a case's folder.
import io
import json
import ./cases { Case }
import ./packet { Packet }
import ./versions

pub data StaleVersion {}

fn case_file(folder: Path) -> Path { "{folder}/case.json" }

// A folder with no case in it begins a new one. A file that can't be read is left as it is.
pub fn load(folder: Path) -> Case {
  claim if succeeds { versions.is_sound(result) }

  bytes = io.read(case_file(folder)) catch io.Error { reason: :missing, .. } { return Case() }
  case = json.decode_saved<Case>(bytes)
  if not versions.check(case) { fail StaleVersion {} }
  case
}

pub fn save(folder: Path, case: Case) {
  claim if succeeds {
    any io.save(path, saved, _) returned _ {
      path == case_file(folder) and saved == json.encode(case).bytes
    }
  }

  io.save(case_file(folder), json.encode(case))
}

// Writes the latest edition's printing list, contents and sheets to one file, and returns its name.
pub fn write_packet(folder: Path, case: Case) -> Text {
  require not case.has_changes()

  name = "edition-{case.editions.size}.txt"
  io.save("{folder}/{name}", Packet(case, case.register).text())
  name
}
