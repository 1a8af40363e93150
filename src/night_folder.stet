// The folder that holds one night's ledger.
import error
import io
import json
import ./ledger { Ledger }

fn ledger_file(folder: Path) -> Path { "{folder}/ledger.json" }

// Returns none if no night has been recorded there.
pub fn load(folder: Path) -> Ledger? {
  file = ledger_file(folder)
  saved = io.read(file) catch io.Error { reason: :missing, .. } { return none }
  json.decode_saved<Ledger>(saved) catch e { fail error.other("{file.display()} is damaged: {e}") }
}

pub fn save(folder: Path, night: Ledger) { io.save(ledger_file(folder), json.encode(night)) }

// Creates the folder if it's missing, and keeps other revivers out until the lock is dropped.
pub fn lock(folder: Path) -> io.Lock {
  io.make_folders(folder)
  io.lock("{folder}/", 0s) catch io.Error { reason: :busy, .. } {
    fail error.other("another reviver is using {folder.display()}")
  }
}
