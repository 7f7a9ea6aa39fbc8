// The file that carries the state from one run to the next.
import error
import io
import json { Json }
import ./state { State }
import ./steady { Reading }

pub data Saved { clock: Reading, known: State }

pub Saved is Json { is_saved = true }

// Returns none before the first run. A damaged file fails, since starting afresh would drop holds.
pub fn load(file: Path) -> Saved? {
  contents = io.read(file) catch io.Error { reason: :missing, .. } { return none }
  json.decode_saved<Saved>(contents) catch e {
    fail error.other("{file.display()} is damaged: {e}")
  }
}

pub fn save(file: Path, saved: Saved) {
  claim if succeeds { io.save(durable: true) returned _ }

  io.save(file, json.encode(saved))
}
