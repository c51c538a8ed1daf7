// Keeps the logbook in a file, which several games may share.
import io
import json
import ./logbook { Logbook }

// The screen stands still during a save, and a game that was suspended in the middle of its own
// could hold the file for ever.
const longest_wait = 2s

pub fn load(file: Path) -> Logbook {
  contents = io.read(file) catch io.Error { reason: :missing, .. } { return Logbook.new() }
  json.decode_saved<Logbook>(contents)
}

// Adds these bests to those in the file, all at once or not at all. Returns what the file held
// before, or none if the save failed.
pub fn save(file: Path, ours: Logbook) -> Logbook? {
  var found = Logbook.new()

  // As a cleanup, it finishes even if the terminal is closed meanwhile.
  as_cleanup(() => io.update(file, wait: longest_wait, contents => {
    if contents is some(saved) { found = json.decode_saved<Logbook>(saved) }
    json.encode(found.merged(ours)).into_bytes()
  })) catch _ {
    return none
  }

  found
}
