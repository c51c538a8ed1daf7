// Keeps the logbook in a file, which several games may share.
import io
import json
import ./logbook { Logbook }

// The screen stands still during a save, and a game that was suspended in the middle of its own
// could hold the file for ever.
const longest_wait = 2s

pub fn load(file: Path) -> Logbook {
  contents = io.read(file) catch io.Error { reason: :missing, .. } { return Logbook.new() }
  json.decode_saved<Logbook>(contents)
}

// Adds these bests to those in the file, all at once or not at all. Returns what the file held
// before, or none if the save failed.
pub fn save(file: Path, ours: Logbook) -> Logbook? {
  // The file is written in only this way, under a lock and never in place.
  claim never uses files except [io.update]
  claim if result is not none { io.update returned _ }

  var found = Logbook.new()

  // As a cleanup, it finishes even if the terminal is closed meanwhile.
  as_cleanup(() => io.update(file, wait: longest_wait, contents => {
    (had, text) = updated(contents, ours)
    found = had
    text.into_bytes()
  })) catch _ {
    return none
  }

  found
}

// Returns the logbook that's in a file's contents, and the text to replace them with.
fn updated(contents: [u8]?, ours: Logbook) -> (Logbook, Text) fails json.Error {
  // **No saved best is lost or lowered.** The new text has every best of ours, and of the file's.
  claim if succeeds { json.spells(result.1, result.0.merged(ours)) }
  claim if contents is some(saved) {
    every theirs: Logbook {
      if json.spells(saved, theirs) { succeeds and result.0 == theirs }
    }
  } else {
    succeeds and result.0 == Logbook.new()
  }

  found = if contents is some(saved) { json.decode_saved<Logbook>(saved) } else { Logbook.new() }
  (found, json.encode(found.merged(ours)))
}
