// Passes the bests between a game and its logbook's file, at a finish and on the way out.
import ./game { Game }
import ./logbook_file

// Saves the game's bests if any is unsaved, and takes in those that other games have saved.
pub fn save_new_bests(edit game: Game, file: Path) {
  claim logbook_file.save.calls.size == if old game.is_unsaved { 1 } else { 0 }
  claim before logbook_file.save(_, saved) { saved == old game.logbook }
  claim game.is_unsaved == (logbook_file.save returned none)

  if game.is_unsaved and logbook_file.save(file, game.logbook) is some(found) {
    game.note_save(found)
  }
}
