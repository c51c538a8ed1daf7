// Brings keys and time to the game, and the game to the screen. A key goes from keyboard.stet
// through `run_pass` to controls.stet, which calls the game.
import screen_io { ScreenIo }
import extra/term_ui as ui
import extra/tui { Key }
import ./controls
import ./game { Game }
import ./keyboard { KeyQueue, Keyboard, QueuedInput }
import ./output { Backlog, Output, WatchedScreen }
import ./picture { Look }
import ./saving
import ./view

// Runs term_ui, with our own keyboard and watch on its output, until the game is quit or
// interrupted.
pub fn run(edit game: Game, look: Look, file: Path) -> ui.Ending {
  options = ui.Options { uses_mouse: false }
  with Output = Backlog.new(), ScreenIo = WatchedScreen {} {
    with Keyboard = KeyQueue.new(), ScreenIo = QueuedInput {} {
      ui.run(edit game, options, (edit draft, edit provider) => with ui.View = edit provider {
        (keys, is_backed_up) = (Keyboard.take_keys(), Output.is_backed_up())
        ui.with_size((columns, rows) => {
          run_pass(edit draft, keys, view.fits(columns, rows), is_backed_up, look, file)
        })
      })
    }
  }
}

// Deals with the keys, and then with a beat of the timer or else the next frame. term_ui runs
// several passes for each input or timer, so this changes the game only inside a handler or for
// `keys`, which are those typed since the last pass. `is_backed_up` says that the terminal has yet
// to take the last frame.
pub fn run_pass(
  edit game: Game,
  keys: [Key],
  has_room: Bool,
  is_backed_up: Bool,
  look: Look,
  file: Path,
) {
  // **Only the timer moves time.** Each of its beats is worth one tick at most.
  claim before Game.tick(ticked) {
    last ui.every(
      "tick",
      if ticked.stage is :rope(now) and now.speed is :practice { 80ms } else { 40ms },
    ) returned true
  }

  claim Game.tick.calls.size <= 1
  claim if not has_room or is_backed_up { Game.tick never called }

  // **Nothing happens out of sight.** While the screen is too small, the crossing stays as it was.
  claim if not has_room { game.is_unmoved_from(old game) }

  if controls.apply_keys(edit game, keys, has_room) is :quit { return ui.quit() }
  controls.pause_at_ctrl_z(edit game)

  // Another pass follows a beat, and only that one is shown.
  if ui.every("tick", game.tick_time()) {
    handle_beat(edit game, has_room, is_backed_up, file)
  } else {
    view.show(game, look, has_room)
  }
}

// Beats that were missed aren't made up, since the player couldn't have seen those ticks.
fn handle_beat(edit game: Game, has_room: Bool, is_backed_up: Bool, file: Path) {
  if not has_room { return game.pause() }
  if is_backed_up { return }
  game.tick()

  // The next frame waits for this, so a best that the banner shows is already safe.
  if game.is_save_due() { saving.save_new_bests(edit game, file) }
}
