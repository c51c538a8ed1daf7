// What the screen shows, and what each key does.
import extra/term_ui as ui
import extra/tui { Frame, Key }
import ./attempt { Attempt }
import ./banner
import ./board
import ./camera { Camera }
import ./figure
import ./flags
import ./game { Choice, Command, Game }
import ./gauges
import ./gorge
import ./picture { Look, Picture }
import ./saving
import ./walker { ticks_per_second }

// On a smaller screen the gauges and the flags can't be read.
const min_columns = 60
const min_rows = 18

const bindings: List<(Key, Command)> = [
  (:left, :move(:slide(:left))),
  (:char('a'), :move(:slide(:left))),
  (:right, :move(:slide(:right))),
  (:char('d'), :move(:slide(:right))),
  (:up, :move(:walk)),
  (:char('w'), :move(:walk)),
  (:down, :move(:stand)),
  (:char('s'), :move(:stand)),
  (:char('p'), :pause),
  (:char('r'), :go_on),
  (:char(' '), :go_on),
  (:enter, :go_on),
  (:char('g'), :go_back),
  (:char('b'), :leave),
]

const board_bindings: List<(Key, Choice)> = [
  (:up, :up),
  (:char('w'), :up),
  (:down, :down),
  (:char('s'), :down),
  (:char(' '), :cross),
  (:enter, :cross),
  (:char('t'), :practice),
]

// This runs again after any input or timer, so it changes the game only inside a handler or for
// `keys`, which are those typed since it last ran. `is_backed_up` says that the terminal has yet to
// take the last frame.
pub fn show(edit game: Game, keys: [Key], look: Look, is_backed_up: Bool, file: Path) {
  ui.with_size((columns, rows) => {
    has_room = columns >= min_columns and rows >= min_rows
    play(edit game, keys, look, has_room, is_backed_up, file)
  })
}

fn play(edit game: Game, keys: [Key], look: Look, has_room: Bool, is_backed_up: Bool, file: Path) {
  // **Only the timer moves time.** Each of its beats is worth one tick at most.
  claim before Game.tick(ticked) {
    last ui.every(
      "tick",
      if ticked.stage is :rope(now) and now.speed is :practice { 80ms } else { 40ms },
    ) returned true
  }

  claim Game.tick.calls.size <= 1
  claim if not has_room or is_backed_up { Game.tick never called }

  // **Nothing happens out of sight.** While the screen is too small, the crossing stays as it was.
  claim if not has_room { game.is_unmoved_from(old game) }

  for key in keys.map(key => without_case(key)) {
    if key is :char('q') { return ui.quit() }
    if has_room { press(edit game, key) }
  }

  // This doesn't take Ctrl-Z, so term_ui goes on to suspend the program.
  ui.intercept_keys(event => {
    if event is :key(:char('z'), :ctrl) { game.pause() }
    false
  })

  // Beats that were missed aren't made up, since the player couldn't have seen those ticks.
  if ui.every("tick", game.tick_time()) {
    if not has_room {
      game.pause()
    } else if not is_backed_up {
      game.tick()

      // The next frame waits for this, so a best that the banner shows is already safe.
      if game.is_save_due() { saving.save_new_bests(edit game, file) }
    }

    // The view runs again after a handler, and only that run is shown.
    return
  }

  if has_room {
    ui.canvas((edit frame) => draw(edit frame, game, look))
  } else {
    ui.text("Paused. Make the terminal at least {min_columns} by {min_rows}, or press Q to quit.")
  }
}

fn press(edit game: Game, key: Key) {
  if game.stage is :board(_) {
    for (bound, choice) in board_bindings {
      if key == bound { game.choose(choice) }
    }
  } else {
    for (bound, command) in bindings {
      if key == bound { game.press(command) }
    }
  }
}

fn draw(edit frame: Frame, game: Game, look: Look) {
  // No frame of the rope leaves out the flags, the walker or the gauges, or draws them from another
  // attempt.
  claim if game.stage is :rope(_) {
    flags.draw called and figure.draw called and gauges.draw called
  }

  claim before flags.draw(crossing: shown) {
    game.stage is :rope(now) and identical(shown, now.crossing)
  }

  claim before figure.draw(attempt: shown) { game.stage is :rope(now) and identical(shown, now) }
  claim before gauges.draw(game: totals, attempt: shown) {
    identical(totals, game) and game.stage is :rope(now) and identical(shown, now)
  }

  match game.stage {
    :board(selected) => board.draw(edit frame, game, selected)
    :rope(attempt) => draw_rope(edit frame, game, attempt, look)
  }
}

fn draw_rope(edit frame: Frame, game: Game, attempt: Attempt, look: Look) {
  var scene = Picture.new(frame.columns, frame.rows - gauges.rows_above - gauges.rows_below, look)
  camera = Camera.new(scene)
  gorge.draw(edit scene, camera, attempt.crossing)
  seconds = F64(attempt.crossing.ticks + attempt.ticks_since_end()) / F64(ticks_per_second)
  flags.draw(edit scene, camera, attempt.crossing, seconds)
  figure.draw(edit scene, camera, attempt)
  scene.show(edit frame, gauges.rows_above)
  gauges.draw(edit frame, game, attempt)
  banner.draw(edit frame, gauges.rows_above, game, attempt)
}

// Caps Lock shouldn't cost anyone a fall.
fn without_case(key: Key) -> Key {
  if key is :char(letter) { :char(letter.lower_ascii()) } else { key }
}
