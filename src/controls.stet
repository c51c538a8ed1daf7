// What each key does.
import extra/term_ui as ui
import extra/tui { Key }
import ./game { Choice, Command, Game }

const rope_bindings: List<(Key, Command)> = [
  (:left, :move(:slide(:left))),
  (:char('a'), :move(:slide(:left))),
  (:right, :move(:slide(:right))),
  (:char('d'), :move(:slide(:right))),
  (:up, :move(:walk)),
  (:char('w'), :move(:walk)),
  (:down, :move(:stand)),
  (:char('s'), :move(:stand)),
  (:char('p'), :pause),
  (:char('r'), :go_on),
  (:char(' '), :go_on),
  (:enter, :go_on),
  (:char('g'), :go_back),
  (:char('b'), :leave),
]

const board_bindings: List<(Key, Choice)> = [
  (:up, :up),
  (:char('w'), :up),
  (:down, :down),
  (:char('s'), :down),
  (:char(' '), :cross),
  (:enter, :cross),
  (:char('t'), :practice),
]

pub type Wish = play_on | quit

// Gives the game each key in turn, up to any Q. If the screen has no room, only Q counts.
pub fn apply_keys(edit game: Game, keys: [Key], has_room: Bool) -> Wish {
  for key in keys.map(key => without_case(key)) {
    if key is :char('q') { return :quit }
    if has_room { press(edit game, key) }
  }

  :play_on
}

fn press(edit game: Game, key: Key) {
  if game.stage is :board(_) {
    for (bound, choice) in board_bindings {
      if key == bound { game.choose(choice) }
    }
  } else {
    for (bound, command) in rope_bindings {
      if key == bound { game.press(command) }
    }
  }
}

// Caps Lock shouldn't cost anyone a fall.
fn without_case(key: Key) -> Key {
  if key is :char(letter) { :char(letter.lower_ascii()) } else { key }
}

// This doesn't take Ctrl-Z, so term_ui goes on to suspend the program.
pub fn pause_at_ctrl_z(edit game: Game) {
  ui.intercept_keys(event => {
    if event is :key(:char('z'), :ctrl) { game.pause() }
    false
  })
}
