// A Session runs the view with no terminal.
import extra/tui { Frame }

const left = "\x1b[D"
const right = "\x1b[C"
const up = "\x1b[A"
const down = "\x1b[B"

type Sitting { game: Game, session: ui.Session, look: Look = :painted }

fn Sitting.new(seed: u64 = 1, size: (Int, Int) = (80, 24)) -> Sitting {
  var sitting = Sitting { game: Game.new(seed), session: ui.Session.new(size) }
  _ = sitting.render()
  sitting
}

fn Sitting.render(edit self) -> Frame {
  @session.render((edit provider) => with ui.View = edit provider { show(edit @game, @look) })
}

// Types the keys, lets that much time go by, and returns the screen.
fn Sitting.play(edit self, keys: Str, time: Duration = tick_time) -> Frame {
  @session.send_keys(keys)
  _ = @render()
  @session.advance(time)
  @render()
}

test "arrows and letters of either case slide the pole, walk and stand" {
  (go_left, go_right, walk, stand) =
    each((left, right, up, down), ("a", "d", "w", "s"), ("A", "D", "W", "S"))
  var sitting = Sitting.new()
  _ = sitting.play("{go_right}{go_right}{go_right}{go_left}{walk}")
  expect sitting.game.crossing.walker.pole.aim == 2 and sitting.game.crossing.walker.is_walking
  _ = sitting.play(stand)
  expect not sitting.game.crossing.walker.is_walking
}

test "holding a key down doesn't speed up the game or the walk" {
  held = each(up, left, "r")
  var sitting = Sitting.new()
  _ = sitting.play(up)
  for _ in 1..100 { _ = sitting.play(held.repeat(3), 10ms) }
  expect sitting.game.crossing.ticks == 25 and sitting.game.crossing.walker.walked == 25
}

test "time that the player didn't see, as after Ctrl-Z, isn't made up" {
  var sitting = Sitting.new()
  _ = sitting.play(up, 1m)
  expect sitting.game.crossing.ticks == 1
}
