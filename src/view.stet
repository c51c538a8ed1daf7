// What the screen shows.
import extra/term_ui as ui
import extra/tui { Frame }
import ./attempt { Attempt }
import ./banner
import ./board
import ./camera { Camera }
import ./figure
import ./flags
import ./game { Game }
import ./gauges
import ./gorge
import ./picture { Look, Picture }
import ./walker { ticks_per_second }

// On a smaller screen the gauges and the flags can't be read.
const min_columns = 60
const min_rows = 18

pub fn fits(columns: Size, rows: Size) -> Bool { columns >= min_columns and rows >= min_rows }

pub fn show(game: Game, look: Look, has_room: Bool) {
  if has_room {
    ui.canvas((edit frame) => draw(edit frame, game, look))
  } else {
    ui.text("Paused. Make the terminal at least {min_columns} by {min_rows}, or press Q to quit.")
  }
}

fn draw(edit frame: Frame, game: Game, look: Look) {
  // No frame of the rope leaves out the flags, the walker or the gauges, or draws them from another
  // attempt.
  claim if game.stage is :rope(_) {
    flags.draw called and figure.draw called and gauges.draw called
  }

  claim before flags.draw(crossing: shown) {
    game.stage is :rope(now) and identical(shown, now.crossing)
  }

  claim before figure.draw(attempt: shown) { game.stage is :rope(now) and identical(shown, now) }
  claim before gauges.draw(game: totals, attempt: shown) {
    identical(totals, game) and game.stage is :rope(now) and identical(shown, now)
  }

  match game.stage {
    :board(selected) => board.draw(edit frame, game, selected)
    :rope(attempt) => draw_rope(edit frame, game, attempt, look)
  }
}

fn draw_rope(edit frame: Frame, game: Game, attempt: Attempt, look: Look) {
  var scene = Picture.new(frame.columns, frame.rows - gauges.rows_above - gauges.rows_below, look)
  camera = Camera.new(scene)
  gorge.draw(edit scene, camera, attempt.crossing)
  seconds = F64(attempt.crossing.ticks + attempt.ticks_since_end()) / F64(ticks_per_second)
  flags.draw(edit scene, camera, attempt.crossing, seconds)
  figure.draw(edit scene, camera, attempt)
  scene.show(edit frame, gauges.rows_above)
  gauges.draw(edit frame, game, attempt)
  banner.draw(edit frame, gauges.rows_above, game, attempt)
}
