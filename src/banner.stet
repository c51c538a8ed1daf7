// The message across the sky, when the game is waiting for the player.
import extra/tui { Frame, Style, display_width }
import ./game { Game }
import ./gauges { put_centered }
import ./walker { ticks_per_meter }
import ./wind { windiest_level }

// The first line is a heading. There are none while the walker is under way.
fn lines_for(game: Game) -> List<Text> {
  crossing = game.crossing
  match crossing.outcome() {
    some(:fell) => [
      "YOU FELL at {crossing.walker.walked / ticks_per_meter} of {crossing.meters()} m",
      "Press R to try again",
    ]
    some(:across) => {
      points = crossing.points()
      harder = if crossing.level < windiest_level { "longer, windier" } else { "longer" }
      [
        "ACROSS! +{points.total()}",
        "distance {points.distance}   poise {points.poise}   pace {points.pace}",
        "Press Space for a {harder} rope",
      ]
    }
    none if not game.is_paused => []
    none if crossing.ticks > 0 => ["PAUSED", "Press P to go on"]
    none => [
      "TIGHTROPE IN THE WIND",
      "Leaning left? Tap right, early and gently.",
      "Flags up? Wait for BRACE, and tap back at RELEASE.",
      "Don't set off in a gust of 3.",
      "Press ↑ to step out",
    ]
  }
}

pub fn draw(edit frame: Frame, first_row: Int, game: Game) {
  lines = lines_for(game)
  width = lines.map(line => display_width(line)).max() else return
  for index, line in lines {
    style = Style { bold: index == 0, reverse: true }
    put_centered(edit frame, first_row + index, " ".repeat(width + 4), style)
    put_centered(edit frame, first_row + index, line, style)
  }
}
