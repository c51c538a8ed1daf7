// The message across the sky, when the game is waiting for the player.
import extra/tui { Frame, Style, display_width }
import ./attempt { Attempt }
import ./game { Game, rope_after }
import ./lettering { not_saved, put_centered }
import ./logbook { medal_for }
import ./rope { last_rope }

const step_out = "Press ↑ to step out, or B for the board"

// The first line is a heading. There are none while the walker is under way.
fn lines_for(game: Game, attempt: Attempt) -> List<Text> {
  crossing = attempt.crossing
  match attempt.state {
    :fallen(_) => [
      "YOU FELL at {crossing.whole_meters_behind()} of {crossing.meters()} m",
      "Press G to go back to {crossing.checkpoint_meters()} m and practice",
      "Press R to try again, or B for the board",
    ]
    :across(_) => lines_on_platform(game, attempt)
    :stepping_out(_) | :under_way => []
    :waiting(:checkpoint) => ["BACK AT {crossing.checkpoint_meters()} m", step_out]
    :paused => ["PAUSED", "Press P to go on, or B for the board"]
    :waiting(:start) => [
      "TIGHTROPE IN THE WIND",
      "Leaning left? Tap right, early and gently.",
      "Flags up? Wait for BRACE, and tap back at RELEASE.",
      "Don't set off in a gust of 3.",
      step_out,
    ]
  }
}

fn lines_on_platform(game: Game, attempt: Attempt) -> List<Text> {
  points = attempt.crossing.points()
  var lines: List<Text> = [
    "ACROSS! {points.total()} points   {award(game, attempt)}",
    "distance {points.distance}   poise {points.poise}   pace {points.pace}",
  ]

  if attempt.speed is :full and attempt.crossing.rope == last_rope {
    lines.push("*** BRAVO! You have crossed all eight ropes! ***")
  }

  if game.is_unsaved { lines.push(not_saved) }
  lines.push(match rope_after(attempt) {
    some(_) => "Press Space for a longer, windier rope, B for the board"
    none => "Press Space for the board"
  })

  lines
}

fn award(game: Game, attempt: Attempt) -> Text {
  if attempt.speed is :practice { return "PRACTICE" }

  medal = medal_for(attempt.crossing.rope, attempt.crossing.points().total()).name.upper_ascii()
  if game.is_new_best { "{medal}   NEW BEST" } else { medal }
}

pub fn draw(edit frame: Frame, first_row: Int, game: Game, attempt: Attempt) {
  lines = lines_for(game, attempt)
  width = lines.map(line => display_width(line)).max() else return
  for index, line in lines {
    style = Style { bold: index == 0, reverse: true }
    put_centered(edit frame, first_row + index, " ".repeat(width + 4), style)
    put_centered(edit frame, first_row + index, line, style)
  }
}
