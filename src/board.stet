// Draws the board, on which the player chooses a rope.
import extra/tui { Color, Frame, Style }
import ./game { Game }
import ./lettering { draw_totals, faint, not_saved, put_centered, strong }
import ./logbook { Logbook, Medal, medal_for }
import ./rope { Rope, last_rope, meters_of }

const heading = "  ROPE  LENGTH                        BEST  MEDAL "

table medal_color(medal: Medal) -> Color {
  :bronze => :rgb(0xd7, 0x87, 0x5f)
  :silver => :usual
  :gold   => :yellow
}

pub fn draw(edit frame: Frame, game: Game, selected: Rope) {
  frame.put(1, 0, "TIGHTROPE IN THE WIND", strong)
  draw_totals(edit frame, 0, game)
  if game.is_unsaved {
    put_centered(edit frame, 1, not_saved, Style { color: :red, bold: true })
  }

  top = (frame.rows - last_rope) / 2 - 2
  put_centered(edit frame, top, heading, faint)
  for rope in 1..=last_rope {
    draw_rope(edit frame, top + rope, game.logbook, rope, is_selected: rope == selected)
  }

  if not game.logbook.is_open(selected) {
    put_centered(
      edit frame,
      top + last_rope + 2,
      "Cross rope {selected - 1} to open it, or press T to practice",
      strong,
    )
  }

  put_centered(edit frame, frame.rows - 1, "↑↓ select   Enter cross   T practice   Q quit", faint)
}

fn draw_rope(edit frame: Frame, row: Int, logbook: Logbook, rope: Rope, is_selected: Bool) {
  meters = meters_of(rope)
  marker = if is_selected { ">" } else { " " }
  span = "├{"─".repeat(2 * meters / 5 - 2)}┤".pad_end(22)
  style = Style { reverse: is_selected, dim: not logbook.is_open(rope) }
  left = frame.columns / 2 - heading.size / 2
  frame.put(left, row, "{marker} {rope}     {meters} m  {span} ", style)

  if not logbook.is_open(rope) { return frame.append(" locked", faint) }
  best = logbook.best(rope) else return frame.append(" open", Style {})
  medal = medal_for(rope, best)
  frame.append("{best}".pad_start(5), strong)
  frame.append("  {medal.name.upper_ascii()}", Style { color: medal_color(medal), bold: true })
}
