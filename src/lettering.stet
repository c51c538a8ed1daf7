// The styles and the pieces of text that the board, the banner and the gauges share.
import extra/tui { Frame, Style, display_width }
import ./game { Game }

pub const faint = Style { dim: true }
pub const strong = Style { bold: true }

pub const not_saved = "NOT SAVED: will try again at the next finish"

pub fn put_centered(edit frame: Frame, row: Int, text: Str, style: Style) {
  frame.put(frame.columns / 2 - display_width(text) / 2, row, text, style)
}

// The sitting's falls and score, at the right of a row.
pub fn draw_totals(edit frame: Frame, row: Int, game: Game) {
  totals = "FALLS {game.falls}  SCORE {game.logbook.score()}"
  frame.put(frame.columns - 1 - display_width(totals), row, totals, strong)
}
