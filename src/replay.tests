// Reads back what the program sent to an 80 by 24 terminal.
import extra/tui { Frame, Pane }

const end_of_frame = "\x1b[?2026l"

// Plays the output on a terminal emulator, which `after_frame` sees as each frame ends. Returns the
// screen that's left.
fn replay(output: [u8], after_frame: fn(Pane)) -> Frame {
  var pane = Pane.new(80, 24, 0)
  for frame in output.utf8_lossy().split_text(end_of_frame) {
    _ = pane.push("{frame}{end_of_frame}".bytes)
    after_frame(pane)
  }

  pane.frame(0)
}

pub fn last_frame(output: [u8]) -> Frame {
  replay(output, _ => {})
}

// Each frame that shows the rope, and not the board.
pub fn frames_of_rope(output: [u8]) -> List<Frame> {
  var frames = List<Frame>()
  _ = replay(output, pane => {
    frame = pane.frame(0)
    if frame.text().contains("LEAN") { frames.push(frame) }
  })

  frames
}

// One row of each of those frames.
pub fn rows_shown(output: [u8], row: Size) -> List<Text> {
  frames_of_rope(output).map(frame => "{frame.text().lines()[row]}")
}
