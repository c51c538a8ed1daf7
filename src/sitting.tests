// Plays the game by its keys and reads its screens, with no terminal.
import system { FakeDisk }
import extra/term_ui as ui
import extra/tui { Frame }
import ./event_loop { run_pass }
import ./game { Game }
import ./keyboard { KeyQueue }
import ./picture { Look }
import ./players { crossing_of, is_on_rope, waiting_on_rope }
import ./view
import ./walker { tick_time }

pub const left = "\x1b[D"
pub const right = "\x1b[C"
pub const up = "\x1b[A"
pub const down = "\x1b[B"

pub type Sitting { pub game: Game, pub session: ui.Session, queue: KeyQueue, look: Look }

pub fn Sitting.new(
  take game: Game = waiting_on_rope(1),
  size: (Int, Int) = (80, 24),
  look: Look = :painted,
) -> Sitting {
  var sitting = Sitting { game, session: ui.Session.new(size), queue: KeyQueue.new(), look }
  _ = sitting.render()
  sitting
}

// The logbook's folder is missing, so every save fails.
pub fn Sitting.render(edit self) -> Frame {
  with Fs, Disk, FileInfo, FileControl = FakeDisk.new() {
    @session.render((edit provider) => with ui.View = edit provider {
      keys = @queue.take_keys()
      ui.with_size((columns, rows) => {
        has_room = view.fits(columns, rows)
        run_pass(edit @game, keys, has_room, is_backed_up: false, look: @look, file: "missing/book")
      })
    })
  }
}

// Types the keys, lets that much time go by, and returns the screen.
pub fn Sitting.play(edit self, keys: Str, time: Duration = tick_time) -> Frame {
  @queue.receive(keys, Clock.monotonic())
  _ = @render()
  @session.advance(time)
  @render()
}

// Steps out, and returns how long the next two meters take, with these keys typed every 20 ms.
pub fn Sitting.time_two_meters(edit self, held: Str = "") -> Duration {
  end = crossing_of(@game).walker.walked + 60
  var took = 0ms
  _ = @play(up, 0ms)
  while crossing_of(@game).walker.walked < end {
    _ = @play(held, 20ms)
    took += 20ms
    expect is_on_rope(@game)
  }

  took
}

// The board's row for each rope, without its padding or its drawing of the rope.
pub fn ropes_on(frame: Frame) -> List<Text> {
  screen = frame.text()
  rows = screen.lines().filter(row => row.contains("├"))
  rows.map(row => row.words().filter(word => not word.contains("├")).join(" "))
}

// The first line of the banner, which has to be drawn over scenery.
pub fn heading_of(frame: Frame) -> Text {
  frame.text().lines()[2].replace("▀", "").words().list().join(" ")
}
