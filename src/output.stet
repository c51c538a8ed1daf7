// Keeps track of whether the terminal has taken all that was drawn. term_ui waits only half a
// second for that, and then its timers beat on with no frames between them.
import screen_io { ScreenIo }
import tasks

pub shared port Output = Backlog { start_draw, finish_draw, is_backed_up }

pub type Backlog { unfinished_draws: Size = 0 }

pub fn Backlog.new() -> Backlog { Backlog {} }

fn Backlog.start_draw(edit self) { @unfinished_draws += 1 }

fn Backlog.finish_draw(edit self) { @unfinished_draws -= 1 }

pub fn Backlog.is_backed_up(self) -> Bool { @unfinished_draws > 0 }

// Passes each call on to the real screen, and tells `Output` of each draw.
pub data WatchedScreen {}

pub WatchedScreen is ScreenIo {
  forward size, palette, is_full_screen, hold, release, read, wait_for_resize, suspend

  // After a signal, term_ui would block here on a frozen terminal, ahead of the last save. It only
  // turns off its modes, which `terminal.full_screen` does again.
  fn write(self, text: Str) {
    if not tasks.is_canceled() { ScreenIo.write(text) }
  }

  fn draw(self, text: Str) -> ScreenIo.draw {
    Output.start_draw()
    outcome = ScreenIo.draw(text)
    Output.finish_draw()
    outcome
  }
}
