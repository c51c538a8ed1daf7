// tightrope
//
// Runs the game on the terminal until the player quits.
import cli
import io
import json
import screen_io { ScreenIo }
import settings
import terminal
import extra/term_ui as ui
import ./crossing
import ./event_loop
import ./game { Game }
import ./logbook_file
import ./picture { Look }
import ./saving

// Time has one way in, which is the timer in `event_loop.run_pass`.
claim never uses Game.tick except [event_loop.run_pass]
claim never uses crossing.Crossing.tick except [Game.tick]

// The logbook has one way out, and other games' bests have one way in.
claim never uses files except [files.read, logbook_file.save]
claim never uses Game.note_save except [saving.save_new_bests]

// Cross a gusty gorge on a tightrope.
data Options {
  seed: u64?,          // play the same winds as another game with this seed
  logbook: cli.File?,  // keep the bests in this file, and not in ~/.tightrope.json
}

Options is cli.Cli

// How long the program has to finish after a signal such as SIGTERM. A save gives up 5 s after the
// signal, and there has to be time left to say so.
const time_to_stop = 6s

fn look_for_terminal() -> Look {
  match terminal.palette(:output) {
    :true_color => :painted
    :ansi256 => :poster
    :ansi16 | :no_color | :plain => :silhouettes
  }
}

// Takes over the terminal for as long as the game runs, and then puts it back.
fn play_full_screen(edit game: Game, file: Path) -> ui.Ending {
  look = look_for_terminal()
  (ended_by, received) = terminal.full_screen(time_to_stop, screen => with ScreenIo = screen.io() {
    ending = event_loop.run(edit game, look, file)

    // Once the terminal is put back, Ctrl-C or a signal would cut this short without a word.
    saving.save_new_bests(edit game, file)
    ending
  })

  // If a signal stopped the program, it exits by that signal once main has returned.
  if received is some(signal) { Signals.exit_with_signal(signal) }
  ended_by
}

// Plays until the player quits or a signal arrives, says what went wrong, and returns the exit
// code.
pub fn play_and_report(edit game: Game, file: Path) -> u8 {
  // **Quitting never drops a best without a word.**
  claim (report_unsaved called) == game.is_unsaved
  claim if game.is_unsaved { result != 0 }

  code: u8 = {
    match play_full_screen(edit game, file) {
      :quit => if game.is_unsaved { 1 } else { 0 }
      :interrupted => 130  // as a shell reports Ctrl-C
    }
  } catch e {
    io.report(1, "tightrope: can't use the terminal: {e}")
  }

  if game.is_unsaved { report_unsaved(file) }
  code
}

fn report_unsaved(file: Path) {
  Log.line("tightrope: your new bests weren't saved in the logbook {file.display()}")
}

pub fn main() -> u8 {
  options = cli.read<Options>("tightrope") catch e { return cli.report(e) }
  file = options.logbook?.path()
    else settings.path("HOME/.tightrope.json")
    else return io.report(1, "tightrope: HOME isn't set, so name a logbook with --logbook FILE")
  logbook = logbook_file.load(file) catch e {
    return match e {
      io.Error(problem) => io.report(1, "tightrope: can't read the logbook {problem}")
      json.Error(_) => io.report(1, "tightrope: the logbook {file.display()} is damaged")
    }
  }

  var game = Game.new(options.seed else Random.bytes(8).load_le64(0), logbook)
  play_and_report(edit game, file)
}
