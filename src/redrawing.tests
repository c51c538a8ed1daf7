// A terminal that's wiped or resized in the middle of a game.
import server/scenarios { wait }
import ./machine { Running, with_machine }
import ./replay { last_frame }

test "Ctrl-L draws the same screen again on a wiped terminal, still paused" with scenarios {
  set_time_limit(120s)
  with_machine([], () => {
    game = Running.new()
    game.press(" \x1b[A")
    game.press("p")
    expect game.shows("Press P to go on, or B for the board")

    before = game.process.terminal_output()
    game.press("\x0c")
    wait(1s)
    since_wipe = game.process.terminal_output().bytes[before.size..]
    expect last_frame(since_wipe).text() == last_frame(before).text()
  })
}

fn Running.resize(self, columns: Int, rows: Int) {
  @process.resize(columns, rows)
  wait(100ms)
}

test "on a screen that's too small, G, R and B do nothing after a fall, and Q still quits"
    with scenarios {
  set_time_limit(120s)
  with_machine([], () => {
    game = Running.new()
    game.press(" w")
    while not game.shows("YOU FELL") { wait(1s) }
    wait(3s)  // By then the walker is out of sight.
    fall = last_frame(game.process.terminal_output()).text().lines()[..5].join("\n")

    game.resize(59, 18)
    for key in ["g", "r", "b"] { game.press(key) }
    game.resize(80, 24)
    expect last_frame(game.process.terminal_output()).text().starts_with(fall)
    expect game.shows("YOU FELL") and game.shows("FALLS 1") and not game.shows("PRACTICE")

    game.resize(59, 18)
    game.press("q")
    expect game.process.wait_for_exit(1s) == 0
  })
}
