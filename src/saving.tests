// When the bests are saved, by whole games that share a simulated disk.
import server/scenarios { read_file, remove_file, run_command, set_disk_fault, wait, write_file }
import ./machine { Running, with_machine }

fn logbook_text(first: Str, second: Str = "null") -> Text {
  "\{\"bests\":[{first},{second},null,null,null,null,null,null]}"
}

test "a best outlives a game that's killed as its banner shows" with scenarios {
  set_time_limit(120s)
  (options, file) = each(("", "/ann/.tightrope.json"), ("--logbook book", "book"))
  with_machine([("/ann/letter", "")], () => {
    first = Running.new(options)
    first.cross(1, 560)
    expect first.shows("560 points GOLD NEW BEST") and not first.shows("NOT SAVED")
    first.process.signal(:kill)

    expect Running.new(options).shows("1 20 m 560 GOLD > 2 25 m open 3 30 m locked")
    expect read_file(file) == logbook_text("560")
  })
}

test "two games that share a logbook keep each other's bests" with scenarios {
  set_time_limit(120s)
  with_machine([("book", logbook_text("480"))], () => {
    (first, second) = (Running.new(), Running.new())
    first.cross(2, 650)
    second.press("w")
    second.cross(1, 550)
    expect second.shows("SCORE 1200")

    third = Running.new()
    expect third.shows("1 20 m 550 GOLD 2 25 m 650 SILVER > 3 30 m open")
    expect third.shows("SCORE 1200")
  })
}

test "a score that another game has beaten meanwhile is no NEW BEST" with scenarios {
  set_time_limit(120s)
  with_machine([], () => {
    (first, second) = (Running.new(), Running.new())
    first.cross(1, 560)
    second.cross(1, 550)
    expect second.shows("550 points GOLD") and not second.shows("NEW BEST")
    expect read_file("book") == logbook_text("560")
  })
}

test "a damaged or unreadable logbook is named, and left untouched" with scenarios {
  set_time_limit(120s)
  with_machine([("book", "hello"), ("shelf/atlas", "")], () => {
    for file in ["book", "shelf"] {
      ended = run_command("--logbook {file}")
      expect ended.exit_code == 1 and ended.stderr.lines().size == 1
      expect ended.stderr.replace("\"", "").contains("logbook {file}")
    }

    expect read_file("book") == "hello"
  })
}

test "a failed save says so, and the next finish saves both bests" with scenarios {
  set_time_limit(120s)
  with_machine([], () => {
    game = Running.new()
    set_disk_fault(:full)
    game.cross(1, 560)
    expect game.shows("NEW BEST") and game.shows("NOT SAVED")

    set_disk_fault(:ok)
    wait(1s)
    expect game.shows("NOT SAVED") and read_file("book") is none
    game.cross(2, 650)
    expect not game.shows("NOT SAVED") and read_file("book") == logbook_text("560", "650")
  })
}

test "a failed save is tried again even at a finish that sets no best" with scenarios {
  set_time_limit(120s)
  (points, start, beat) = each((540, " ", 40ms), (560, "t", 80ms))
  with_machine([], () => {
    game = Running.new()
    set_disk_fault(:full)
    game.cross(1, 550)
    game.press("bw")
    expect game.shows("> 1 20 m 550 GOLD") and game.shows("NOT SAVED")

    set_disk_fault(:ok)
    game.cross(1, points, start, beat)
    expect game.shows("ACROSS! {points}") and read_file("book") == logbook_text("550")
  })
}

test "a crossing in which the walker went back writes no logbook" with scenarios {
  set_time_limit(120s)
  with_machine([], () => {
    game = Running.new()
    game.press(" w")
    while not game.shows("YOU FELL") { wait(1s) }
    game.cross(1, 560, start: "g", beat: 80ms)
    expect game.shows("560 points PRACTICE") and read_file("book") is none

    game.press("b")
    expect game.shows("FALLS 1 SCORE 0") and game.shows("> 1 20 m open 2 25 m locked")
  })
}

test "a slow save holds back the banner, and finishes even if the terminal is closed"
    with scenarios {
  set_time_limit(120s)
  with_machine([], () => {
    game = Running.new()
    set_disk_fault(:slow(500ms))
    game.cross(1, 560)
    expect not game.shows("ACROSS")

    game.process.signal(:hup)
    expect game.process.wait_for_exit(5s) is not none and read_file("book") == logbook_text("560")
  })
}

test "Q saves a best that couldn't be saved at the finish" with scenarios {
  set_time_limit(120s)
  with_machine([], () => {
    game = Running.new("--logbook d/l.json")
    game.cross(1, 560)
    expect game.shows("NOT SAVED")

    write_file("d/letter", "")
    game.press("q")
    expect game.process.wait_for_exit(1s) == 0 and game.last_words() == ""
    expect Running.new("--logbook d/l.json").shows("1 20 m 560 GOLD")
  })
}

test "Q says that a best wasn't saved, once the screen is put back" with scenarios {
  set_time_limit(120s)
  with_machine([], () => {
    game = Running.new("--logbook d/l.json")
    game.cross(1, 560)
    game.press("q")
    expect game.process.wait_for_exit(1s) == 1
    expect game.last_words().contains("bests weren't saved in the logbook d/l.json")
  })
}

test "a signal during a very slow save leaves the best in the logbook, or says that it isn't"
    with scenarios {
  set_time_limit(120s)
  (sync_time, is_saved) = each((3s, true), (20s, false))
  with_machine([], () => {
    game = Running.new()
    set_disk_fault(:slow(sync_time))
    game.cross(1, 560)
    game.process.signal(:term)
    expect game.process.wait_for_exit(10s) == 143
    if is_saved {
      expect read_file("book") == logbook_text("560")
    } else {
      expect game.last_words().contains("bests weren't saved in the logbook book")
    }
  })
}

test "a logbook that turns up damaged is left alone, and SIGQUIT saves once it's gone"
    with scenarios {
  set_time_limit(120s)
  with_machine([], () => {
    game = Running.new()
    write_file("book", "oops")
    game.cross(1, 560)
    expect game.shows("distance 200 poise 200 pace 160") and game.shows("NOT SAVED")
    expect read_file("book") == "oops"

    remove_file("book")
    game.process.signal(:quit)
    expect game.process.wait_for_exit(1s) == 128 + 3 and read_file("book") == logbook_text("560")
  })
}
