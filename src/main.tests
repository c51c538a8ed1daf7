// Starting the game: its options, and what it needs.
import ./players { crossing_of, waiting_on_rope }
import ./replay { rows_shown }

with main

test "it says so if there's no terminal" {
  Terminal.attached = false
  expect main() == 1 and Log.lines.any(line => line.contains("can't use the terminal"))
}

test "a seed that isn't a number is refused" {
  Env.arguments = ["--seed", "gale"]
  expect main() == 2
}

test "--seed chooses the wind that's played" {
  run_as_written()
  seed = each(1..=8)
  Env.arguments = ["--seed", "{seed}"]
  Env.vars["NO_COLOR"] = "1"
  Stdin.after(100ms, " s")
  Stdin.after(4s, "q")
  expect main() == 0

  var wind = copy crossing_of(waiting_on_rope(1, seed: u64(seed))).wind
  while wind.gust is none { wind.tick() }
  expect rows_shown(Stdout.out, 1).last() is some(row)
    and row.contains(if wind.gust?.side == :left { "< GUST" } else { "> GUST" })
}

test "with no HOME and no --logbook, it says so and exits with 1" {
  _ = Env.vars.swap_remove("HOME")
  expect main() == 1
  expect Log.lines == ["tightrope: HOME isn't set, so name a logbook with --logbook FILE"]
}
