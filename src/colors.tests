// How the picture suits the colors that the terminal has.
import extra/tui { Frame }
import ./main as program
import ./replay { frames_of_rope }

with program

test "it paints the scenery only where there are colors enough" {
  run_as_written()
  (name, value, is_painted) = each(("COLORTERM", "truecolor", true), ("NO_COLOR", "1", false))
  Env.vars["TERM"] = "xterm"
  Env.vars[name] = value
  Stdin.after(50ms, " ")
  Stdin.after(100ms, "q")
  expect program.main() == 0 and Stdout.out.contains("48;2;") == is_painted
}

// The red, green and blue, from 0 to 5, of each of these rows' first cells. It's none for a gray.
fn colors_down_left_edge(frame: Frame, from: Size, until: Size) -> List<(Int, Int, Int)?> {
  frame.runs()[from..until].map(runs => {
    :numbered(number) = runs[0].style.background else panic("it isn't one of the 256 colors")
    cube = Int(number) - 16
    (red, green, blue) = (cube / 36, cube / 6 % 6, cube % 6)
    if 0 <= cube < 216 and not (red == green == blue) { some((red, green, blue)) } else { none }
  })
}

test "with 256 colors, the gorge has no gray, and goes from a warm rim down to deep blue" {
  run_as_written()
  Env.vars["TERM"] = "xterm-256color"
  Stdin.after(50ms, each(" ", "ssssssst"))
  Stdin.after(200ms, "q")
  expect program.main() == 0

  cliff = colors_down_left_edge(frames_of_rope(Stdout.out)[0], 7, 21)
  expect not cliff.has(none) and Set.of(cliff).size >= 5
  expect cliff[..4].any(color => color is some((red, _, blue)) and red > blue)
  expect cliff[10..].has(some((0, 0, 1)))
}

test "with 16 colors the picture is in silhouettes, with no background, and with 256 it has scenery" {
  run_as_written()
  (name, has_scenery) = each(("xterm", false), ("xterm-256color", true))
  Env.arguments = ["--seed", "7"]
  Env.vars["TERM"] = name
  Stdin.after(50ms, " s")
  Stdin.after(200ms, "q")
  expect program.main() == 0

  frame = frames_of_rope(Stdout.out).last() else panic("the rope wasn't drawn")
  runs = frame.runs()[2..21].flat_map(row => row)
  expect runs.all(run => (run.style.background is not :usual) == has_scenery)
  expect runs.any(run => run.text.contains("█")) == not has_scenery
}
