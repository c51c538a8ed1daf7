// What the screen shows, and what each key does.
import extra/term_ui as ui
import ./walker { Walker, degree, tick_time }

// This runs again after every key or timer, so it changes the state only inside a handler.
pub fn show(edit state: Walker) {
  if ui.is_pressed(:left) { state.slide_pole(:left) }
  if ui.is_pressed(:right) { state.slide_pole(:right) }
  if ui.is_pressed(:up) { state.walk() }
  if ui.is_pressed(:down) { state.stand_still() }
  if ui.is_pressed(:char('q')) { ui.quit() }
  if ui.every("tick", tick_time) and not state.has_fallen() { state.tick(0) }

  ui.label("LEAN {state.lean / degree}°  POLE {state.pole.aim}")
}
