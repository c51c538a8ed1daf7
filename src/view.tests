// A Session runs the view with no terminal.

test "an arrow aims the pole" {
  var state = Walker.new(), session = ui.Session.new((80, 24))
  session.send_keys("\x1b[C")
  frame = session.render((edit provider) => with ui.View = edit provider { show(edit state) })
  expect frame.text().contains("POLE 1")
}
