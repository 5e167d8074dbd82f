test "the screen shows the title and the keys" {
  var session = ui.Session.new((80, 24))
  frame = session.render((edit provider) => with ui.View = edit provider { show() })
  expect frame.text().contains("MINUTES UNTIL THE RAIN") and frame.text().contains("quit")
}
