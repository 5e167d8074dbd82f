import ./screens { Display, line_with }

test "help opens with ?, and closes with Esc or after a minute" {
  var display = Display.testville()
  expect display.press("?").contains("doesn't mean dry")
  expect not display.press("\x1b").contains("doesn't mean dry")
  expect display.press("?").contains("doesn't mean dry")
  expect not display.wait(60s).contains("doesn't mean dry")
}

test "the key line and the help have r, and fit" {
  var display = Display.testville()
  expect line_with(display.press(), "r return").ends_with("q quit")

  screen = display.press("?")
  expect screen.contains("there and back") and screen.contains("hasn't formed yet")
}

test "the help has t, and all of each line fits" {
  screen = Display.testville().press("?")
  expect screen.contains("t      leave by the clock, or minutes")
  expect screen.contains("step through its frames") and screen.contains("close this page")
}
