import ./screens { Display, line_with }

test "each place counts down, and Tab shows the next one large" {
  var display = Display.testville()
  screen = display.press()
  expect line_with(screen, "A Post").ends_with("rain in 21 min")
  expect line_with(screen, "B Mill").ends_with("wet for 15 min")
  expect screen.contains("▀▀█ ▀█   MIN UNTIL RAIN")
  expect display.press("\t").contains("▀█  █▀▀  MIN UNTIL DRY")
  expect line_with(display.wait(10m), "A Post").ends_with("rain in 11 min")
}

test "places that don't fit are on further pages" {
  var display = Display.testville()
  display.setup.town.places = List.filled_by(40, i => Place { name: "Stop {i + 1}", at: (0, 0) })
  expect display.press().contains("of 40, Tab for more")
  expect display.press("\t".repeat(39)).contains("+ Stop 40")
}
