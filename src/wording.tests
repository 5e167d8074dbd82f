import vectors { vec2 }

test "times are rounded toward now" {
  expect [-72h, -150m, -119s, -59s, 5m].map(offset => relative(offset))
    == ["3 days ago", "2 hours ago", "1 min ago", "now", "in 5 min"]
}

test "movement is named for where the rain is going" {
  expect movement(vec2(500.0, 0.0)) == "rain moving E at 30 km/h"
  expect movement(vec2(-300.0, -400.0)) == "rain moving SW at 30 km/h"
  expect movement(vec2(10.0, 250.0)) == "rain moving N at 15 km/h"
  expect movement(vec2(10.0, 0.0)) == "rain barely moving"
}
