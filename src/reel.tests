import ./samples { Shower, at, everywhere, noon, small_scans }

fn slides_after(age: Duration) -> List<Slide> {
  recent = Radar.new(small_scans([], [10, 5, 0]), everywhere)
  slides(recent, recent.outlook(noon + age, 15m))
}

test "the loop has the grids first, and then an hour of forecast" {
  all = slides_after(2m)
  expect all.map(slide => (slide.time() - noon) / 5m) == List.filled_by(15, index => index - 2)
  expect all.all(slide => (slide is :observed(_)) == (slide.time() <= noon))
}

test "old grids are shown without a forecast" {
  expect slides_after(16m).map(slide => slide.time()) == [noon - 10m, noon - 5m, noon]
}

test "stepping starts at the newest grid, and goes round" {
  all = slides_after(2m)
  expect step(all, none, 0) == noon and step(all, none, 1) == noon + 5m
  expect step(all, noon + 60m, 1) == noon - 10m and step(all, noon - 10m, -1) == noon + 60m
  expect step(slides_after(16m), noon + 30m, 0) == noon
  expect step([], noon, 1) is none
}

test "each slide has the storm where it really is at that slide's time" {
  shower = Shower { start: at(15_500, 30_500), east: 500, north: 0 }
  recent = Radar.new(small_scans([shower]), everywhere)
  for slide in slides(recent, recent.outlook(noon + 7m, 15m)) {
    center = shower.start.moved(500 * ((slide.time() - noon) / 1m), 0)
    weather =
      [-6000, -3500, 0, 3500, 6000].map(east => slide.weather_in(center.moved(east, 0).area()))
    expect weather.map(one => one.is_wet) == [false, true, true, true, false]
  }
}
