import ./samples { everywhere, history, noon }

fn slides_after(age: Duration) -> List<Slide> {
  recent = Radar.new(history([], [10, 5, 0]), everywhere)
  slides(recent, recent.outlook(noon + age, 15m))
}

test "the grids come first, and then an hour of forecast" {
  all = slides_after(2m)
  expect all.map(slide => (slide.time() - noon) / 5m) == List.filled_by(15, index => index - 2)
  expect all.all(slide => (slide is :observed(_)) == (slide.time() <= noon))
}

test "old grids are shown without a forecast" {
  expect slides_after(16m).map(slide => slide.time()) == [noon - 10m, noon - 5m, noon]
}

test "stepping starts at the newest grid, and goes round" {
  all = slides_after(2m)
  expect step(all, none, 0) == noon and step(all, none, 1) == noon + 5m
  expect step(all, noon + 60m, 1) == noon - 10m and step(all, noon - 10m, -1) == noon + 60m
  expect step(slides_after(16m), noon + 30m, 0) == noon
  expect step([], noon, 1) is none
}
