import ./samples { at, between, blinded_scan, grid_of, noon }
import ./town { Place }

// At 10 columns by 5 rows, a column is 1 km wide.
const ten_km = Area { west: 1, south: 1, east: 9999, north: 9999 }

fn lines(drawn: Chart) -> List<Text> { drawn.frame.text().lines().map(line => line.pad_end(10)) }

fn dry_slide() -> Slide { :observed(Frozen.of(grid_of(noon, 12, (_, _) => 0))) }

test "north is up, and one wet or unseen cell shows in its character" {
  scan = grid_of(noon, 100, (column, row) => if (column, row) == (95, 95) { 200 } else { 0 })
  slide = Slide.observed(Frozen.of(blinded_scan(scan, at(15_000, 5000).area())))
  drawn = Chart.new(slide, between(at(1, 1), at(99_999, 99_999)), 10, 5)
  expect lines(drawn).join("|") == "         ▓|          |          |          | ?        "
}

test "with no grid, nothing looks dry" {
  expect lines(Chart.new(none, ten_km, 10, 5)).all(line => line == "??????????")
}

test "names step aside for places and for each other" {
  middle = Place { name: "Mill", at: (5000, 5000) }
  var drawn = Chart.new(dry_slide(), ten_km, 10, 5)
  drawn.add_town(Town {
    name: "T",
    places: [middle],
    neighborhoods: [middle, Place { ..middle, name: "Café" }, Place { ..middle, name: "No room" }],
  })

  expect lines(drawn)[1..4].map(line => line.trim()) == ["Mill", "A", "Café"]
}
