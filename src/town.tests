import ./samples { at, between }

const smallest = `{"name": "Here", "places": [{"name": "Post", "at": [5, -7]}]}`

fn with_route(route: Str) -> Text {
  smallest.replace(`"places"`, `"routes": [` + route + `], "places"`)
}

test "the example town has bounds and named neighborhoods" {
  expect example().bounds() == between(at(44_000, 45_600), at(57_000, 54_200))
  expect example().nearest_neighborhood(at(45_000, 52_400)) == "Mill Hill"
}

test "one place is enough for a town" {
  expect parse(smallest).bounds() == at(5, -7).area()
  expect parse(smallest).nearest_neighborhood(at(0, 0)) is none
}

test "a route has a usual speed, and widens the bounds" {
  read_back = parse(with_route(`{"name": "R", "path": [[0, 0], [9, 9]]}`))
  expect read_back.routes[0].speed_kmh == 25 and read_back.bounds() == between(at(0, -7), at(9, 9))
}

test "a route's stop is two minutes in the open, unless it says otherwise" {
  expect example().routes.all(route => route.stop_min == 2 and not route.shelter)

  minutes = each(0, 60)
  fields = `{"name": "R", "path": [[0, 0], [9, 9]], "shelter": true, "stop_min": ` + "{minutes}}"
  route = parse(with_route(fields)).routes[0]
  expect route.stop_min == minutes and route.shelter
}

test "mistakes in a town's file are refused" {
  expect parse(`{"name": "Here", "places": []}`) fails json.Error { .. }
  expect parse(smallest.replace("Post", " ")) fails json.Error { .. }
  expect parse(smallest.replace("-7", "50000000")) fails json.Error { .. }
  expect parse(
    with_route(
      each(
        `{"name": "R", "path": [[0, 0]]}`,
        `{"name": "R", "speed_kmh": 0, "path": [[0, 0], [9, 9]]}`,
        `{"name": "R", "speed": 40, "path": [[0, 0], [9, 9]]}`,
      )
    )
  ) fails json.Error { .. }
}
