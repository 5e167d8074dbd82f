// The promises that are only tested, on drawn skies.
import random
import vectors { vec2 }
import ./samples { Shower }
import ./skies { draw_echoes, draw_storm, fresh_outlook, post }

fn promised_minutes(outlook: Outlook) -> Int {
  if Timeline.at(outlook, post).countdown() is :rain_in(count) | :dry_for(count) {
    count
  } else {
    0
  }
}

test "echoes never win more than three dry minutes from a storm on its way" {
  set_time_limit(120s)
  var rng = random.new(each(0..20))
  storm = draw_storm(edit rng, each(100, 200, 500))
  (plain, cluttered) = (fresh_outlook([storm], []), fresh_outlook([storm], draw_echoes(edit rng)))
  expect promised_minutes(cluttered) <= promised_minutes(plain) + 3

  // Giving up on the storm would pass that, so it has to be followed too.
  velocity = cluttered.velocity_at(post) else panic("no motion was found")
  truth = vec2(F64(storm.east), F64(storm.north))
  expect (velocity - truth).length() < truth.length() / 10.0
}

test "echoes don't pass for the motion of a storm that has just formed" {
  var rng = random.new(each(0..20))
  storm = Shower { ..draw_storm(edit rng, 300), age: 0s }
  (plain, cluttered) = (fresh_outlook([storm], []), fresh_outlook([storm], draw_echoes(edit rng)))
  expect cluttered.velocity_at(post) is none
  expect promised_minutes(cluttered) <= promised_minutes(plain)
}

test "on a clear day, echoes are wet where they stand and change nothing elsewhere" {
  var rng = random.new(each(0..10))
  (clear, cluttered) = (fresh_outlook([], []), fresh_outlook([], draw_echoes(edit rng)))
  for north in -16_000..=16_000 by 1000 {
    for east in -16_000..=16_000 by 1000 {
      point = post.moved(east, north)
      if cluttered.prediction.scan.weather_in(point.area()).is_wet {
        expect Timeline.at(cluttered, point).countdown() == :rain_for(59)
      } else {
        expect Timeline.at(cluttered, point) == Timeline.at(clear, point)
      }
    }
  }
}
