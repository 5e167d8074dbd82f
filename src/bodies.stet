// Divides the rain in one picture into bodies, which have dry ground between them.
import ./geometry { Block }
import ./pictures { Picture, Pixel, Sheet }

// Wet pixels that touch, or whose centers are within this many meters, are of one body. A wet cell
// can be 710 m from its pixel's center, so cells that are 5 km apart are never that close.
const max_gap = 3500

pub data Body { pixels: List<Pixel>, bounds: Block }

// `numbers` has the position in `bodies` of each wet pixel's body.
pub type Survey {
  pub readonly picture: Picture,
  pub readonly bodies: List<Body>,
  pub readonly numbers: Sheet<Int>,
}

pub fn Survey.of(take picture: Picture) -> Survey {
  whole = picture.raster.whole()
  near = steps_within(max_gap, picture.raster.pixel_size)
  var bodies = List<Body>(), numbers = Sheet.of<Int>(whole, _ => none)
  var unclaimed = Sheet.of(whole, pixel => picture.rain_at(pixel))
  for first in pictures.pixels_of(whole) {
    if unclaimed.at(first) is none { continue }

    var body = Body { pixels: [], bounds: first.area() }
    var waiting: List<Pixel> = [first]
    while waiting.pop() is some(pixel) {
      if unclaimed.at(pixel) is none { continue }
      unclaimed.set(pixel, none)
      numbers.set(pixel, bodies.size)
      body.pixels.push(pixel)
      body.bounds = body.bounds.joined(pixel.area())
      for step in near {
        other = next_seen(picture, pixel, step)
        if unclaimed.at(other) is not none { waiting.push(other) }
      }
    }

    bodies.push(body)
  }

  Survey { picture, bodies, numbers }
}

fn steps_within(meters: Int, pixel_size: Int) -> List<Pixel> {
  reach = max(meters / pixel_size, 1)
  pictures.pixels_of(Block { west: -reach, south: -reach, east: reach, north: reach })
    .filter(step => {
      square = step.east * step.east + step.north * step.north
      square > 0 and (square <= 2 or square * pixel_size * pixel_size <= meters * meters)
    })
}

// Takes a step. A blind spot isn't dry ground, so a step into one that's next door goes on across
// it, unless that's along the edge of dry ground.
fn next_seen(picture: Picture, from: Pixel, step: Pixel) -> Pixel {
  var pixel = from.moved(step.east, step.north)
  if step.east.abs() > 1 or step.north.abs() > 1 { return pixel }
  while picture.brightness.at(pixel) is none
      and picture.brightness.block.has(pixel)
      and not picture.is_dry_at(pixel.moved(step.north, -step.east))
      and not picture.is_dry_at(pixel.moved(-step.north, step.east)) {
    pixel = pixel.moved(step.east, step.north)
  }

  pixel
}

// Returns the picture as it would be if these bodies were the only rain, as far as `margin` pixels
// around them.
pub fn Survey.alone(self, kept: [Int], margin: Size) -> Picture {
  var rain: Block? = none, is_kept = List.filled(@bodies.size, false)
  for number in kept {
    is_kept[number] = true
    rain = @bodies[number].bounds.joined(rain else @bodies[number].bounds)
  }

  // The faint edge of another body goes with it, though it's too faint to be wet.
  around = pictures.pixels_of(Block { west: -1, south: -1, east: 1, north: 1 })
  @picture.part(rain, margin, pixel => around.any(step => {
    @numbers.at(pixel.moved(step.east, step.north)) is some(number) and not is_kept[number]
  }))
}
