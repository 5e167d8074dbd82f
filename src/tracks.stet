// Works out which bodies of rain, from one picture to the next, are the same storm.
import graph { UnionFind }
import math { pi }
import vectors { vec2 }
import ./bodies { Body, Survey }
import ./patches
import ./pictures { Picture, Pixel }
import ./speeds { Velocity, minutes_in }

// Bodies that are less alike than this aren't the same storm. It's low, since a storm may be mostly
// out of the radar's sight in one of the pictures.
const min_likeness = 0.1

// Rain that the other picture can't see counts against a likeness this much, where rain that it
// sees to be dry counts in full. At 0, a sliver at the radar's edge would look just like any storm.
const unseen_weight = 0.1

// Of two bodies that look the same, the nearer is favored. The farthest loses this share.
const top_speed_penalty = 0.25

// A storm has to be within this many meters of where its course would take it, or within its radius
// if that's more. Separate rain never is.
const max_swerve = 5000.0

// A large body is compared by about this many of its pixels.
const sample_size = 256

// Links whose scores differ by less than this count as equally good.
const min_bid = 0.01

// One storm, as the numbers of its bodies in each picture. It may have several there, or none.
pub data Track { bodies: List<List<Int>> }

// A body in one of the pictures.
type Sighting { picture: Int, number: Int }

fn Sighting.body(self, surveys: [Survey]) -> read Body { surveys[@picture].bodies[@number] }

fn Sighting.moved(self, surveys: [Survey], shift: Pixel) -> List<Pixel> {
  @body(surveys).pixels.map(pixel => pixel.moved(shift.east, shift.north))
}

fn opposite(shift: Pixel) -> Pixel { Pixel { east: -shift.east, north: -shift.north } }

// A guess that one body became another, by moving `shift` pixels. `worth` is from 0 to 1, and says
// how well that fits. `radius` is the smaller body's, in meters.
type Link {
  from: Sighting,
  to: Sighting,
  shift: Pixel,
  velocity: Velocity,
  minutes: F64,
  radius: F64,
  worth: F64,
}

// The surveys run from oldest to newest. Every body is in exactly one track.
pub fn follow(surveys: [Survey]) -> List<Track> {
  // A picture with no rain at all may be a fault, so storms are followed across it.
  rainy =
    List.filled_by(surveys.size, index => index).filter(index => surveys[index].bodies.size > 0)
  var links = List<Link>()
  for turn in 1..rainy.size {
    links.append(links_between(surveys, rainy[turn - 1], rainy[turn]))
  }

  gather(surveys, choose(surveys, links))
}

fn links_between(surveys: [Survey], earlier: Int, later: Int) -> List<Link> {
  (before, after) = (surveys[earlier], surveys[later])
  gap = after.picture.time - before.picture.time
  (pixel_size, minutes) = (after.picture.raster.pixel_size, minutes_in(gap))
  reach = patches.search_radius(gap, pixel_size)

  var links = List<Link>()
  for to, body in after.bodies {
    for from, past in before.bodies {
      (shift, likeness) = best_fit(before, from, after, to, reach) else continue
      travel = vec2(F64(shift.east), F64(shift.north))
      penalty = top_speed_penalty * travel.length_squared() / F64(reach * reach)
      links.push(Link {
        from: Sighting { picture: earlier, number: from },
        to: Sighting { picture: later, number: to },
        shift,
        velocity: travel.scale(F64(pixel_size) / minutes),
        minutes,
        radius: (F64(min(body.pixels.size, past.pixels.size)) / pi).sqrt() * F64(pixel_size),
        worth: likeness * likeness * (1.0 - penalty),
      })
    }
  }

  links
}

// Returns the shift that best lays one body over another, and their likeness, where 1 is the same.
// Returns none if no shift within `reach` makes them alike.
fn best_fit(first: Survey, from: Int, second: Survey, to: Int, reach: Int) -> (Pixel, F64)? {
  (moved, target) = (first.bodies[from], second.bodies[to])
  shifts = try pictures.shifts_onto(moved.bounds, target.bounds, reach)
  if moved.pixels.size > target.pixels.size {
    (back, likeness) = try best_fit(second, to, first, from, reach)
    return (opposite(back), likeness)
  }

  (ours, theirs) = (sample_of(first, moved), sample_of(second, target))
  var best: (Pixel, F64)? = none
  for shift in pictures.pixels_of(shifts) {
    var overlap = 0.0
    for one in ours {
      landing = one.pixel.moved(shift.east, shift.north)
      if second.numbers.at(landing) == to {
        overlap += one.mass * (second.picture.rain_at(landing) else panic("a body is wet"))
      }
    }

    if overlap == 0.0 { continue }
    energy =
      energy_of(ours, shift, second.picture) + energy_of(theirs, opposite(shift), first.picture)
    likeness = 2.0 * overlap / energy
    if likeness > (best?.1 else min_likeness) { best = (shift, likeness) }
  }

  best
}

// One of a body's pixels. `mass` is its brightness times the number of pixels that it stands for.
type Sample { pixel: Pixel, brightness: F64, mass: F64 }

fn sample_of(survey: Survey, body: Body) -> List<Sample> {
  stride = body.pixels.size.ceil_div(sample_size)
  List.filled_by(body.pixels.size / stride, index => {
    pixel = body.pixels[index * stride]
    brightness = survey.picture.rain_at(pixel) else panic("a body is wet")
    Sample { pixel, brightness, mass: brightness * F64(stride) }
  })
}

// Adds up the squares of a body's brightness, for comparing it with another picture at this shift.
fn energy_of(samples: [Sample], shift: Pixel, other: Picture) -> F64 {
  var energy = 0.0
  for one in samples {
    is_seen = other.pixel(one.pixel.east + shift.east, one.pixel.north + shift.north) is not none
    energy += one.mass * one.brightness * if is_seen { 1.0 } else { unseen_weight }
  }

  energy
}

// How well two links make one straight course, from 1 down to 0 if they can't be the same storm's.
fn agreement(a: Link, b: Link) -> F64 {
  swerve = (a.velocity - b.velocity).length() * min(a.minutes, b.minutes)
  max(1.0 - swerve / max(max_swerve, min(a.radius, b.radius)), 0.0)
}

// Picks at most one link into each body, and one out of it. Two showers can look the same, so a
// link scores for the straight course that it's part of, as well as for its own fit.
fn choose(surveys: [Survey], links: [Link]) -> List<Link> {
  before = support(links, link => (link.from, link.to))
  after = support(links.reversed(), link => (link.to, link.from)).reversed()
  scores = List.filled_by(links.size, index => before[index] + links[index].worth + after[index])

  // A shower that forms as another dies is paired with it, until their courses are compared.
  var arriving = Map<Sighting, Link>(), leaving = Map<Sighting, Link>(), steady = List<Link>()
  for index in assign(links, scores).sorted_by(index => -scores[index]) {
    link = links[index]
    neighbors = [arriving.get(link.from), leaving.get(link.to)]
    if neighbors.any(near => near is some(other) and agreement(link, other) == 0.0) { continue }
    if before[index] + after[index] > 0.0 {
      steady.push(link)
    } else if is_chance(surveys, link, steady) {
      continue
    }

    arriving[link.to] = link
    leaving[link.from] = link
  }

  arriving.values()
}

// Whether the course of the nearest steady link accounts for both ends of this one: one body went
// out of sight or into other rain, and the other came from there.
fn is_chance(surveys: [Survey], link: Link, steady: [Link]) -> Bool {
  center = link.to.body(surveys).bounds.center()
  near = steady
      .filter(other => other.to.picture == link.to.picture)
      .min_by(other => other.to.body(surveys).bounds.center().distance_to(center))
    else return false
  is_lost(surveys, link.from, near.shift, link.to)
    and is_lost(surveys, link.to, opposite(near.shift), link.from)
}

// Whether most of a body, when it's moved, lands on neither dry ground nor its partner.
fn is_lost(surveys: [Survey], seen: Sighting, shift: Pixel, partner: Sighting) -> Bool {
  (landings, other) = (seen.moved(surveys, shift), surveys[partner.picture])
  landings.size
    < 2 * landings.count(pixel => {
      not other.picture.is_dry_at(pixel) and other.numbers.at(pixel) != partner.number
    })
}

// Returns the worth of the best course that leads up to each link, through those before it in the
// list. `ends` gives the end of a link that's toward those, and then its other end.
fn support(links: [Link], ends: fn(Link) -> (Sighting, Sighting)) -> List<F64> {
  var totals = List<F64>(), leading_to = Map<Sighting, List<Int>>()
  for index, link in links {
    (near, far) = ends(link)
    var best = 0.0
    for other in leading_to.get_or_insert(near, []) {
      best = max(best, agreement(link, links[other]) * (links[other].worth + totals[other]))
    }

    totals.push(best)
    leading_to.get_or_insert(far, []).push(index)
  }

  totals
}

// Returns the positions of links that share no start and no end, with about the best total score.
// It's an auction, in which each body bids for its past. `graph.min_cost_assignment` would need a
// table of every pair, and a speckled grid has thousands of bodies.
fn assign(links: [Link], scores: [F64]) -> List<Int> {
  var options = Map<Sighting, List<Int>>()
  for index, link in links { options.get_or_insert(link.to, []).push(index) }

  var prices = Map<Sighting, F64>(), winners = Map<Sighting, Int>(), bidders = options.keys()
  while bidders.pop() is some(bidder) {
    var choice: Int? = none, best = 0.0, second = 0.0
    for index in options[bidder] {
      gain = scores[index] - prices.get_or_insert(links[index].from, 0.0)
      second = max(second, min(gain, best))
      if gain > best { (choice, best) = (index, gain) }
    }

    chosen = choice else continue
    past = links[chosen].from
    prices[past] += best - second + min_bid
    if winners.get(past) is some(outbid) { bidders.push(links[outbid].to) }
    winners[past] = chosen
  }

  winners.values()
}

// Puts linked bodies in one track. A body with no link of its own, but on ground that a link says
// that rain came from or went to, has merged with that rain or split from it, and joins it too.
fn gather(surveys: [Survey], links: [Link]) -> List<Track> {
  var ids = Map<Sighting, Size>(), sets = UnionFind.new()
  for picture, survey in surveys {
    for number in 0..survey.bodies.size { ids[Sighting { picture, number }] = ids.size }
  }

  (starts, ends) = (Set.of(links.map(link => link.from)), Set.of(links.map(link => link.to)))
  for link in links {
    _ = sets.union(ids[link.from], ids[link.to])
    for merged in met_by(surveys, link.to, opposite(link.shift), link.from.picture) {
      if not starts.has(merged) { _ = sets.union(ids[merged], ids[link.to]) }
    }

    for split in met_by(surveys, link.from, link.shift, link.to.picture) {
      if not ends.has(split) { _ = sets.union(ids[split], ids[link.from]) }
    }
  }

  var tracks = Map<Size, Track>()
  for sighting, id in ids {
    edit track =
      tracks.get_or_insert_by(sets.find(id), () => Track { bodies: surveys.map(_ => []) })
    track.bodies[sighting.picture].push(sighting.number)
  }

  tracks.values()
}

// Returns the bodies of another picture that this one lands on when it's moved.
fn met_by(surveys: [Survey], seen: Sighting, shift: Pixel, picture: Int) -> Set<Sighting> {
  Set.of(seen.moved(surveys, shift).filter_map(pixel => {
    Sighting { picture, number: try surveys[picture].numbers.at(pixel) }
  }))
}
