// A second measurement of a map, for tests to compare the post with. It reads only what was drawn,
// and shares no geometry or routing with the program, apart from how a length is rounded to paces.
import math { tau }
import random { Rng }
import shading { Vec2, direction, round, vec2 }
import ../rules/ids { CountryId, TownId }
import ./atlas { Atlas, Road }
import ./drafting
import ./network { Network }
import ./outline { Outline }
import ./presets { Preset }
import ./samples { drawn_map }
import ./way { Way }

const pace_length = 1.25
const mouth_distance = 42.0

// `places` has the countries at the end of each pace, from the largest in.
pub data Leg { width: Int, places: List<List<CountryId>> }

// `legs` has both directions of each open road, and `distances` each pair that they join.
pub data Survey {
  towns: Map<TownId, List<CountryId>>,
  legs: Map<(TownId, TownId), Leg>,
  distances: Map<(TownId, TownId), Int>,
}

pub fn Survey.new(atlas: Atlas) -> Survey {
  by_depth = atlas.countries.keys().sorted_by(id => depth_of(atlas, id))
  var legs = Map<(TownId, TownId), Leg>()
  for _, road in atlas.roads {
    for (from, to) in [(road.from, road.to), (road.to, road.from)] {
      if survey_leg(atlas, by_depth, Road { ..road, from, to }) is some(leg) {
        legs[(from, to)] = leg
      }
    }
  }

  towns = Map.of(atlas.towns.keys(), town => {
    (town, by_depth.filter(id => encloses(atlas.countries[id].outline, atlas.towns[town].at)))
  })

  Survey { distances: all_distances(towns.keys(), legs), towns, legs }
}

// How many other countries lie around this one.
fn depth_of(atlas: Atlas, id: CountryId) -> Int {
  corner = atlas.countries[id].outline.edges[0].from
  atlas.countries.count((other, around) => other != id and encloses(around.outline, corner))
}

fn encloses(outline: Outline, point: Vec2) -> Bool {
  is_inside(crossings(outline, point, 0.6, 0.8), 0.0)
}

// How far along an endless line, which has a start and a heading, the border crosses it.
fn crossings(outline: Outline, start: Vec2, dx: F64, dy: F64) -> List<F64> {
  var found = List<F64>()
  for edge in outline.edges {
    (ax, ay) = (F64(edge.from.x) - F64(start.x), F64(edge.from.y) - F64(start.y))
    (bx, by) = (F64(edge.to.x) - F64(start.x), F64(edge.to.y) - F64(start.y))
    (a_aside, b_aside) = (ay * dx - ax * dy, by * dx - bx * dy)
    if (a_aside < 0.0) == (b_aside < 0.0) { continue }
    (a_along, b_along) = (ax * dx + ay * dy, bx * dx + by * dy)
    found.push(a_along + (b_along - a_along) * a_aside / (a_aside - b_aside))
  }

  found
}

// The line comes from far outside, so it's inside after each odd crossing.
fn is_inside(crossed: [F64], along: F64) -> Bool { crossed.count(at => at <= along) % 2 == 1 }

// This is none if the wrappers alone would fill the road anywhere, even for less than a pace.
fn survey_leg(atlas: Atlas, by_depth: [CountryId], road: Road) -> Leg? {
  (start, end, width) = (atlas.towns[road.from].at, atlas.towns[road.to].at, road.gauge.width)
  (dx, dy) = (F64(end.x) - F64(start.x), F64(end.y) - F64(start.y))
  span = (dx * dx + dy * dy).sqrt()
  borders = by_depth.map(id => {
    (id, crossings(atlas.countries[id].outline, start, dx / span, dy / span))
  })

  length = span - 2.0 * mouth_distance
  for along in [mouth_distance].list() + borders.flat_map(border => border.1) {
    if not (mouth_distance <= along <= mouth_distance + length) { continue }
    if 5 * borders.count(border => is_inside(border.1, along)) >= width { return none }
  }

  // A road that's within a hair of a whole number of paces may be rounded either way.
  paces = Way(atlas, road).paces
  expect -0.001 < length / pace_length - F64(paces) < 1.001

  places = List.filled_by(paces, pace => {
    along = mouth_distance + length * F64(pace + 1) / F64(paces)
    borders.filter(border => is_inside(border.1, along)).map(border => border.0)
  })

  Leg { width, places }
}

// This is Floyd and Warshall's method.
fn all_distances(towns: [TownId], legs: Map<(TownId, TownId), Leg>) -> Map<(TownId, TownId), Int> {
  var distances = Map.of(towns, town => ((town, town), 0))
  for ends, leg in legs { distances[ends] = leg.places.size }
  for via in towns {
    for from in towns {
      for to in towns {
        first = distances.get((from, via)) else continue
        second = distances.get((via, to)) else continue
        distances[(from, to)] = min(first + second, distances.get((from, to)) else first + second)
      }
    }
  }

  distances
}

// The neighbors that a shortest route can begin with. There are several only if routes tie.
pub fn Survey.best_turns(self, from: TownId, to: TownId) -> List<TownId> {
  @towns.keys().filter(next => {
    @legs.get((from, next)) is some(leg)
      and @distances.get((next, to)) is some(rest)
      and @distances.get((from, to)) == leg.places.size + rest
  })
}

fn expect_network_agrees(atlas: Atlas) {
  (network, survey) = (Network(atlas), Survey(atlas))
  for from, countries in survey.towns {
    expect network.countries_of(from) == countries
    for to in survey.towns.keys() {
      turns = survey.best_turns(from, to)
      expect if network.next_town(from, to) is some(next) {
        turns.has(next)
      } else {
        turns.is_empty()
      }

      expect network.way(from, to)?.width == survey.legs.get((from, to))?.width

      way = network.way(from, to) else continue
      places = survey.legs[(from, to)].places
      expect way.paces == places.size

      // Rounding may put a border in the pace before or after.
      for pace in 0..way.paces {
        nearby = places[max(pace - 1, 0)..min(pace + 2, places.size)]
        expect nearby.has(way.countries_at(pace).list())
      }
    }
  }
}

test "the post sees the widths, countries and shortest routes of a ready-made map" {
  expect_network_agrees(
    each(Preset.two_empires, Preset.long_road, Preset.onion, Preset.blank).atlas()
  )
}

test "the post sees the widths, countries and shortest routes of a drawn map" (seed: u32) {
  var rng = random.new(seed)
  expect_network_agrees(drawn_map(edit rng))
}

// A pointer moves by whole pixels, so its strokes can line up exactly. This one is a tap, a ring or
// a box on a coarse grid, drawn in either direction.
fn exact_stroke(center: Vec2, edit rng: Rng) -> List<Vec2> {
  (radius, corners) = (F32(rng.between(1, 4)) * 100, rng.between(12, 40))
  (low, high) = (center - radius, center + vec2(radius, F32(rng.below(3)) * 100))
  stroke: List<Vec2> = match rng.below(4) {
    0 => [center]
    1 => [low, vec2(high.x, low.y), high, vec2(low.x, high.y)]
    else => List.filled_by(corners, k => {
      (center + direction(F32(k) / F32(corners) * tau) * radius).map(round)
    })
  }

  if rng.chance(0.5) { stroke.reversed() } else { stroke }
}

// Whether a point is so near to a border that it could be said to be on either side.
fn is_on_border(outline: Outline, point: Vec2) -> Bool {
  [(0.6, 0.8), (0.8, -0.6)].any(
    ((dx, dy)) => crossings(outline, point, dx, dy).any(along => along.abs() < 0.5)
  )
}

// Each country is wholly inside another or wholly outside it, and is listed after those around it.
fn expect_countries_nest(atlas: Atlas) {
  for id, country in atlas.countries {
    corners = country.outline.edges.map(edge => edge.from)
    for other_id, other in atlas.countries {
      if other_id == id { continue }
      expect not corners.any(corner => is_on_border(other.outline, corner))
      expect [0, corners.size].has(corners.count(corner => encloses(other.outline, corner)))
    }

    around = atlas.countries_at(corners[0]).filter(other => other != id)
    expect around.map(other => depth_of(atlas, other)) == [0, 1, 2, 3, 4][..depth_of(atlas, id)]
    expect depth_of(atlas, id) < 5
  }
}

test "however loops are repeated or lined up, borders stay apart and nest at most five deep" (
  seed: u32,
) {
  var rng = random.new(seed), atlas = Atlas()

  // The map has no edges, and a minute on an arrow key goes about this far.
  center = each(vec2(800, 500), vec2(1e6, -1e6))
  for _ in 0..4 {
    stroke = exact_stroke(center, edit rng)
    for _ in 0..rng.between(1, 4) {
      drafting.draw_country(edit atlas, stroke) catch _ {}
    }
  }

  expect atlas.countries.size > 0
  expect_countries_nest(atlas)
}

// How far one outline gets from another, as found by looking at every other unit along it.
fn farthest_from(outline: Outline, other: Outline) -> F64 {
  var farthest = 0.0
  for edge in outline.edges {
    looks = (edge.length() / 2).to_int_clamped() + 1
    for k in 0..looks {
      farthest = max(farthest, gap_to(other, edge.at(F32(k) / F32(looks))))
    }
  }

  farthest
}

fn gap_to(outline: Outline, point: Vec2) -> F64 {
  var nearest = 1e18
  for edge in outline.edges {
    (x, y) = (F64(point.x) - F64(edge.from.x), F64(point.y) - F64(edge.from.y))
    (dx, dy) = (F64(edge.to.x) - F64(edge.from.x), F64(edge.to.y) - F64(edge.from.y))
    along = max(0.0, min(1.0, (x * dx + y * dy) / max(dx * dx + dy * dy, 1e-9)))
    nearest =
      min(nearest, (x - along * dx) * (x - along * dx) + (y - along * dy) * (y - along * dy))
  }

  nearest.sqrt()
}

fn any_oval(edit rng: Rng) -> List<Vec2> {
  center = vec2(F32(rng.between(0, 1600)), F32(rng.between(0, 1100)))
  radii = vec2(F32(rng.between(60, 500)), F32(rng.between(60, 500)))
  tilt = direction(F32(rng.float()) * tau)
  List.filled_by(48, k => center + (direction(F32(k) / 48 * tau) * radii).rotate(tilt))
}

test "one outline stays near another just as far as the survey finds" (seed: u32) {
  var rng = random.new(seed)
  (one, other) = (Outline.from_stroke(any_oval(edit rng)), Outline.from_stroke(any_oval(edit rng)))
  farthest = F32(farthest_from(one, other))
  expect one.stays_near(other, farthest + 1.1) and not one.stays_near(other, farthest - 0.1)
}

test "a new border lies within 60 of the smoothed loop, and around the same towns" (seed: u32) {
  set_time_limit(2m)
  var rng = random.new(seed)
  before = Preset.all[rng.below(4)].atlas()
  for _ in 0..8 {
    var atlas = copy before
    stroke = any_oval(edit rng)
    smoothed = Outline.from_stroke(stroke)
    drafting.draw_country(edit atlas, stroke) catch refusal {
      expect refusal == :too_deep or (refusal == :borders_cross and before.is_crossed_by(smoothed))
      continue
    }

    border = atlas.countries.values()[before.countries.size].outline
    expect farthest_from(border, smoothed) < 60.01 and farthest_from(smoothed, border) < 60.01
    for _, town in atlas.towns {
      if is_on_border(border, town.at) or is_on_border(smoothed, town.at) { continue }
      expect encloses(border, town.at) == encloses(smoothed, town.at)
    }
  }
}

test "however a border lines up with a road, each pace that's clear of it has its own countries" (
  seed: u32,
) {
  var rng = random.new(seed), atlas = Atlas()
  (middle, along) = (vec2(800, 500), each(vec2(1, 0), vec2(0, 1), vec2(1, 1), vec2(1, -2)))
  drafting.draw_road(edit atlas, [middle - along * 500, middle + along * 500], :highway)
  for _ in 0..2 {
    // A box with one side on the road, which may go on past the road's end.
    near = middle + along * F32(rng.between(-12, 4) * 50)
    far = near + along * F32(rng.between(2, 12) * 50)
    aside = along.perpendicular() * F32([-200, -100, 100, 200][rng.below(4)])
    drafting.draw_country(edit atlas, [near, far, far + aside, near + aside]) catch _ {}
  }

  expect atlas.countries.size > 0
  road = atlas.roads.values()[0]
  for way in [Way(atlas, road), Way(atlas, Road { ..road, from: road.to, to: road.from })] {
    for pace in 0..way.paces by 10 {
      for id, country in atlas.countries {
        places = [way.place_of(pace - 1), way.place_of(pace), way.place_of(pace + 1)]
        if places.any(place => is_on_border(country.outline, place)) { continue }
        expect places.any(
          place => encloses(country.outline, place) == way.countries_at(pace).has(id)
        )
      }
    }
  }
}
