import math { tau }
import random { Rng }
import shading { direction }
import ../post/service { Service, crowd, redraw_at_random }
import ../post/report { Report }
import ./drafting
import ./kinds { town_names }
import ./presets { Preset }
import ./samples { drawn_map, tied_routes }

fn reopened(atlas: Atlas) -> Atlas {
  text = text_of(atlas) else panic("this map should have been kept")
  atlas_from(text) else panic("this map should have opened")
}

fn expect_drawn_alike(one: Atlas, other: Atlas) {
  expect one.countries.values() == other.countries.values()
  expect one.towns.values() == other.towns.values()
  expect one.roads.values().map(road => (one.line_of(road), road.gauge))
    == other.roads.values().map(road => (other.line_of(road), road.gauge))
}

// Erasing leaves gaps in the names, the colors and the ids.
fn much_changed(take atlas: Atlas, edit rng: Rng) -> Atlas {
  var service = Service(atlas), earlier = List<Atlas>()
  for _ in 0..12 { redraw_at_random(edit service, edit earlier, edit rng) }

  service.atlas
}

// The stories of parcels between every two towns, once they have arrived.
fn stories_on(atlas: Atlas) -> List<List<Text>> {
  var service = Service(atlas), stories = List<List<Text>>()
  for from, _ in atlas.towns {
    for to, _ in atlas.towns { service.send("FEED THE CAT", from, to) }
  }

  while service.traffic.trips.any(trip => trip.stage != :stranded) {
    for trip in service.step() { stories.push(Report(trip, service).story) }
  }

  stories
}

test "a ready-made map comes back just as it was" {
  atlas = each(Preset.two_empires, Preset.long_road, Preset.onion, Preset.blank).atlas()
  expect_drawn_alike(reopened(atlas), atlas)
}

test "however a map was drawn and changed, it comes back just as it was" (seed: u32) {
  var rng = random.new(seed)
  atlas = much_changed(drawn_map(edit rng), edit rng)
  expect_drawn_alike(reopened(atlas), atlas)
}

test "parcels have the same stories on a map that has come back, even where routes tie" {
  var rng = random.new(each(1, 2, 3))
  atlas = each(
    tied_routes(),
    much_changed(tied_routes(), edit rng),
    much_changed(drawn_map(edit rng), edit rng),
  )
  expect stories_on(reopened(atlas)) == stories_on(atlas)
}

// Rounding depends on which end of a road it's measured from.
test "a map comes back even if a road was dragged as near to a town as it may go" (seed: u32) {
  var rng = random.new(seed), atlas = Atlas()
  (west, east) = (atlas.add_town(vec2(F32(rng.float()), 0)), atlas.add_town(vec2(900, 600)))
  atlas.add_town(vec2(400, F32(rng.float())))
  atlas.add_road(Road { from: west, to: east, gauge: :lane })
  var step: F32 = 256
  for _ in 0..24 {
    atlas.move_town(east, atlas.towns[east].at - vec2(0, step)) catch _ {}
    step /= 2
  }

  expect_drawn_alike(reopened(atlas), atlas)
}

test "a map is kept only as far out as it can be opened" {
  var atlas = Preset.blank.atlas()
  drafting.draw_road(edit atlas, [vec2(350, 540), vec2(-10_000_000, 10_000_000)], :lane)
  expect_drawn_alike(reopened(atlas), atlas)

  far_out = each(vec2(10_001_000, 0), vec2(0, -10_001_000))
  if each(true, false) {
    atlas.add_town(far_out)
  } else {
    drafting.draw_country(edit atlas, [far_out])
  }

  expect text_of(atlas) is none
}

const sample = `{"countries":[{"hue":"teal","corners":[[-99,-99],[99,-99],[99,99],[-99,99]]}],`
  + `"towns":[{"name":"Ely","at":[0,0]},{"name":"Dent","at":[600,0.5]},{"name":"Kew","at":[300,300]}],`
  + `"roads":[{"from":"Ely","to":"Dent","gauge":"tunnel"}]}`

test "the text that this version keeps is read as its map" {
  atlas = atlas_from(sample) else panic("the sample should open")
  expect atlas.countries.values().map(country => (country.hue, country.outline.area()))
    == [(:teal, 198 * 198)]
  expect atlas.towns.values().map(town => town.name) == ["Ely", "Dent", "Kew"]
  expect atlas.roads.values().map(road => (atlas.line_of(road).to, road.gauge))
    == [(vec2(600, 0.5), :tunnel)]
}

test "nonsense isn't opened" {
  text = each(
    "",
    "nonsense",
    "null",
    "[]",
    `{}`,
    `{"countries":[],"towns":[],"roads":[]}`,
    `{"a":`.repeat(100_000),
  )
  expect atlas_from(text) is none
}

test "a map that's spoiled in any one way isn't opened" {
  (right, wrong) = each(
    (`"to":"Dent"`, `"to":"Brill"`),
    (`"to":"Dent"`, `"to":"Ely"`),
    (`"roads":[`, `"roads":[{"from":"Dent","to":"Ely","gauge":"lane"},`),
    (`"tunnel"`, `"canal"`),
    (`"Kew"`, `"Ely"`),
    (`"Kew"`, `"Atlantis"`),
    (`[300,300]`, `[0,149]`),
    (`[300,300]`, `[300,69]`),
    (`[300,300]`, `[300,1e30]`),
    (`[300,300]`, `[1e999,300]`),
    (`[300,300]`, `[null,300]`),
    (`"teal"`, `"beige"`),
    (`99`, `30`),
    (`[[-99,-99],[99,-99],[99,99],[-99,99]]`, `[]`),
    (`[99,99],[-99,99]`, `[-99,99],[900,900]`),
    (`"countries":[`, `"countries":[{"hue":"rose","corners":[[0,0],[200,0],[0,200]]},`),
    (`"countries":[`, `"countries":[{"hue":"rose","corners":[[99,99],[200,99],[99,200]]},`),
  )

  expect atlas_from(sample.replace(right, wrong)) is none
}

fn ring(x: F32, radius: F32, corners: Int) -> KeptCountry {
  KeptCountry {
    hue: :teal,
    corners: List.filled_by(corners, k => {
      place_of(vec2(x, 0) + direction(F32(k) / F32(corners) * tau) * radius)
        else panic("too far out")
    }),
  }
}

fn opens(countries: [KeptCountry], towns: Int = 1) -> Bool {
  row = List.filled_by(towns, k => KeptTown {
    name: town_names[k % 48],
    at: (Coordinate(F32(k) * 200), 0),
  })

  atlas_from(json.encode(KeptMap { countries, towns: row, roads: [] })) is not none
}

test "a map opens up to each of its limits, and no further" {
  extra = each(0, 1)
  expect opens(List.filled_by(30 + extra, k => ring(F32(k) * 300, 100, 8))) == (extra == 0)
  expect opens(List.filled_by(5 + extra, k => ring(0, F32(k + 1) * 100, 8))) == (extra == 0)
  expect opens([ring(0, 100, 96 + extra)]) == (extra == 0)
  expect opens([], towns: 48 + extra) == (extra == 0)
}

test "countries six deep aren't opened, whatever their order and their size" (seed: u32) {
  var rng = random.new(seed)
  (smallest, gap, corners) =
    (each(F32(100), F32(9_000_000)), F32(rng.between(2, 6)), rng.between(4, 96))
  var rings = List.filled_by(6, k => ring(0, smallest + F32(k) * gap, corners))
  rng.shuffle(edit rings)
  expect not opens(rings)
}

// Its area comes out three times too large.
test "a border that winds round several times doesn't hide a sixth country" {
  var rings = List.filled_by(6, k => ring(0, 200 + F32(k) * 10, 4))
  corners = rings[0].corners.reversed()
  rings[0].corners = corners + corners + corners
  expect not opens(rings)
}

// Such numbers make borders touch and run along roads, and leave little for rounding to work with.
fn awkward_place(edit rng: Rng) -> Place {
  numbers: List<Coordinate> = [0, 1e-30, 42, 70, 150, -150, 300, 9_999_850, 10_000_000, -10_000_000]
  (numbers[rng.below(numbers.size)], numbers[rng.below(numbers.size)])
}

test "whatever opens, the post can run on it, and nothing is over five countries deep" (seed: u32) {
  var rng = random.new(seed), forged = KeptMap { countries: [], towns: [], roads: [] }
  for k in 0..40 {
    var next = copy forged
    match k % 4 {
      0 => next.towns.push(KeptTown { name: town_names[k], at: awkward_place(edit rng) })
      1 => {
        (from, to) = (town_names[4 * rng.below(k / 4 + 1)], town_names[k - 1])
        next.roads.push(KeptRoad { from, to, gauge: Gauge.all[rng.below(4)] })
      }
      else => {
        corners = List.filled_by(rng.below(6), _ => awkward_place(edit rng))
        next.countries.push(KeptCountry { hue: :teal, corners })
      }
    }

    if atlas_from(json.encode(next)) is not none { forged = next }
  }

  atlas = atlas_from(json.encode(forged)) else panic("it opened a moment ago")
  expect_drawn_alike(reopened(atlas), atlas)
  for _, town in atlas.towns { expect atlas.countries_at(town.at).size <= 5 }

  var service = Service(atlas)
  crowd(edit service, edit rng)
  for _ in 0..300 { service.step() }
  for trip in service.traffic.trips { expect trip.wrapping().layers.size <= 5 }
}
