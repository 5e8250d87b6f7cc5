import math { tau }
import random
import shading { direction, round, vec2 }
import ./presets { Preset }
import ./samples { Valley, circle }

test "each tap on a town puts one more country around it, up to five" {
  var atlas = Atlas()
  atlas.add_town(vec2(0, 0))
  for taps in 1..=5 {
    draw_country(edit atlas, [vec2(F32(taps) * 5, 0)])
    expect atlas.countries_at(vec2(0, 0)).size == taps
  }

  expect draw_country(edit atlas, [vec2(0, 0)]) fails Refusal.too_deep
}

test "a road snaps to a town that's near, and founds one where there's none" {
  var atlas = Atlas()
  draw_road(edit atlas, [vec2(0, 0), vec2(400, 0)], :lane)
  draw_road(edit atlas, [vec2(430, 60), vec2(400, 400)], :tunnel)
  expect atlas.towns.values().map(town => town.at) == [vec2(0, 0), vec2(400, 0), vec2(400, 400)]

  draw_road(edit atlas, [vec2(200, 10)], :highway)
  expect atlas.roads.values().map(road => road.gauge) == [:highway, :tunnel]
}

test "erasing takes a road before the countries under it, and the smallest of those first" {
  var valley = Valley(:lane)
  erase(edit valley.atlas, vec2(90, 0))
  expect valley.atlas.roads.size == 3 and valley.atlas.countries.size == 2
  erase(edit valley.atlas, vec2(90, 0))
  expect valley.atlas.countries.keys() == [valley.outer]
  erase(edit valley.atlas, vec2(10, 0))
  expect not valley.atlas.towns.has(valley.towns[2])
}

fn loop_around(x: F32, radius: F32) -> List<Vec2> {
  Outline.around(vec2(x, 0), radius).edges.map(edge => edge.from)
}

test "a loop that grazes a border stays on its own side, and one that straddles it is refused" {
  var atlas = Atlas()
  draw_country(edit atlas, loop_around(0, 400))
  for (x, depth) in [(F32(280), 2), (F32(-450), 1)] {
    expect atlas.is_crossed_by(Outline.from_stroke(loop_around(x, 120)))
    draw_country(edit atlas, loop_around(x, 120))
    expect atlas.countries_at(vec2(x, 0)).size == depth
  }

  straddling = [vec2(-80, 200), vec2(80, 200), vec2(80, 600), vec2(-80, 600)]
  expect draw_country(edit atlas, straddling) fails Refusal.borders_cross
}

fn towns_in(atlas: Atlas, country: CountryId) -> List<Text> {
  atlas.towns.values()
    .filter(town => atlas.countries_at(town.at).has(country))
    .map(town => town.name)
}

test "a loop that cuts right across borders is refused, and one that fits between them isn't" {
  var atlas = Preset.two_empires.atlas()
  (ely, frome) = (vec2(820, 250), vec2(470, 820))
  (center, radius) = each((ely, 300), (ely, 325), (ely, 350), (ely, 400), (frome, 475))
  expect draw_country(edit atlas, circle(center, F32(radius))) fails Refusal.borders_cross
  expect atlas.countries.size == 9

  draw_country(edit atlas, circle(ely, 140))
  expect towns_in(atlas, atlas.countries.keys()[9]) == ["Ely"]
}

test "a loop gives way by 20 to a border, from inside or outside, but not by 100" {
  var atlas = Preset.blank.atlas()
  draw_country(edit atlas, circle(vec2(800, 540), 300))
  var inside = copy atlas, beside = copy atlas
  draw_country(edit inside, circle(vec2(970, 540), 150))
  expect inside.countries_at(vec2(970, 540)) == inside.countries.keys()

  draw_country(edit beside, circle(vec2(1230, 540), 150))
  teal = beside.countries.keys()[1]
  expect beside.countries_at(vec2(1230, 540)) == [teal] and towns_in(beside, teal) == ["Brill"]

  expect draw_country(edit atlas, circle(vec2(1300, 540), 300)) fails Refusal.borders_cross
}

test "a loop that would lose a town by giving way is refused" {
  var atlas = Preset.blank.atlas()
  draw_country(edit atlas, circle(vec2(800, 540), 440))
  expect draw_country(edit atlas, circle(vec2(1120, 540), 150)) fails Refusal.borders_cross
}

test "whatever is scribbled, no two borders cross" (scribbles: [[(u8, u8); 5]; 3]) {
  var atlas = Atlas()
  for scribble in scribbles {
    draw_country(edit atlas, scribble.map(((x, y)) => vec2(F32(x), F32(y)) * 4)) catch _ {}
  }

  countries = atlas.countries.values()
  for k, country in countries {
    expect not countries[..k].any(other => other.outline.crosses(country.outline))
  }
}

test "the very same loop, drawn again and again, nests no more than five deep" {
  var atlas = Atlas()
  center = vec2(800, 500)
  stroke = List.filled_by(26, k => (center + direction(-F32(k) / 26 * tau) * 200).map(round))
  for _ in 0..7 {
    draw_country(edit atlas, stroke) catch _ {}
  }

  expect 1 <= atlas.countries_at(center).size <= 5
}

test "where two roads fan out from a town, erasing takes the one that was tapped" {
  var atlas = Preset.onion.atlas()
  (ince, frome) = (vec2(1270, 760), vec2(700, 1035))
  tap = ince + (frome - ince).normalize_or_zero() * 95
  erase(edit atlas, tap)
  expect atlas.roads.size == 13
  expect atlas.roads.all((_, road) => atlas.line_of(road).distance_to(tap) > 20)
}

test "a tap that's on just one road as it's drawn erases or widens that one" (
  gauges: [Gauge; 2],
  seed: u32,
) {
  var rng = random.new(seed), atlas = Atlas()
  for k, gauge in gauges {
    draw_road(edit atlas, [vec2(0, 0), vec2(900, F32(k * rng.between(160, 400)))], gauge)
  }

  for _ in 0..50 {
    tap = vec2(F32(rng.between(60, 400)), F32(rng.between(-40, 100)))
    [tapped] = atlas.roads.keys().filter(id => {
      atlas.line_of(atlas.roads[id]).distance_to(tap) < half_width(atlas.roads[id].gauge)
    }) else continue

    var erased = copy atlas, widened = copy atlas
    erase(edit erased, tap)
    draw_road(edit widened, [tap], :highway)
    for id, road in atlas.roads {
      expect erased.roads.has(id) == (id != tapped)
      expect widened.roads[id].gauge == if id == tapped { Gauge.highway } else { road.gauge }
    }
  }
}

test "a tap on a border erases that country, however near the next border is" (seed: u32) {
  var rng = random.new(seed), atlas = Atlas()
  for radius in rng.sample([300, 308, 316, 330], 3) {
    atlas.add_country(Outline.around(vec2(0, 0), F32(radius)))
  }

  for id, country in atlas.countries {
    var erased = copy atlas
    erase(edit erased, country.outline.edges[rng.below(90)].from)
    expect erased.countries.keys() == atlas.countries.keys().filter(other => other != id)
  }
}
