import shading { vec2 }
import ./outline { Outline }
import ./presets { Preset }
import ./samples { Valley }

test "a way knows the countries along it, in both directions" {
  Valley { atlas, towns, outer, inner } = Valley(:lane)
  network = Network(atlas)
  inward = network.way(towns[1], towns[2]) else panic("they're neighbors")
  outward = network.way(towns[2], towns[1]) else panic("they're neighbors")
  expect inward.countries_at(0) == [outer] and inward.countries_at(inward.paces) == [outer, inner]
  expect outward.countries_at(0) == [outer, inner]
    and outward.countries_at(outward.paces) == [outer]
}

test "each country labels its wrapper with the town where its own job ends" {
  Valley { atlas, towns, outer, inner } = Valley(:lane)
  network = Network(atlas)
  expect network.label_for(outer, towns[1], towns[4]) == towns[4]
  expect network.label_for(inner, towns[2], towns[4]) == towns[3]
  expect network.label_for(outer, towns[1], towns[2]) == towns[2]
}

test "signposts follow the shortest route, and not the one with the fewest towns" {
  var valley = Valley(:lane)
  detour = valley.atlas.add_town(vec2(0, 900))
  for end in [0, 4] {
    valley.atlas.add_road(Road { from: detour, to: valley.towns[end], gauge: :lane })
  }

  expect Network(valley.atlas).route(valley.towns[0], valley.towns[4]) == valley.towns
}

test "a road that the wrappers alone would fill is closed" {
  var valley = Valley(:tunnel)
  expect Network(valley.atlas).route(valley.towns[0], valley.towns[4]).size == 5
  valley.atlas.add_country(Outline.around(vec2(0, 0), 80))
  expect Network(valley.atlas).route(valley.towns[0], valley.towns[4]).is_empty()
}

test "a country whose border runs along the middle of a road doesn't take in the road's ends" {
  var atlas = Preset.blank.atlas()
  atlas.add_country(Outline.from_stroke([
    vec2(700, 540), vec2(900, 540), vec2(900, 740), vec2(700, 740),
  ]))

  towns = atlas.towns.keys()
  (from, to) = each((towns[0], towns[1]), (towns[1], towns[0]))
  network = Network(atlas)
  way = network.way(from, to) else panic("they're neighbors")
  expect way.countries_at(0).is_empty() and way.countries_at(way.paces - 1).is_empty()
}
