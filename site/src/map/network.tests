import shading { vec2 }
import ./outline { Outline }
import ./samples { Valley }

test "a way knows the countries along it, in both directions" {
  Valley { atlas, towns, outer, inner } = Valley(:lane)
  network = Network(atlas)
  inward = network.way(towns[1], towns[2]) else panic("they're neighbors")
  outward = network.way(towns[2], towns[1]) else panic("they're neighbors")
  expect inward.countries_at(0) == [outer] and inward.countries_at(inward.paces) == [outer, inner]
  expect outward.countries_at(0) == [outer, inner]
    and outward.countries_at(outward.paces) == [outer]
}

test "each country labels its wrapper with the town where its own job ends" {
  Valley { atlas, towns, outer, inner } = Valley(:lane)
  network = Network(atlas)
  expect network.label_for(outer, towns[1], towns[4]) == towns[4]
  expect network.label_for(inner, towns[2], towns[4]) == towns[3]
  expect network.label_for(outer, towns[1], towns[2]) == towns[2]
}

test "signposts follow the shortest route, and not the one with the fewest towns" {
  var valley = Valley(:lane)
  detour = valley.atlas.add_town(vec2(0, 900))
  for end in [0, 4] {
    valley.atlas.add_road(Road { from: detour, to: valley.towns[end], gauge: :lane })
  }

  expect Network(valley.atlas).route(valley.towns[0], valley.towns[4]) == valley.towns
}

test "a road that the wrappers alone would fill is closed" {
  var valley = Valley(:tunnel)
  expect Network(valley.atlas).route(valley.towns[0], valley.towns[4]).size == 5
  valley.atlas.add_country(Outline.around(vec2(0, 0), 80))
  expect Network(valley.atlas).route(valley.towns[0], valley.towns[4]).is_empty()
}
