import random
import shading { vec2 }

fn ring(radius: F32) -> Outline { Outline.around(vec2(0, 0), radius) }

test "countries are listed from the outside in, whatever order they were drawn in" {
  var atlas = Atlas()
  (small, large) = (atlas.add_country(ring(100)), atlas.add_country(ring(400)))
  middle = atlas.add_country(ring(200))
  expect atlas.countries_at(vec2(0, 0)) == [large, middle, small]
  expect atlas.countries_at(vec2(300, 0)) == [large]
  expect atlas.countries_at(vec2(600, 0)).is_empty()
  expect atlas.countries.values().map(country => country.hue) == [:saffron, :teal, :coral]
}

test "a border that crosses another, or holds nothing, is refused" {
  var atlas = Atlas()
  atlas.add_country(ring(100))
  expect atlas.add_country(Outline.around(vec2(100, 0), 100)) fails Refusal.borders_cross
  expect atlas.add_country(ring(100)) fails Refusal.borders_cross
  expect atlas.add_country(Outline.from_stroke([])) fails Refusal.too_small
}

test "a sixth layer is refused inside, between or around five others" {
  var atlas = Atlas()
  for k in 1..=5 { atlas.add_country(ring(F32(k) * 100)) }
  expect atlas.add_country(ring(each(50, 350, 700))) fails Refusal.too_deep
}

test "towns keep their distance from each other and from passing roads" {
  var atlas = Atlas()
  (west, east) = (atlas.add_town(vec2(0, 0)), atlas.add_town(vec2(600, 0)))
  south = atlas.add_town(vec2(300, 300))
  atlas.add_road(Road { from: west, to: east, gauge: :lane })
  expect atlas.add_town(vec2(0, 100)) fails Refusal.too_close
  expect atlas.move_town(south, vec2(300, 10)) fails Refusal.town_in_the_way
  expect atlas.move_town(east, vec2(600, 600)) fails Refusal.town_in_the_way
}

test "drawing a road again changes its width" {
  var atlas = Atlas()
  (west, east) = (atlas.add_town(vec2(0, 0)), atlas.add_town(vec2(600, 0)))
  atlas.add_road(Road { from: west, to: east, gauge: :lane })
  atlas.add_road(Road { from: east, to: west, gauge: :tunnel })
  expect atlas.roads.values().map(road => road.gauge) == [:tunnel]
}

test "a town takes its roads with it, and the last town stays" {
  var atlas = Atlas()
  (west, east) = (atlas.add_town(vec2(0, 0)), atlas.add_town(vec2(600, 0)))
  atlas.add_road(Road { from: west, to: east, gauge: :lane })
  atlas.remove_town(east)
  expect atlas.roads.size == 0
  expect atlas.remove_town(west) fails Refusal.last_town
}

test "a color is used again only when all are taken, and then far from its twin" {
  var atlas = Atlas()
  for k in 0..Hue.all.size {
    atlas.add_country(Outline.around(vec2(F32(k) * 300, 0), 100))
  }

  expect atlas.countries.values().map(country => country.hue) == Hue.all
  expect atlas.hue_for(Outline.around(vec2(0, 300), 100)) == :slate
}

test "in whatever order loops are drawn, one is refused as too deep only if it would be a sixth" (
  seed: u32,
) {
  var rng = random.new(seed), atlas = Atlas(), drawn = List<(F32, F32)>()
  for _ in 0..16 {
    // These are two nests of rings side by side, and a third that goes around them both.
    (x, smallest) =
      [(F32(-1000), F32(100)), (F32(1000), F32(100)), (F32(0), F32(2400))][rng.below(3)]
    radius = smallest * F32(1.4).powi(rng.below(6))
    if drawn.has((x, radius)) { continue }

    rings = drawn + [(x, radius)]
    deepest = rings.count(ring => ring.0 == 0)
      + max(rings.count(ring => ring.0 < 0), rings.count(ring => ring.0 > 0))
    outline = Outline.around(vec2(x, 0), radius)
    if deepest > 5 {
      expect atlas.add_country(outline) fails Refusal.too_deep
    } else {
      atlas.add_country(outline)
      drawn = rings
    }
  }
}
