// Small maps that several modules' tests share.
import math { tau }
import random { Rng }
import shading { Vec2, direction, vec2 }
import ../rules/ids { CountryId, TownId }
import ./atlas { Atlas, Road }
import ./drafting
import ./kinds { Gauge }
import ./outline { Outline }

pub data Valley { atlas: Atlas, towns: List<TownId>, outer: CountryId, inner: CountryId }

// Five towns stand in a row, 300 apart. The outer country holds the middle three, and the inner
// one holds just the middle town.
pub fn Valley.new(gauge: Gauge) -> Valley {
  var atlas = Atlas()
  towns = List.filled_by(5, k => atlas.add_town(vec2(F32(k - 2) * 300, 0)))
  for k in 1..5 {
    atlas.add_road(Road { from: towns[k - 1], to: towns[k], gauge })
  }

  outer = atlas.add_country(Outline.around(vec2(0, 0), 450))
  inner = atlas.add_country(Outline.around(vec2(0, 0), 150))
  Valley { atlas, towns, outer, inner }
}

// Two equally short routes lead from Brill to Ely, the first town outside its country, and then on
// to Ashby. Brill's signposts to Ely and to Ashby choose differently between them.
pub fn tied_routes() -> Atlas {
  var atlas = Atlas()
  towns = List.filled_by(6, k => atlas.add_town(vec2(F32(k % 3) * 300, F32(k / 3) * 300)))
  for (from, to) in [(5, 2), (2, 1), (5, 0), (4, 3), (4, 0), (1, 3), (4, 2)] {
    atlas.add_road(Road { from: towns[from], to: towns[to], gauge: :lane })
  }

  atlas.add_country(Outline.through([
    vec2(-250, 350), vec2(280, -120), vec2(750, -120), vec2(750, 120), vec2(320, 120), vec2(0, 450),
  ]))
  atlas
}

// Eight towns in two uneven rows, with roads of any width that make junctions and loops. Countries
// end up inside, beside and around each other. Their loops give way without limit, which makes
// odder shapes than the page's tool allows, but none that a kept map can't have.
pub fn drawn_map(edit rng: Rng) -> Atlas {
  var atlas = Atlas()
  sites = List.filled_by(8, k => {
    vec2(F32(k % 4) * 340 - 510, F32(k / 4) * 340 - 170) + any_step(edit rng, 0, 60)
  })

  for site in sites { atlas.add_town(site) }
  for (from, to) in [
    (0, 1), (1, 2), (2, 3), (4, 5), (5, 6), (6, 7), (0, 4), (1, 5), (2, 6), (3, 7), (0, 5), (1, 4),
    (2, 7),
  ] {
    gauge = Gauge.all[rng.below(4)]
    if rng.chance(0.8) {
      drafting.draw_road(edit atlas, [sites[from], sites[to]], gauge)
    }
  }

  for _ in 0..14 {
    stroke = stroke_near(sites[rng.below(8)], edit rng)
    if stroke.size == 1 {
      drafting.draw_country(edit atlas, stroke) catch _ {}
    } else {
      _ = atlas.add_country(drafting.give_way(atlas, Outline.from_stroke(stroke))) catch _ {}
    }
  }

  atlas
}

// A stroke of 48 points.
pub fn circle(center: Vec2, radius: F32) -> List<Vec2> {
  List.filled_by(48, k => center + direction(F32(k) / 48 * tau) * radius)
}

// A tap, a border that runs close by the town's middle, or a dented loop of any size.
fn stroke_near(town: Vec2, edit rng: Rng) -> List<Vec2> {
  match rng.below(4) {
    0 => [town]
    1 => dented_loop(town + any_step(edit rng, 50, 110), 100, edit rng)
    2 => dented_loop(town + any_step(edit rng, 0, 60), rng.between(90, 220), edit rng)
    else => dented_loop(town + any_step(edit rng, 0, 200), rng.between(250, 700), edit rng)
  }
}

fn dented_loop(center: Vec2, radius: Int, edit rng: Rng) -> List<Vec2> {
  List.filled_by(10, k => {
    center + direction(F32(k) / 10 * tau) * F32(rng.between(radius * 2 / 3, radius * 4 / 3))
  })
}

fn any_step(edit rng: Rng, shortest: Int, longest: Int) -> Vec2 {
  direction(F32(rng.float()) * tau) * F32(rng.between(shortest, longest))
}

test "drawn maps have junctions, deep nests and countries side by side on one road" {
  var rng = random.new(1), junctions = 0, nests = 0, neighbors = 0
  for _ in 0..10 {
    atlas = drawn_map(edit rng)
    for id, town in atlas.towns {
      if atlas.roads.count((_, road) => road.touches(id)) >= 3 { junctions += 1 }
      if atlas.countries_at(town.at).size >= 3 { nests += 1 }
    }

    for _, road in atlas.roads {
      line = atlas.line_of(road)
      left = atlas.countries_at(line.from).last() else continue
      entered = atlas.countries_at(line.to).last() else continue
      if not atlas.countries_at(line.to).has(left)
          and not atlas.countries_at(line.from).has(entered) {
        neighbors += 1
      }
    }
  }

  expect junctions >= 10 and nests >= 10 and neighbors >= 10
}

// As much as a map can hold: 48 towns in a ring, with every road that there's room for, over six
// nests of five countries.
pub fn fullest_map(radius: F32) -> Atlas {
  var atlas = Atlas()
  towns = List.filled_by(48, k => atlas.add_town(direction(F32(k) / 48 * tau) * radius))
  for k, from in towns {
    for to in towns[..k] {
      atlas.add_road(Road { from, to, gauge: :highway }) catch _ {}
    }
  }

  for k in 0..30 {
    center = direction(F32(k / 5) / 6 * tau) * (0.6 * radius)
    atlas.add_country(Outline.around(center, radius * F32(k % 5 + 2) * 0.04))
  }

  atlas
}
