// Finds room on the map for names and scenery.
import math { tau }
import shading { Vec2, direction, vec2 }
import ./atlas { Atlas, Country, Town }

// How far a point is from the middle of the nearest road, counting a town as a wide road.
pub fn clearance(atlas: Atlas, point: Vec2) -> F32 {
  var nearest: F32 = 10_000
  for _, road in atlas.roads {
    nearest = min(nearest, atlas.line_of(road).distance_to(point))
  }

  for _, town in atlas.towns { nearest = min(nearest, (town.at - point).length() - 20) }

  nearest
}

// A town's name goes in a gap between its roads, and below it if there's a choice.
pub fn for_town_name(atlas: Atlas, town: Town) -> Vec2 {
  spots = List.filled_by(24, k => town.at + direction(F32(k) / 24 * tau) * vec2(104, 82))
  best(spots, spot => min(clearance(atlas, spot), 56) + (spot.y - town.at.y) * 0.02)
}

// A country's name goes on its border, as high up as it can while it keeps clear of the roads.
pub fn for_country_name(atlas: Atlas, country: Country) -> Vec2 {
  spots = country.outline.edges.map(edge => edge.from)
  best(spots, spot => min(clearance(atlas, spot), 85) - spot.y * 0.1)
}

fn best(spots: [Vec2], score: fn(Vec2) -> F32) -> Vec2 {
  spots.max_by(spot => (score(spot) * 100).to_int_clamped()) else panic("there are always spots")
}
