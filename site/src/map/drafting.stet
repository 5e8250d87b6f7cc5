// How a stroke of the pointer changes the map. A stroke of just one point is a tap.
import shading { Vec2 }
import ../rules/ids { CountryId, RoadId, TownId }
import ./atlas { Atlas, Refusal, Road, town_spacing }
import ./kinds { Gauge }
import ./outline { Outline }
import ./sizes { half_width, square_rim }

// How near to the middle of each thing the pointer has to be, to touch it.
const town_reach: F32 = 54
const road_reach: F32 = 30
const border_reach: F32 = 14

// A loop gives way to other borders by no more than this.
const most_give: F32 = 60

// A tap makes a round country, with the first of these radii that there's room for.
const tap_radii: List<F32> = [110, 170, 230, 290, 350, 80, 55]

pub fn town_at(atlas: Atlas, point: Vec2, reach: F32 = town_reach) -> TownId? {
  id = try atlas.nearest_town(point)
  if (atlas.towns[id].at - point).length() < reach { id } else { none }
}

// The middle of the town that a press touches, or else its own point. All of a square counts,
// however it has swollen, so that needn't be the nearest town.
pub fn aim(atlas: Atlas, point: Vec2, square_radius: fn(TownId) -> F32) -> Vec2 {
  towns = atlas.towns.map((id, town) => (id, (town.at - point).length()))
  touched =
    towns.filter(((id, distance)) => distance < max(town_reach, square_radius(id) + square_rim))
  nearest_of(touched).map(id => atlas.towns[id].at) else point
}

// A town that's so near that there's no room for another at this point.
pub fn town_near(atlas: Atlas, point: Vec2) -> TownId? {
  town_at(atlas, point, reach: town_spacing)
}

// Of the roads in reach, the one whose middle is nearest for its width. So a road that the point is
// on always comes before one that it's only near.
fn road_at(atlas: Atlas, point: Vec2) -> RoadId? {
  in_reach = atlas.roads.keys().filter_map(id => {
    road = atlas.roads[id]
    (distance, edge) = (atlas.line_of(road).distance_to(point), half_width(road.gauge))
    if distance < max(road_reach, edge) { (id, distance / edge) } else { none }
  })

  nearest_of(in_reach)
}

fn border_at(atlas: Atlas, point: Vec2) -> CountryId? {
  borders = atlas.countries.map((id, country) => (id, country.outline.distance_to(point)))
  nearest_of(borders.filter(((_, distance)) => distance < border_reach))
}

fn nearest_of<Id: Copy>(distances: [(Id, F32)]) -> Id? {
  (try distances.min_by(((_, distance)) => (distance * 10_000).to_int_clamped())).0
}

// A hand is unsteady, so a loop gives way to the borders that it only grazes. That can push it over
// another, so there are a few rounds.
pub fn give_way(atlas: Atlas, drawn: Outline) -> Outline {
  var outline = copy drawn
  for _ in 0..3 {
    for _, other in atlas.countries {
      if outline.crosses(other.outline) { outline = outline.kept_clear_of(other.outline) }
    }

    if not atlas.is_crossed_by(outline) { break }
  }

  outline
}

// It's none if giving way would leave a country that wasn't drawn.
pub fn border_from(atlas: Atlas, stroke: [Vec2]) -> Outline? {
  drawn = Outline.from_stroke(stroke)
  border = give_way(atlas, drawn)
  is_as_drawn = border.stays_near(drawn, most_give)
    and drawn.stays_near(border, most_give)
    and atlas.towns.all((_, town) => border.contains(town.at) == drawn.contains(town.at))
  if is_as_drawn { border } else { none }
}

pub fn draw_country(edit atlas: Atlas, stroke: [Vec2]) {
  // A loop's country lies within 60 of the smoothed loop, and is around the same towns.
  spec drawn = Outline.from_stroke(stroke)
  claim if succeeds and stroke.size != 1 {
    atlas.countries.get(CountryId(atlas.last_id)) is some(country)
      and country.outline.stays_near(drawn, 60)
      and drawn.stays_near(country.outline, 60)
      and every _, town in atlas.towns {
        country.outline.contains(town.at) == drawn.contains(town.at)
      }
  }

  [tap] = stroke else {
    atlas.add_country(border_from(atlas, stroke) else fail Refusal.borders_cross)
    return
  }

  center = town_at(atlas, tap).map(id => atlas.towns[id].at) else tap
  for radius in tap_radii {
    atlas.add_country(Outline.around(center, radius)) catch :borders_cross { continue }
    return
  }

  fail Refusal.borders_cross
}

// A drag lays a road, and founds a town at each end that has none. A tap changes a road's width, or
// else founds a town.
pub fn draw_road(edit atlas: Atlas, stroke: [Vec2], gauge: Gauge) {
  if stroke is [tap] and town_at(atlas, tap) is none and road_at(atlas, tap) is some(id) {
    atlas.add_road(Road { ..atlas.roads[id], gauge })
    return
  }

  from = settle(edit atlas, stroke[0])
  to = settle(edit atlas, stroke[stroke.size - 1])
  if from != to { atlas.add_road(Road { from, to, gauge }) }
}

// Where a road that's drawn to this point would really end.
pub fn road_end(atlas: Atlas, point: Vec2) -> Vec2 {
  town_near(atlas, point).map(id => atlas.towns[id].at) else point
}

fn settle(edit atlas: Atlas, point: Vec2) -> TownId {
  town_near(atlas, point) else atlas.add_town(point)
}

// Removes the topmost thing at a point.
pub fn erase(edit atlas: Atlas, point: Vec2) {
  if town_at(atlas, point) is some(town) { return atlas.remove_town(town) }
  if road_at(atlas, point) is some(road) { return atlas.remove_road(road) }
  if (border_at(atlas, point) else atlas.countries_at(point).last()) is some(country) {
    atlas.remove_country(country)
  }
}
