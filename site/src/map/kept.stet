// A map as the text that the browser keeps. Anyone may have changed that text, so it's opened by
// drawing the map afresh, under the same rules as the tools.
import json { Json }
import shading { Vec2, vec2 }
import ../rules/ids { TownId }
import ./atlas { Atlas, Refusal, Road }
import ./kinds { Gauge, Hue }
import ./outline { Outline }

// Much beyond this, an F32 can't tell one unit of the map from the next, so the rules can't be
// checked. It's over 5,000 times the width of a ready-made map.
const farthest: F32 = 10_000_000

type Coordinate = F32 where -farthest <= it <= farthest
type Place = (Coordinate, Coordinate)

data KeptCountry { hue: Hue, corners: List<Place> }
data KeptTown { name: Text, at: Place }
data KeptRoad { from: Text, to: Text, gauge: Gauge }

// Each list is in the order that it was drawn, which is what settles a tie between two routes.
data KeptMap { countries: List<KeptCountry>, towns: List<KeptTown>, roads: List<KeptRoad> }
KeptMap is Json { is_saved = true }

// It's none if something has been drawn too far out to be kept.
pub fn text_of(atlas: Atlas) -> Text? {
  var kept = KeptMap { countries: [], towns: [], roads: [] }
  for _, country in atlas.countries {
    var corners = List<Place>()
    for edge in country.outline.edges { corners.push(try place_of(edge.from)) }
    kept.countries.push(KeptCountry { hue: country.hue, corners })
  }

  for _, town in atlas.towns {
    kept.towns.push(KeptTown { name: town.name, at: try place_of(town.at) })
  }

  for _, road in atlas.roads {
    (from, to) = (atlas.towns[road.from].name, atlas.towns[road.to].name)
    kept.roads.push(KeptRoad { from, to, gauge: road.gauge })
  }

  json.encode(kept)
}

// It's none if the text can't be read, or breaks a rule or a limit of the map.
pub fn atlas_from(text: Str) -> Atlas? {
  claim if result is some(atlas) { atlas.towns.size > 0 }

  kept = try json.try_decode<KeptMap>(text)
  kept.draw() catch Refusal(_) { none }
}

fn KeptMap.draw(self) -> Atlas? {
  var atlas = Atlas(), ids = Map<Text, TownId>()
  for country in @countries {
    outline = try Outline.with_corners(country.corners.map(point_of))
    atlas.add_country(outline, former_hue: country.hue)
  }

  for town in @towns {
    ids[town.name] = atlas.add_town(point_of(town.at), former_name: town.name)
  }

  for k, road in @roads {
    atlas.add_road(Road {
      from: try ids.get(road.from),
      to: try ids.get(road.to),
      gauge: road.gauge,
    })

    // A second road between the same towns would have taken the place of the first.
    if atlas.roads.size <= k { return none }
  }

  if atlas.towns.size > 0 { atlas } else { none }
}

fn place_of(point: Vec2) -> Place? { (try Coordinate.of(point.x), try Coordinate.of(point.y)) }

fn point_of(place: Place) -> Vec2 { vec2(place.0, place.1) }
