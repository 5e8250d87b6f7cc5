// What has been drawn: countries, towns and roads.
import shading { Vec2 }
import ../rules/ids { CountryId, RoadId, TownId }
import ./kinds { Gauge, Hue, town_names }
import ./outline { Outline }
import ./segment { Segment }

pub const deepest_nesting = 5
const most_countries = 30
const smallest_area: F32 = 4000
pub const town_spacing: F32 = 150

// A road may come no nearer than this to the middle of a town that it doesn't stop at.
const town_clearance: F32 = 70

pub data Country { outline: Outline, hue: Hue }
pub data Town { name: Text, at: Vec2 }
pub data Road { from: TownId, to: TownId, gauge: Gauge }

pub fn Road.touches(self, town: TownId) -> Bool { @from == town or @to == town }

pub spec fn Road.joins(self, one: TownId, other: TownId) -> Bool {
  (@from == one and @to == other) or (@from == other and @to == one)
}

pub table Refusal    | reason: Str {
  too_small          | "Draw a larger loop to make a country."
  borders_cross      | "Borders can't cross. Draw inside a country, beside it or all the way around it."
  too_deep           | "Countries nest no more than five deep."
  too_many_countries | "The map has no room for more countries."
  too_many_towns     | "The map has no room for more towns."
  too_close          | "That's too close to another town."
  town_in_the_way    | "A road can't run through a town without stopping."
  last_town          | "The map needs at least one town."
}

pub type Atlas {
  pub readonly countries: Map<CountryId, Country> = Map(),
  pub readonly towns: Map<TownId, Town> = Map(),
  pub readonly roads: Map<RoadId, Road> = Map(),
  pub readonly last_id: Int = 0,
}
  // A road joins two of the map's towns, and is the only one that does.
  claim every _, road in @roads {
    road.from != road.to and @towns.has(road.from) and @towns.has(road.to)
  }
  claim every id, road in @roads {
    every other_id, other in @roads { id == other_id or not other.joins(road.from, road.to) }
  }
  // No border crosses one that was drawn before it, as far as Outline.crosses can tell.
  claim every id, country in @countries {
    every earlier_id, earlier in @countries {
      earlier_id >= id or not earlier.outline.crosses(country.outline)
    }
  }
  // There aren't too many countries, and none is too small.
  claim @countries.size <= most_countries
  claim every _, country in @countries { not (country.outline.area() < smallest_area) }
  // Each town has a name of its own from the list, so a kept road can give its towns by name.
  claim every id, town in @towns {
    town_names.has(town.name)
      and every other_id, other in @towns { id == other_id or other.name != town.name }
  }
  // Whatever is drawn next gets an id above `last_id`, and none in use is above it.
  claim every id, _ in @countries { Int(id) <= @last_id }
  claim every id, _ in @towns { Int(id) <= @last_id }
  claim every method {
    @last_id >= old @last_id
      and every id, _ in @countries { (old @countries).has(id) or Int(id) > old @last_id }
      and every id, _ in @towns { (old @towns).has(id) or Int(id) > old @last_id }
  }

pub fn Atlas.new() -> Atlas { Atlas {} }

// Leaves the ids up to this one unused, since another version of the map has given them out.
pub fn Atlas.skip_ids_to(edit self, last_id: Int) { @last_id = max(@last_id, last_id) }

pub spec fn Atlas.has_only_ids_above(self, floor: Int) -> Bool {
  @last_id >= floor
    and every id, _ in @countries { Int(id) > floor }
    and every id, _ in @towns { Int(id) > floor }
}

// The countries around a point, from the largest to the smallest.
pub fn Atlas.countries_at(self, point: Vec2) -> List<CountryId> {
  claim every id: CountryId {
    result.has(id) == (@countries.get(id) is some(country) and country.outline.contains(point))
  }

  claim result.all_distinct(id => id)
  claim every k in 1..result.size {
    @countries[result[k - 1]].outline.area().to_int_clamped()
      >= @countries[result[k]].outline.area().to_int_clamped()
  }

  @countries.keys()
    .filter(id => @countries[id].outline.contains(point))
    .sorted_by(id => -@countries[id].outline.area().to_int_clamped())
}

pub fn Atlas.line_of(self, road: Road) -> Segment {
  Segment { from: @towns[road.from].at, to: @towns[road.to].at }
}

pub fn Atlas.nearest_town(self, point: Vec2) -> TownId? {
  @towns.keys().min_by(id => (@towns[id].at - point).length().to_int_clamped())
}

// A country that's being brought back has its `former_hue`.
pub fn Atlas.add_country(
  edit self,
  take outline: Outline,
  former_hue: Hue? = none,
) -> ignorable CountryId {
  if outline.area() < smallest_area { fail Refusal.too_small }
  if @countries.size >= most_countries { fail Refusal.too_many_countries }
  if @is_crossed_by(outline) { fail Refusal.borders_cross }
  if @deepest_within(outline) >= deepest_nesting { fail Refusal.too_deep }

  id = CountryId(@new_id())
  hue = former_hue else @hue_for(outline)
  @countries[id] = Country { outline, hue }
  id
}

pub fn Atlas.is_crossed_by(self, outline: Outline) -> Bool {
  @countries.any((_, other) => other.outline.crosses(outline))
}

// How deeply the present countries nest, anywhere inside an outline that crosses none of them.
fn Atlas.deepest_within(self, outline: Outline) -> Int {
  var deepest = @countries_around(outline)
  for _, inner in @countries {
    if outline.surrounds(inner.outline) {
      deepest = max(deepest, @countries_around(inner.outline) + 1)
    }
  }

  deepest
}

fn Atlas.countries_around(self, outline: Outline) -> Int {
  @countries.count((_, outer) => outer.outline.surrounds(outline))
}

// An unused color, or else the one that's used farthest away. One that nests with it comes last.
pub fn Atlas.hue_for(self, outline: Outline) -> Hue {
  Hue.all.sorted_by(hue => -@distance_to_hue(outline, hue).to_int_clamped())[0]
}

fn Atlas.distance_to_hue(self, outline: Outline, hue: Hue) -> F32 {
  var nearest: F32 = 1e9
  for _, other in @countries {
    if other.hue != hue { continue }
    if other.outline.surrounds(outline) or outline.surrounds(other.outline) { return -1 }
    nearest = min(nearest, (other.outline.middle() - outline.middle()).length())
  }

  nearest
}

// A town that's being brought back has its `former_name`, which has to be one of the unused ones.
pub fn Atlas.add_town(edit self, at: Vec2, former_name: Str? = none) -> ignorable TownId {
  unused = town_names.filter(name => @towns.all((_, town) => town.name != name))
  name = unused.first_where(name => former_name is none or name == former_name)
    else fail Refusal.too_many_towns
  @check_site(at, none)

  id = TownId(@new_id())
  @towns[id] = Town { name, at }
  id
}

pub fn Atlas.move_town(edit self, id: TownId, to: Vec2) {
  @check_site(to, id)
  for _, road in @roads {
    if not road.touches(id) { continue }

    // It's measured in its own direction, so that it rounds just as it will after a reload.
    line = @line_of(road)
    @check_way(
      road,
      if road.from == id { Segment { ..line, from: to } } else { Segment { ..line, to } },
    )
  }

  @towns[id].at = to
}

// Joins two towns, or changes the width of the road that already does.
pub fn Atlas.add_road(edit self, road: Road) -> ignorable RoadId {
  if road.from == road.to { fail Refusal.too_close }
  @check_way(road, @line_of(road))

  twin =
    @roads.keys().first_where(id => @roads[id].touches(road.from) and @roads[id].touches(road.to))
  id = twin else RoadId(@new_id())
  @roads[id] = road
  id
}

pub fn Atlas.remove_country(edit self, id: CountryId) {
  @countries.retain((other, _) => other != id)
}

pub fn Atlas.remove_road(edit self, id: RoadId) { @roads.retain((other, _) => other != id) }

// One town always stays, so that parcels have somewhere to go.
pub fn Atlas.remove_town(edit self, id: TownId) {
  if @towns.size <= 1 { fail Refusal.last_town }
  @roads.retain((_, road) => not road.touches(id))
  @towns.retain((other, _) => other != id)
}

fn Atlas.check_site(self, at: Vec2, moving: TownId?) {
  for id, town in @towns {
    if id != moving and (town.at - at).length() < town_spacing { fail Refusal.too_close }
  }

  for _, road in @roads {
    if moving is some(id) and road.touches(id) { continue }
    if @line_of(road).distance_to(at) < town_clearance { fail Refusal.town_in_the_way }
  }
}

fn Atlas.check_way(self, road: Road, line: Segment) {
  for id, town in @towns {
    if road.touches(id) { continue }
    if line.distance_to(town.at) < town_clearance { fail Refusal.town_in_the_way }
  }
}

fn Atlas.new_id(edit self) -> Int {
  @last_id += 1
  @last_id
}
