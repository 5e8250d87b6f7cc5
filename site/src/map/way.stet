// One direction of a road, measured out in paces, with the countries that each part of it lies in.
import shading { Vec2 }
import ../rules/ids { CountryId }
import ../rules/parcel
import ./atlas { Atlas, Road }
import ./segment { Segment }

pub const pace_length: F32 = 1.25

// A way begins and ends this far from the middle of its towns.
const mouth_distance: F32 = 42

// A stretch begins at the pace `start`, and goes on to the next border.
pub data Stretch { start: Int, countries: List<CountryId> }

pub data Way { line: Segment, width: Int, paces: Size, stretches: List<Stretch> }

pub fn Way.new(atlas: Atlas, road: Road) -> Way {
  whole = atlas.line_of(road)
  inset = whole.heading() * mouth_distance
  line = Segment { from: whole.from + inset, to: whole.to - inset }
  paces = Size((line.length() / pace_length).to_int_clamped())

  var cuts: List<F32> = [0, 1]
  for _, country in atlas.countries { cuts.append(country.outline.crossings(line)) }
  cuts.sort_with((a, b) => a < b)

  stretches = List.filled_by(cuts.size - 1, k => Stretch {
    start: (cuts[k] * F32(paces)).to_int_clamped(),
    countries: atlas.countries_at(line.at((cuts[k] + cuts[k + 1]) / 2)),
  })

  Way { line, width: road.gauge.width, paces, stretches }
}

pub fn Way.countries_at(self, pace: Int) -> [CountryId] {
  @stretches[@stretches.partition_point(stretch => stretch.start <= pace) - 1].countries
}

pub fn Way.place_of(self, pace: Int) -> Vec2 { @line.at(F32(pace) / F32(@paces)) }

// A road is closed if, anywhere along it, the wrappers would leave no room for a single letter.
pub fn Way.is_open(self) -> Bool {
  @stretches.all(stretch => parcel.room(@width, stretch.countries.size) > 0)
}
