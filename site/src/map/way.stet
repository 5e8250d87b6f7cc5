// One direction of a road, measured out in paces, with the countries that each part of it lies in.
import shading { Vec2 }
import ../rules/ids { CountryId }
import ../rules/parcel
import ./atlas { Atlas, Road }
import ./segment { Segment }

pub const pace_length: F32 = 1.25

// A way begins and ends this far from the middle of its towns.
const mouth_distance: F32 = 42

// A stretch begins at the pace `start`, and goes on to the next border.
pub data Stretch { start: Int, countries: List<CountryId> }

pub data Way { line: Segment, width: Int, paces: Size, stretches: List<Stretch> } where paces > 0

pub fn Way.new(atlas: Atlas, road: Road) -> Way {
  spec middles = atlas.line_of(road)
  claim result.width == road.gauge.width
  claim identical(result.line.from, middles.from + middles.heading() * mouth_distance)
  claim identical(result.line.to, middles.to - middles.heading() * mouth_distance)

  // The road is cut at every border, and each stretch has the countries around its middle.
  spec cut_at = cuts_in(atlas, result.line)
  claim result.stretches.size == cut_at.size - 1
  claim every k, stretch in result.stretches {
    stretch.countries == atlas.countries_at(result.line.at((cut_at[k] + cut_at[k + 1]) / 2))
  }

  whole = atlas.line_of(road)
  inset = whole.heading() * mouth_distance
  line = Segment { from: whole.from + inset, to: whole.to - inset }
  paces = Size((line.length() / pace_length).to_int_clamped())

  cuts = cuts_in(atlas, line)
  stretches = List.filled_by(cuts.size - 1, k => Stretch {
    start: (cuts[k] * F32(paces)).to_int_clamped(),
    countries: atlas.countries_at(line.at((cuts[k] + cuts[k + 1]) / 2)),
  })

  Way { line, width: road.gauge.width, paces, stretches }
}

// The fractions of the way along a line at which it begins, meets a border or ends, in order.
fn cuts_in(atlas: Atlas, line: Segment) -> List<F32> {
  claim is_permutation(
    result,
    [F32(0), F32(1)] + atlas.countries.values().flat_map(country => country.outline.contacts(line)),
  )

  var cuts: List<F32> = [0, 1]
  for _, country in atlas.countries { cuts.append(country.outline.contacts(line)) }
  cuts.sort_with((a, b) => a < b)
  cuts
}

pub fn Way.countries_at(self, pace: Int) -> [CountryId] {
  claim any k, stretch in @stretches {
    result == stretch.countries
      and stretch.start <= pace
      and (k + 1 == @stretches.size or pace < @stretches[k + 1].start)
  }

  @stretches[@stretches.partition_point(stretch => stretch.start <= pace) - 1].countries
}

pub fn Way.place_of(self, pace: Int) -> Vec2 { @line.at(F32(pace) / F32(@paces)) }

// A road is closed if, anywhere along it, the wrappers would leave no room for a single letter.
pub fn Way.is_open(self) -> Bool {
  claim result == every stretch in @stretches { 1 + 5 * stretch.countries.size <= @width }

  @stretches.all(stretch => parcel.room(@width, stretch.countries.size) > 0)
}
