// A small map that several modules' tests share.
import shading { vec2 }
import ../rules/ids { CountryId, TownId }
import ./atlas { Atlas, Road }
import ./kinds { Gauge }
import ./outline { Outline }

pub data Valley { atlas: Atlas, towns: List<TownId>, outer: CountryId, inner: CountryId }

// Five towns stand in a row, 300 apart. The outer country holds the middle three, and the inner
// one holds just the middle town.
pub fn Valley.new(gauge: Gauge) -> Valley {
  var atlas = Atlas()
  towns = List.filled_by(5, k => atlas.add_town(vec2(F32(k - 2) * 300, 0)))
  for k in 1..5 {
    atlas.add_road(Road { from: towns[k - 1], to: towns[k], gauge })
  }

  outer = atlas.add_country(Outline.around(vec2(0, 0), 450))
  inner = atlas.add_country(Outline.around(vec2(0, 0), 150))
  Valley { atlas, towns, outer, inner }
}
