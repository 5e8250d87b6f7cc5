// Small maps that several modules' tests share.
import shading { vec2 }
import ../rules/ids { CountryId, TownId }
import ./atlas { Atlas, Road }
import ./kinds { Gauge }
import ./outline { Outline }

pub data Valley { atlas: Atlas, towns: List<TownId>, outer: CountryId, inner: CountryId }

// Five towns stand in a row, 300 apart. The outer country holds the middle three, and the inner
// one holds just the middle town.
pub fn Valley.new(gauge: Gauge) -> Valley {
  var atlas = Atlas()
  towns = List.filled_by(5, k => atlas.add_town(vec2(F32(k - 2) * 300, 0)))
  for k in 1..5 {
    atlas.add_road(Road { from: towns[k - 1], to: towns[k], gauge })
  }

  outer = atlas.add_country(Outline.around(vec2(0, 0), 450))
  inner = atlas.add_country(Outline.around(vec2(0, 0), 150))
  Valley { atlas, towns, outer, inner }
}

// Two equally short routes lead from Brill to Ely, the first town outside its country, and then on
// to Ashby. Brill's signposts to Ely and to Ashby choose differently between them.
pub fn tied_routes() -> Atlas {
  var atlas = Atlas()
  towns = List.filled_by(6, k => atlas.add_town(vec2(F32(k % 3) * 300, F32(k / 3) * 300)))
  for (from, to) in [(5, 2), (2, 1), (5, 0), (4, 3), (4, 0), (1, 3), (4, 2)] {
    atlas.add_road(Road { from: towns[from], to: towns[to], gauge: :lane })
  }

  atlas.add_country(Outline.through([
    vec2(-250, 350), vec2(280, -120), vec2(750, -120), vec2(750, 120), vec2(320, 120), vec2(0, 450),
  ]))
  atlas
}
