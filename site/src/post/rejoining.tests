// Pieces that rejoin have to be wearing the same wrappers. Otherwise some letters would lose a
// wrapper that never came off, or have one come off that never went on.
import random
import shading { vec2 }
import ../map/atlas { Atlas, Road }
import ../map/outline { Outline }
import ../map/samples { Valley, drawn_map }
import ../rules/ids { CountryId }
import ../rules/parcel { Piece, Span }
import ./service { Service, crowd, redraw_at_random }
import ./trip { Trip }

// This covers the wrappers of a lost piece, which have gone with it unless it's put back.
const lost = CountryId(-1)

fn worn_by(piece: Piece) -> List<CountryId> {
  worn = piece.wrapping.layers.map(layer => layer.country)
  if piece.presence is :lost(_, _) { worn + [lost] } else { worn }
}

// Follows each piece's wrappers through the trip's events, and ends at those that it really wears.
pub fn expect_reverse_order(trip: Trip) {
  var stacks: List<List<CountryId>> = [[]]
  for event in trip.events {
    match event {
      :changed(piece, :wrapped(wrapper)) => stacks[piece].push(wrapper.country)
      :changed(piece, :unwrapped(wrapper)) => expect stacks[piece].pop() == wrapper.country
      :split(piece, _) => stacks.insert(piece, copy stacks[piece])
      :dropped(piece, _, _) => stacks[piece].push(lost)
      :put_back(piece, _, _) => expect stacks[piece].pop() == lost
      :resent(piece, _, _, countries) => {
        expect stacks[piece].last() == lost
        stacks[piece] = countries
      }
      :rejoined(_, pieces, _) => {
        expect stacks == List.filled(pieces, stacks[0])
        stacks.truncate(1)
      }
      :was_read(_, country, _, _) => expect stacks.map(stack => stack.last()) == [country]
      :delivered(_, _) => expect stacks == [[]]
    }
  }

  expect stacks == trip.parcel.pieces.map(worn_by)
}

test "pieces wait to rejoin until the last has caught up with its town's wrappers" {
  var atlas = Atlas()
  (ashby, brill) = (atlas.add_town(vec2(0, 0)), atlas.add_town(vec2(600, 0)))
  atlas.add_road(Road { from: ashby, to: brill, gauge: :tunnel })
  atlas.add_country(Outline.around(vec2(0, 0), 110))

  // Both of these borders run between the end of the road and the middle of Brill.
  outer = atlas.add_country(Outline.around(vec2(700, 0), 140))
  inner = atlas.add_country(Outline.around(vec2(700, 0), 120))
  var service = Service(atlas)
  expect service.network.way(ashby, brill)?.stretches.last()?.countries == []
  expect service.network.countries_of(brill) == [outer, inner]

  service.send("HELLO THERE", ashby, brill)
  while service.traffic.trips[0].town == ashby { service.step() }
  trip = service.traffic.trips[0]
  expect trip.events.last()
    == :rejoined(brill, 2, [Span { first: 1, last: 7 }, Span { first: 8, last: 11 }])
  expect trip.parcel.pieces.map(worn_by) == [[outer, inner]]
  expect_reverse_order(trip)
}

test "pieces that are called back from both sides of a border are first wrapped alike" {
  valley = Valley(:tunnel)
  var service = Service(valley.atlas), cut = copy valley.atlas
  service.send("HELLO", valley.towns[2], valley.towns[4])
  while service.traffic.trips[0].parcel.pieces.map(piece => worn_by(piece).size) != [1, 2, 2] {
    service.step()
  }

  cut.remove_road(cut.roads.keys()[2])
  service.redraw(cut)
  trip = service.traffic.trips[0]
  expect trip.events.last() == :rejoined(valley.towns[2], 3, [])
  expect trip.parcel.pieces.map(worn_by) == [[valley.outer]]
  expect_reverse_order(trip)
}

test "however the map is changed, every piece's wrappers come off in reverse order" (seed: u32) {
  var rng = random.new(seed), earlier = List<Atlas>()
  var service = Service(drawn_map(edit rng))
  for _ in 0..12 {
    crowd(edit service, edit rng)
    for _ in 0..rng.below(300) {
      for trip in service.step() { expect_reverse_order(trip) }
    }

    redraw_at_random(edit service, edit earlier, edit rng)
    for trip in service.traffic.trips { expect_reverse_order(trip) }
  }
}

// A rejoining keeps the first piece's addresses, so this is what makes it safe to drop the others'.
test "however the map is changed, pieces with the same wrappers have the same addresses" (
  seed: u32,
) {
  var rng = random.new(seed), earlier = List<Atlas>()
  var service = Service(drawn_map(edit rng))
  for _ in 0..8 {
    crowd(edit service, edit rng)
    redraw_at_random(edit service, edit earlier, edit rng)
    for _ in 0..rng.below(300) {
      service.step()
      for trip in service.traffic.trips {
        for piece in trip.parcel.pieces[1..] {
          if worn_by(piece) == worn_by(trip.parcel.pieces[0]) {
            expect piece.wrapping == trip.wrapping()
          }
        }
      }
    }
  }
}
