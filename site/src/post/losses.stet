// Which drop can be taken back. Once its copy is made a piece is no longer lost, so it's never
// doubled.
import ../map/network { Network }
import ../map/sizes
import ../rules/parcel { Turn }
import ./trip { Trip, resend_ticks }

// A lost piece, by its trip's index and its own, and how far it had gone.
pub data Loss { trip: Int, piece: Int, turn: Turn, pace: Int }

// The latest drop, if its piece has room. An earlier one would be a surprise, so it's left alone.
pub fn to_put_back(trips: [Trip], network: Network, tick: Int) -> Loss? {
  loss = try latest_in(trips)
  if loss.has_room(trips, network, tick) { loss } else { none }
}

fn latest_in(trips: [Trip]) -> Loss? {
  var latest: Loss? = none
  for k, trip in trips {
    for index, piece in trip.parcel.pieces {
      :lost(turn, pace) = piece.presence else continue
      if latest is some(loss) and loss.turn.drop > turn.drop { continue }
      latest = Loss { trip: k, piece: index, turn, pace }
    }
  }

  latest
}

// A lost piece holds nothing up, so others may have taken its road or its place.
fn Loss.has_room(self, trips: [Trip], network: Network, tick: Int) -> Bool {
  // Nothing has moved since the drop. Pieces may be close all the same, on a road just widened.
  if @turn.tick == tick + resend_ticks { return true }

  own = trips[@trip]
  :crossing(next) = own.stage else panic("a piece is lost only while its parcel is crossing")
  way = network.way(own.town, next) else panic("a parcel is called back when its road goes")

  // The road has been shortened, so the piece will be in the town.
  if @pace >= way.paces { return true }

  for k, other in trips {
    is_oncoming = other.town == next and other.stage == :crossing(own.town)
    if is_oncoming and not other.paces_on_road(network).is_empty() { return false }
    if other.town != own.town or other.stage != own.stage { continue }

    for index, piece in other.parcel.pieces {
      // Fellows that are in order draw apart by themselves, as they do after a split.
      lead = piece.pace - @pace
      if k == @trip and (if index < @piece { lead >= 0 } else { lead <= 0 }) { continue }
      if piece.is_on_road(way.paces) and lead.abs() < sizes.headway(way.width) { return false }
    }
  }

  true
}
