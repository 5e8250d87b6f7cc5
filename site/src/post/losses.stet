// Which drop can be taken back. Once its copy is made a piece is no longer lost, so it's never
// doubled.
import ../map/network { Network }
import ../map/sizes
import ../rules/parcel { Piece, Turn }
import ./trip { Trip, TripId, is_put_back, resend_ticks }

// A lost piece, by its trip's index and its own, and how far it had gone.
pub data Loss { trip: Int, piece: Int, turn: Turn, pace: Size }

// The latest drop, if its piece has room. An earlier one would be a surprise, so it's left alone.
pub fn to_put_back(trips: [Trip], network: Network, tick: Int) -> Loss? {
  claim match result {
    some(chosen) => chosen.is_latest_in(trips) and not chosen.is_blocked(trips, network, tick)
    none => has_nothing_to_put_back(trips, network, tick)
  }

  loss = try latest_in(trips)
  if loss.has_room(trips, network, tick) { loss } else { none }
}

fn latest_in(trips: [Trip]) -> Loss? {
  claim if result is some(found) { found.is_latest_in(trips) } else { has_no_loss(trips) }

  var latest: Loss? = none
  for k, trip in trips {
    invariant if latest is some(loss) { loss.is_in(trips) }

    for index, piece in trip.parcel.pieces {
      invariant every earlier in trips[..k] { are_lost_by(earlier.parcel.pieces, latest) }
      invariant are_lost_by(trip.parcel.pieces[..index], latest)

      :lost(turn, pace) = piece.presence else continue
      if latest is some(loss) and loss.turn.drop > turn.drop { continue }
      latest = Loss { trip: k, piece: index, turn, pace }
    }
  }

  latest
}

// A lost piece holds nothing up, so others may have taken its road or its place.
fn Loss.has_room(self, trips: [Trip], network: Network, tick: Int) -> Bool {
  claim result == not @is_blocked(trips, network, tick)

  // Nothing has moved since the drop. Pieces may be close all the same, on a road just widened.
  if @turn.tick == tick + resend_ticks { return true }

  own = trips[@trip]
  :crossing(next) = own.stage else panic("a piece is lost only while its parcel is crossing")
  way = network.way(own.town, next) else panic("a parcel is called back when its road goes")

  // The road has been shortened, so the piece will be in the town.
  if @pace >= way.paces { return true }

  for k, other in trips {
    is_oncoming = other.town == next and other.stage == :crossing(own.town)
    if is_oncoming and not other.paces_on_road(network).is_empty() { return false }
    if other.town != own.town or other.stage != own.stage { continue }

    for index, piece in other.parcel.pieces {
      // Fellows that are in order draw apart by themselves, as they do after a split.
      lead = piece.pace - @pace
      if k == @trip and (if index < @piece { lead >= 0 } else { lead <= 0 }) { continue }
      if piece.is_on_road(way.paces) and lead.abs() < sizes.headway(way.width) { return false }
    }
  }

  true
}

// The latest lost piece had room, and is put back in that trip. Every other trip is as it was.
pub spec fn puts_back_latest(
  earlier: [Trip],
  later: [Trip],
  id: TripId,
  network: Network,
  tick: Int,
) -> Bool {
  later.size == earlier.size and any loss: Loss {
    loss.is_latest_in(earlier)
      and not loss.is_blocked(earlier, network, tick)
      and earlier[loss.trip].id == id
      and is_put_back(earlier[loss.trip], later[loss.trip], loss.piece, network)
      and every k, before in earlier { k == loss.trip or identical(later[k], before) }
  }
}

pub spec fn has_nothing_to_put_back(trips: [Trip], network: Network, tick: Int) -> Bool {
  has_no_loss(trips) or any loss: Loss {
    loss.is_latest_in(trips) and loss.is_blocked(trips, network, tick)
  }
}

spec fn has_no_loss(trips: [Trip]) -> Bool {
  every trip in trips {
    every piece in trip.parcel.pieces { piece.presence is not :lost(_, _) }
  }
}

spec fn Loss.is_latest_in(self, trips: [Trip]) -> Bool {
  @is_in(trips) and every trip in trips { are_lost_by(trip.parcel.pieces, self) }
}

spec fn Loss.is_in(self, trips: [Trip]) -> Bool {
  trips.get(@trip) is some(own)
    and own.parcel.pieces.get(@piece) is some(lost)
    and lost.presence == :lost(@turn, @pace)
}

// Any of these pieces that's lost was dropped no later than that one.
spec fn are_lost_by(pieces: [Piece], latest: Loss?) -> Bool {
  every piece in pieces {
    if piece.presence is :lost(turn, _) { latest is some(loss) and turn.drop <= loss.turn.drop }
  }
}

// Time has passed since the drop, and back on its road the piece would meet another head on, or be
// too near one that isn't a fellow in the order of their numbers.
spec fn Loss.is_blocked(self, trips: [Trip], network: Network, tick: Int) -> Bool {
  @turn.tick - resend_ticks != tick
    and trips.get(@trip) is some(own)
    and own.stage is :crossing(next)
    and network.way(own.town, next) is some(way)
    and @pace < way.paces
    and any k, other in trips {
      other.stage is :crossing(goal)
        and network.way(other.town, goal) is some(other_way)
        and any index, piece in other.parcel.pieces {
          is_head_on = other.town == next and goal == own.town
          is_near = other.town == own.town
            and goal == next
            and @pace - sizes.headway(way.width) < piece.pace < @pace + sizes.headway(way.width)
          is_in_order =
            k == @trip and (piece.pace == @pace or (index < @piece) == (piece.pace > @pace))
          piece.presence == :present
            and piece.pace < other_way.paces
            and (is_head_on or (is_near and not is_in_order))
        }
    }
}
