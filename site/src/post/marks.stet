// How a piece on a road is known again later, though it has moved on or been split.
import ../map/network { Network }
import ../rules/ids { TownId }
import ./trip { Trip, TripId }

// A piece's first letter stays with its front part. `queued_at` tells one crossing of a road from
// the next, since a parcel that goes back has to join the line again.
pub data Mark { trip: TripId, first_letter: Int, from: TownId, to: TownId, queued_at: Int }

pub spec fn Mark.is_on(self, trip: Trip, index: Int, network: Network) -> Bool {
  trip.id == @trip
    and trip.can_drop(index, network)
    and trip.town == @from
    and trip.stage == :crossing(@to)
    and trip.queued_at == @queued_at
    and trip.parcel.span_of(index).first == @first_letter
}

// It's none unless the piece is on a road.
pub fn mark_of(trip: Trip, index: Int, network: Network) -> Mark? {
  claim every mark: Mark { (result == mark) == mark.is_on(trip, index, network) }

  :crossing(to) = trip.stage else return none
  way = try network.way(trip.town, to)
  if not (try trip.parcel.pieces.get(index)).is_on_road(way.paces) { return none }
  first_letter = trip.parcel.span_of(index).first
  Mark { trip: trip.id, first_letter, from: trip.town, to, queued_at: trip.queued_at }
}

// Which of its parcel's pieces has the mark now.
pub fn Mark.piece_in(self, trips: [Trip], network: Network) -> Int? {
  claim match result {
    some(index) => any trip in trips { @is_on(trip, index, network) }
    none => every trip in trips {
      every index in 0..trip.parcel.pieces.size { not @is_on(trip, index, network) }
    }
  }

  for trip in trips {
    for index in 0..trip.parcel.pieces.size {
      if mark_of(trip, index, network) == self { return index }
    }
  }

  none
}
