// The one parcel that's being followed.
import ./service { Service }
import ./trip { Trip, TripId }

// How many ticks a delivered parcel stays in the spotlight, before another is found.
const usual_encore = 180
const chosen_encore = 900

pub type Spotlight { id: TripId? = none, finished: Trip? = none, encore: Int = usual_encore }

pub fn Spotlight.new() -> Spotlight { Spotlight {} }

pub fn Spotlight.on(id: TripId) -> Spotlight { Spotlight { id, encore: chosen_encore } }

pub fn Spotlight.trip(self, service: Service) -> read Trip? {
  if @finished is some(ended) { return ended }
  service.traffic.trips.first_where(trip => trip.id == @id)
}

// Left to itself, the spotlight picks the parcel that has the most towns still to pass.
pub fn Spotlight.step(edit self, service: Service, ended: [Trip]) {
  if ended.first_where(trip => trip.id == @id) is some(trip) { @finished = trip }
  if @finished is not none { @encore -= 1 }
  if @id is not none and @encore > 0 { return }

  farthest = service.traffic.trips.max_by(
    trip => service.network.route(trip.town, trip.wrapping().destination).size
  )
  if farthest is some(trip) { self = Spotlight { id: trip.id } }
}
