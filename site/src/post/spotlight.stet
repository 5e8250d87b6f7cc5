// The one parcel that's being followed.
import ./service { Service }
import ./trip { Trip, TripId }

// How many ticks a delivered parcel stays in the spotlight, before another is found.
const usual_encore = 180
const chosen_encore = 900

pub type Spotlight { id: TripId? = none, finished: Trip? = none, encore: Int = usual_encore }

pub fn Spotlight.new() -> Spotlight { Spotlight {} }

pub fn Spotlight.on(id: TripId) -> Spotlight { Spotlight { id, encore: chosen_encore } }

pub fn Spotlight.trip(self, service: Service) -> read Trip? {
  if @finished is some(ended) { return ended }
  service.traffic.trips.first_where(trip => trip.id == @id)
}

// Left to itself, the spotlight picks the parcel that has the most in store.
pub fn Spotlight.step(edit self, service: Service, ended: [Trip]) {
  if ended.first_where(trip => trip.id == @id) is some(trip) { @finished = trip }
  if @finished is not none { @encore -= 1 }
  if @id is not none and @encore > 0 { return }

  if service.traffic.trips.max_by(trip => promise_of(trip, service)) is some(trip) {
    self = Spotlight { id: trip.id }
  }
}

// A long message that has many towns still to pass, deep inside their countries, will often split.
fn promise_of(trip: Trip, service: Service) -> Int {
  route = service.network.route(trip.town, trip.wrapping().destination)
  trip.parcel.message.size * route.sum(town => 1 + service.network.countries_of(town).size)
}
