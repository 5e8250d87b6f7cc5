// All the parcels on the map. A road is a single track, so the two directions take turns.
import ../map/network { Network }
import ../map/sizes
import ../rules/ids { TownId }
import ./redraws
import ./ticks
import ./trip { Trip, TripId }

// A parcel may go before one at the far end that has waited longer, but by no more ticks than this.
// That lets several cross together, and still gives everyone a turn.
const longest_head_start = 240

// Parcels leave this many more paces between them than pieces do, so that they can be told apart.
const parcel_gap = 10

// What tells one parcel from every other, and never changes on its way.
pub spec data Posting { number: Int, origin: TownId, message: List<u8> }

pub spec fn postings_of(trips: [Trip]) -> [Posting] {
  trips.map(trip => Posting {
    number: Int(trip.id),
    origin: trip.origin,
    message: trip.parcel.message,
  })
}

// `posted` and `handed_over` are the proofs' record of every parcel that was sent and delivered.
pub type Traffic {
  pub readonly trips: List<Trip> = [],
  pub readonly sent: Int = 0,
  pub readonly delivered: Int = 0,
  pub readonly tick: Int = 0,
  pub readonly posted: ProofOnly<List<Posting>> = proof_only([]),
  pub readonly handed_over: ProofOnly<List<Posting>> = proof_only([]),
}
  // As many parcels are on their way as have been sent and not yet delivered.
  claim @sent == @delivered + @trips.size
  // Each parcel that was sent has a number of its own, and either is on its way or was delivered,
  // just once.
  claim @posted.size == @sent and every number, posting in @posted { posting.number == number }
  claim is_permutation(postings_of(@trips) + @handed_over, @posted)
  claim every trip in @trips { trip.stage is not :delivered }

pub fn Traffic.new() -> Traffic { Traffic {} }

pub fn Traffic.send(edit self, message: [u8], from: TownId, to: TownId) -> ignorable TripId {
  claim @posted == old @posted + [Posting { number: Int(result), origin: from, message }]
  claim @handed_over == old @handed_over
  claim @trips == old @trips + [Trip(result, message, from, to)]

  id = TripId(@sent)
  @trips.push(Trip(id, message, from, to))
  @posted = proof_only(@posted + [Posting { number: @sent, origin: from, message }])
  @sent += 1
  id
}

// Moves everything on by a tick, and returns the trips that have just ended.
pub fn Traffic.step(edit self, network: Network) -> ignorable List<Trip> {
  claim @delivered == old @delivered + result.size and @sent == old @sent
  claim every trip in result { trip.stage is :delivered }
  claim @posted == old @posted and @handed_over == old @handed_over + postings_of(result)
  claim is_permutation(postings_of(@trips) + postings_of(result), postings_of(old @trips))
  claim @tick == old @tick + 1 and ticks.all_lawful(old @trips, @trips + result, network, @tick)

  // A parcel in line isn't split, and either keeps its place or sets out on that road.
  claim every before in old @trips {
    every after in @trips + result {
      after.id != before.id or ticks.keeps_its_place(before, after)
    }
  }

  @tick += 1
  move_all(edit @trips, network, @tick)

  ended = @trips.filter(trip => trip.stage is :delivered)
  spec moved = @trips
  @trips.retain(trip => trip.stage is not :delivered)
  proof ticks.lawful_in_any_order(old @trips, moved, @trips + ended, network, @tick)
  @delivered += ended.size
  @handed_over = proof_only(@handed_over + postings_of(ended))
  ended
}

// Call this whenever the map has changed. Trip.adapt says what `heir` is.
pub fn Traffic.adapt(
  edit self,
  former: Network,
  network: Network,
  heir: pure fn(TownId) -> TownId,
) {
  claim @sent == old @sent and @delivered == old @delivered
  claim @posted == old @posted and @handed_over == old @handed_over
  claim postings_of(@trips) == postings_of(old @trips)
  claim redraws.all_adapted(old @trips, @trips, former, network, heir)

  adapt_all(edit @trips, former, network, heir)
}

fn adapt_all(
  edit trips: [Trip],
  former: Network,
  network: Network,
  heir: pure fn(TownId) -> TownId,
) {
  proved require every trip in trips { trip.stage is not :delivered }

  claim every trip in trips { trip.stage is not :delivered }
  claim postings_of(trips) == postings_of(old trips)
  claim redraws.all_adapted(old trips, trips, former, network, heir)

  for edit trip in trips { trip.adapt(former, network, heir) }
}

// One direction of a road: the paces of the pieces on it, and when its oldest waiting parcel came.
data Flow { paces: List<Int> = [], queued_since: Int? = none }

type Flows = Map<(TownId, TownId), Flow>

fn move_all(edit trips: [Trip], network: Network, tick: Int) {
  proved require trips.all_distinct(trip => trip.id)

  claim is_permutation(postings_of(trips), postings_of(old trips))
  claim ticks.all_lawful(old trips, trips, network, tick)

  // Parcels enter a road in the order that they queued, so this also puts leaders before followers.
  trips.sort_by(trip => trip.queued_at)
  move_in_order(edit trips, network, tick)
}

fn move_in_order(edit trips: [Trip], network: Network, tick: Int) {
  claim postings_of(trips) == postings_of(old trips)
  claim every k, was in old trips {
    trips[k].id == was.id and ticks.is_lawful(was, trips[k], network, tick)
  }

  var flows: Flows = Map()
  for trip in trips { note(edit flows, trip, network) }
  for k, edit trip in trips {
    invariant every j, was in old trips {
      identical(trips[j], was) or (j < k and identical(trips[j], was.let_onto_road()))
    }

    admit(edit trip, edit flows, network)
  }

  spec admitted = trips
  for k, edit trip in trips {
    invariant every j in k..trips.size { identical(trips[j], admitted[j]) }
    invariant every j in 0..k { ticks.is_lawful((old trips)[j], trips[j], network, tick) }

    trip.step(network, tick, leave_out(edit flows, trip, network))
    note(edit flows, trip, network)
  }
}

fn note(edit flows: Flows, trip: Trip, network: Network) {
  :crossing(next) | :queuing(next) = trip.stage else return
  edit flow = flows.get_or_insert((trip.town, next), Flow {})
  flow.paces.append(trip.paces_on_road(network))
  if trip.stage is :queuing(_) and flow.queued_since is none { flow.queued_since = trip.queued_at }
}

// Forgets where a trip's pieces were, and returns the paces of the others on its road. Two parcels
// are never at the same pace.
fn leave_out(edit flows: Flows, trip: Trip, network: Network) -> List<Int> {
  :crossing(next) = trip.stage else return []
  own = trip.paces_on_road(network)
  edit paces = flows[(trip.town, next)].paces
  paces.retain(pace => not own.has(pace))
  paces
}

// Lets a waiting parcel onto its road, if that's clear and it's this direction's turn.
fn admit(edit trip: Trip, edit flows: Flows, network: Network) {
  claim identical(trip, old trip) or identical(trip, (old trip).let_onto_road())

  :queuing(next) = trip.stage else return
  way = network.way(trip.town, next) else panic("a parcel leaves the queue when its road goes")

  oncoming = flows.get((next, trip.town)) else Flow {}
  if not oncoming.paces.is_empty() { return }
  if oncoming.queued_since is some(since) and trip.queued_at - since > longest_head_start { return }

  edit flow = flows.get_or_insert((trip.town, next), Flow {})
  if flow.paces.any(pace => pace < sizes.headway(way.width) + parcel_gap) { return }
  flow.paces.push(0)
  trip.set_out()
}
