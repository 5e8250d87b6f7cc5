// All the parcels on the map. A road is a single track, so the two directions take turns.
import ../map/network { Network }
import ../map/sizes
import ../rules/ids { TownId }
import ../rules/parcel { Turn }
import ./losses
import ./redraws
import ./ticks
import ./trip { Trip, TripId, is_dropped, resend_ticks }

// A parcel may go before one at the far end that has waited longer, but by no more ticks than this.
// That lets several cross together, and still gives everyone a turn.
const longest_head_start = 240

// Parcels leave this many more paces between them than pieces do, so that they can be told apart.
const parcel_gap = 10

// What tells one parcel from every other, and never changes on its way.
pub spec data Posting { number: Int, origin: TownId, message: List<u8> }

pub spec fn postings_of(trips: [Trip]) -> [Posting] {
  trips.map(trip => Posting {
    number: Int(trip.id),
    origin: trip.origin,
    message: trip.parcel.message,
  })
}

// `posted` and `handed_over` are the proofs' record of every parcel that was sent and delivered.
pub type Traffic {
  pub readonly trips: List<Trip> = [],
  pub readonly sent: Int = 0,
  pub readonly delivered: Int = 0,
  pub readonly tick: Int = 0,
  pub readonly drops: Int = 0,
  pub readonly posted: ProofOnly<List<Posting>> = proof_only([]),
  pub readonly handed_over: ProofOnly<List<Posting>> = proof_only([]),
}
  // As many parcels are on their way as have been sent and not yet delivered.
  claim @sent == @delivered + @trips.size
  // Each parcel that was sent has a number of its own, and either is on its way or was delivered,
  // just once.
  claim @posted.size == @sent and every number, posting in @posted { posting.number == number }
  claim is_permutation(postings_of(@trips) + @handed_over, @posted)
  claim every trip in @trips { trip.stage is not :delivered }
  // So the latest drop is the one with the highest number.
  claim every method { @drops >= old @drops }

pub fn Traffic.new() -> Traffic { Traffic {} }

pub fn Traffic.send(edit self, message: [u8], from: TownId, to: TownId) -> ignorable TripId {
  claim @posted == old @posted + [Posting { number: Int(result), origin: from, message }]
  claim @handed_over == old @handed_over
  claim @trips == old @trips + [Trip(result, message, from, to)]

  id = TripId(@sent)
  @trips.push(Trip(id, message, from, to))
  @posted = proof_only(@posted + [Posting { number: @sent, origin: from, message }])
  @sent += 1
  id
}

// Loses a piece, if it's on a road.
pub fn Traffic.drop_piece(edit self, id: TripId, piece: Int, network: Network) -> Bool {
  claim @posted == old @posted and @handed_over == old @handed_over and @tick == old @tick
  claim result == any trip in old @trips { trip.id == id and trip.can_drop(piece, network) }
  claim if not result { identical(self, old self) }
  claim if result {
    drops_one(old @trips, @trips, id, piece, Turn { tick: @tick + resend_ticks, drop: @drops })
      and @drops == old @drops + 1
  }

  prove @trips.all_distinct(trip => trip.id)
  k = @trips.find_where(trip => trip.id == id) else return false
  if not @trips[k].drop_piece(piece, network, @tick, @drops + 1) { return false }
  prove postings_of(@trips) == postings_of(old @trips)
  @drops += 1
  true
}

// That piece of that trip is dropped, and every other trip is as it was.
pub spec fn drops_one(earlier: [Trip], later: [Trip], id: TripId, piece: Int, turn: Turn) -> Bool {
  later.size == earlier.size
    and any trip in earlier { trip.id == id }
    and every k, before in earlier {
      if before.id == id {
        is_dropped(before, later[k], piece, turn)
      } else {
        identical(later[k], before)
      }
    }
}

pub fn Traffic.can_put_back(self, network: Network) -> Bool {
  losses.to_put_back(@trips, network, @tick) is not none
}

// Takes back the latest drop if it can, and returns the trip that it was in.
pub fn Traffic.put_back(edit self, network: Network) -> TripId? {
  claim @posted == old @posted and @handed_over == old @handed_over and @tick == old @tick
  claim (result is not none) == (old self).can_put_back(network)
  claim if result is some(id) {
    losses.puts_back_latest(old @trips, @trips, id, network, @tick)
  } else {
    identical(self, old self) and losses.has_nothing_to_put_back(@trips, network, @tick)
  }

  loss = try losses.to_put_back(@trips, network, @tick)
  @trips[loss.trip].put_back(loss.piece, network)

  // They're still the same parcels, so none is lost or doubled.
  prove postings_of(@trips) == postings_of(old @trips)
  @trips[loss.trip].id
}

// Moves everything on by a tick, and returns the trips that have just ended.
pub fn Traffic.step(edit self, network: Network) -> ignorable List<Trip> {
  claim @delivered == old @delivered + result.size and @sent == old @sent
  claim every trip in result { trip.stage is :delivered }
  claim @posted == old @posted and @handed_over == old @handed_over + postings_of(result)
  claim is_permutation(postings_of(@trips) + postings_of(result), postings_of(old @trips))
  claim @tick == old @tick + 1 and ticks.all_lawful(old @trips, @trips + result, network, @tick)

  // A parcel in line isn't split, and either keeps its place or sets out on that road.
  claim every before in old @trips {
    every after in @trips + result {
      after.id != before.id or ticks.keeps_its_place(before, after)
    }
  }

  @tick += 1
  move_all(edit @trips, network, @tick)

  ended = @trips.filter(trip => trip.stage is :delivered)
  spec moved = @trips
  @trips.retain(trip => trip.stage is not :delivered)
  proof ticks.lawful_in_any_order(old @trips, moved, @trips + ended, network, @tick)
  @delivered += ended.size
  @handed_over = proof_only(@handed_over + postings_of(ended))
  ended
}

// Call this whenever the map has changed. Trip.adapt says what `heir` is.
pub fn Traffic.adapt(
  edit self,
  former: Network,
  network: Network,
  heir: pure fn(TownId) -> TownId,
) {
  claim @sent == old @sent and @delivered == old @delivered
  claim @posted == old @posted and @handed_over == old @handed_over
  claim postings_of(@trips) == postings_of(old @trips)
  claim redraws.all_adapted(old @trips, @trips, former, network, heir)

  adapt_all(edit @trips, former, network, heir)
}

fn adapt_all(
  edit trips: [Trip],
  former: Network,
  network: Network,
  heir: pure fn(TownId) -> TownId,
) {
  proved require every trip in trips { trip.stage is not :delivered }

  claim every trip in trips { trip.stage is not :delivered }
  claim postings_of(trips) == postings_of(old trips)
  claim redraws.all_adapted(old trips, trips, former, network, heir)

  for edit trip in trips { trip.adapt(former, network, heir) }
}

// One direction of a road: the paces of the pieces on it, when its oldest waiter came, and whether
// one has been let onto it in this tick.
data Flow { paces: List<Int> = [], queued_since: Int? = none, is_entered: Bool = false }

type Flows = Map<(TownId, TownId), Flow>

// A parcel, or the copy of a piece, that's in line for a road.
data Waiter { trip: TripId, piece: Int, from: TownId, to: TownId, turn: Turn }

fn move_all(edit trips: [Trip], network: Network, tick: Int) {
  proved require trips.all_distinct(trip => trip.id)

  claim is_permutation(postings_of(trips), postings_of(old trips))
  claim ticks.all_lawful(old trips, trips, network, tick)

  // Parcels enter a road in the order that they queued, so leaders move before their followers. A
  // copy may move before its leader, which only leaves it a pace more room.
  trips.sort_by(trip => trip.queued_at)
  move_in_order(edit trips, network, tick)
}

fn move_in_order(edit trips: [Trip], network: Network, tick: Int) {
  claim postings_of(trips) == postings_of(old trips)
  claim every k, was in old trips {
    trips[k].id == was.id and ticks.is_lawful(was, trips[k], network, tick)
  }

  var flows: Flows = Map()
  for trip in trips { note(edit flows, trip, network) }

  var leaving = Map<TripId, Int>()
  for waiter in line_of(trips) {
    if admit(waiter, edit flows, network) { leaving[waiter.trip] = waiter.piece }
  }

  for k, edit trip in trips {
    invariant every j in k..trips.size { identical(trips[j], (old trips)[j]) }
    invariant every j in 0..k { ticks.is_lawful((old trips)[j], trips[j], network, tick) }

    move_one(edit trip, edit flows, network, tick, leaving.get(trip.id))
  }
}

// `leaving` is the piece whose turn it is to set out, if any.
fn move_one(edit trip: Trip, edit flows: Flows, network: Network, tick: Int, leaving: Int?) {
  claim trip.id == old trip.id
    and trip.origin == old trip.origin
    and trip.parcel.message == old trip.parcel.message
  claim ticks.is_lawful(old trip, trip, network, tick)

  if leaving is not none { trip.set_out() }
  trip.step(network, tick, leave_out(edit flows, trip, network), leaving: leaving)
  note(edit flows, trip, network)
}

fn note(edit flows: Flows, trip: Trip, network: Network) {
  :crossing(next) = trip.stage else return
  flows.get_or_insert((trip.town, next), Flow {}).paces.append(trip.paces_on_road(network))
}

// Forgets where a trip's pieces were, and returns the paces of the others on its road. Two parcels
// are never at the same pace.
fn leave_out(edit flows: Flows, trip: Trip, network: Network) -> List<Int> {
  :crossing(next) = trip.stage else return []
  own = trip.paces_on_road(network)
  edit paces = flows[(trip.town, next)].paces
  paces.retain(pace => not own.has(pace))
  paces
}

// All that are waiting for any road, in the order that they came.
fn line_of(trips: [Trip]) -> List<Waiter> {
  var line = List<Waiter>()
  for trip in trips {
    :queuing(to) | :crossing(to) = trip.stage else continue
    parcel = Waiter {
      trip: trip.id,
      piece: 0,
      from: trip.town,
      to,
      turn: Turn { tick: trip.queued_at },
    }

    if trip.stage is :queuing(_) { line.push(parcel) }
    for index, piece in trip.parcel.pieces {
      if piece.presence is :in_line(turn) { line.push(Waiter { ..parcel, piece: index, turn }) }
    }
  }

  line.sorted_by(waiter => (waiter.turn.tick, waiter.turn.drop))
}

// Whether a waiter's road is clear, and it's this direction's turn. Ask in the order of the line.
fn admit(waiter: Waiter, edit flows: Flows, network: Network) -> Bool {
  Waiter { from, to, turn, .. } = waiter
  way = network.way(from, to) else panic("a parcel leaves the queue when its road goes")

  oncoming = flows.get((to, from)) else Flow {}
  edit flow = flows.get_or_insert((from, to), Flow {})
  if flow.queued_since is none { flow.queued_since = turn.tick }
  if oncoming.is_entered or not oncoming.paces.is_empty() { return false }
  if oncoming.queued_since is some(since) and turn.tick - since > longest_head_start {
    return false
  }

  if flow.is_entered or flow.paces.any(pace => pace < sizes.headway(way.width) + parcel_gap) {
    return false
  }

  flow.is_entered = true
  true
}
