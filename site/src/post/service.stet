// A map together with the post that runs on it. Changing the one keeps the other in step.
import ../map/atlas { Atlas, Road }
import ../map/network { Network }
import ../rules/ids { TownId }
import ../rules/parcel { Turn }
import ./losses
import ./marks { Mark, mark_of }
import ./redraws
import ./ticks
import ./traffic { Posting, Traffic, drops_one, postings_of }
import ./trip { Trip, TripId, resend_ticks }

pub type Service {
  pub readonly atlas: Atlas,
  pub readonly network: Network,
  pub readonly traffic: Traffic,
}
  // The post runs on the map as it's drawn now.
  claim @network.is_of(@atlas)

pub fn Service.new(take atlas: Atlas) -> Service {
  Service { network: Network(atlas), atlas, traffic: Traffic() }
}

pub fn Service.send(edit self, message: [u8], from: TownId, to: TownId) -> ignorable TripId {
  claim @traffic.posted
    == old @traffic.posted + [Posting { number: Int(result), origin: from, message }]
  claim @traffic.trips == old @traffic.trips + [Trip(result, message, from, to)]

  @traffic.send(message, from, to)
}

// Loses a piece, if it's on a road. The town that it left will send it again.
pub fn Service.drop_piece(edit self, id: TripId, piece: Int) -> Bool {
  spec turn = Turn { tick: old @traffic.tick + resend_ticks, drop: old @traffic.drops + 1 }
  claim identical(@atlas, old @atlas)
  claim result
    == any trip in old @traffic.trips { trip.id == id and trip.can_drop(piece, @network) }
  claim if result {
    drops_one(old @traffic.trips, @traffic.trips, id, piece, turn)
  } else {
    identical(self, old self)
  }

  @traffic.drop_piece(id, piece, @network)
}

// It's none unless the piece is on a road.
pub fn Service.mark(self, id: TripId, piece: Int) -> Mark? {
  claim if result is some(mark) {
    mark.trip == id and any trip in @traffic.trips { mark.is_on(trip, piece, @network) }
  }

  mark_of(try @traffic.trips.first_where(trip => trip.id == id), piece, @network)
}

// Loses the piece that was marked, or its front part, unless that has left its road.
pub fn Service.drop_marked(edit self, mark: Mark) -> Bool {
  spec turn = Turn { tick: old @traffic.tick + resend_ticks, drop: old @traffic.drops + 1 }
  claim result == any trip in old @traffic.trips {
    any index in 0..trip.parcel.pieces.size { mark.is_on(trip, index, old @network) }
  }

  claim if result {
    any trip in old @traffic.trips {
      any index in 0..trip.parcel.pieces.size {
        mark.is_on(trip, index, old @network)
          and drops_one(old @traffic.trips, @traffic.trips, trip.id, index, turn)
      }
    }
  } else {
    identical(self, old self)
  }

  piece = mark.piece_in(@traffic.trips, @network) else return false
  @drop_piece(mark.trip, piece)
}

pub fn Service.can_put_back(self) -> Bool { @traffic.can_put_back(@network) }

// Takes back the latest drop if it can, and returns the trip that it was in.
pub fn Service.put_back(edit self) -> TripId? {
  claim identical(@atlas, old @atlas) and (result is not none) == (old self).can_put_back()
  claim if result is some(id) {
    losses.puts_back_latest(old @traffic.trips, @traffic.trips, id, @network, @traffic.tick)
  } else {
    identical(self, old self)
      and losses.has_nothing_to_put_back(@traffic.trips, @network, @traffic.tick)
  }

  @traffic.put_back(@network)
}

// Returns the trips that have just ended.
pub fn Service.step(edit self) -> ignorable List<Trip> {
  claim identical(@atlas, old @atlas) and @traffic.posted == old @traffic.posted
  claim @traffic.handed_over == old @traffic.handed_over + postings_of(result)
  claim ticks.all_lawful(old @traffic.trips, @traffic.trips + result, @network, @traffic.tick)

  // Nobody sees a parcel split unless it's thicker than the road that they drew there.
  claim every before in old @traffic.trips {
    every after in @traffic.trips + result {
      after.id != before.id or ticks.is_split_only_for_its_road(before, after, @atlas)
    }
  }

  spec earlier = @traffic.trips
  ended = @traffic.step(@network)
  prove every before in earlier {
    every after in @traffic.trips + ended {
      if after.id == before.id { ticks.is_split_only_for_its_road(before, after, @atlas) }
    }
  } by {
    ticks.splits_are_for_drawn_roads(before, after, @network, @traffic.tick, @atlas)
  }

  ended
}

// Replaces the map. The parcels in a town that has gone, or bound for it, pass to the nearest.
pub fn Service.redraw(edit self, take atlas: Atlas) {
  require atlas.towns.size > 0

  claim identical(@atlas, atlas)
  claim @traffic.posted == old @traffic.posted and @traffic.handed_over == old @traffic.handed_over
  claim @traffic.trips.size == old @traffic.trips.size
  claim every k, before in old @traffic.trips {
    redraws.is_lawful(before, @traffic.trips[k], old @network, @network)
  }

  // A parcel is bound for a town that's on the map, which is the same one unless that has gone.
  claim every k, before in old @traffic.trips {
    (wanted, bound_for) = (before.wrapping().destination, @traffic.trips[k].wrapping().destination)
    atlas.towns.has(bound_for) and (bound_for == wanted or not atlas.towns.has(wanted))
  }

  former_atlas = replace(edit @atlas, atlas)
  former_network = replace(edit @network, Network(@atlas))
  @traffic.adapt(former_network, @network, town => {
    if @atlas.towns.has(town) { return town }
    @atlas.nearest_town(former_atlas.towns[town].at) else panic("there's at least one town")
  })
}

// Whether the wrappers alone would fill this road somewhere.
pub fn Service.is_closed(self, road: Road) -> Bool { @network.way(road.from, road.to) is none }
