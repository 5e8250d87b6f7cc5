// All the beads on the map, which jostle for room in the town squares.
import shading { Vec2, clamp, sqrt }
import ../post/service { Service }
import ../post/trip { TripId }
import ../rules/ids { TownId }
import ./flourishes { Flourish }
import ./strand { Strand }

pub const smallest_square: F32 = 46
pub const largest_square: F32 = 74

// `squares` has each town square's radius, which grows to hold its crowd.
pub type Flock {
  pub readonly strands: Map<TripId, Strand> = Map(),
  pub readonly flourishes: List<Flourish> = [],
  squares: Map<TownId, F32> = Map(),
}

pub fn Flock.new() -> Flock { Flock {} }

pub fn Flock.square_radius(self, town: TownId) -> F32 { @squares.get(town) else smallest_square }

// The nearest bead in reach. A moving one is hard to hit, so a near miss counts.
pub fn Flock.body_near(self, point: Vec2) -> Body? {
  near = @bodies().filter(body => (body.at - point).length() < body.radius + 25)
  near.min_by(body => (body.at - point).length().to_int_clamped())
}

pub fn Flock.forget(edit self, trip: TripId) { _ = @strands.swap_remove(trip) }

pub fn Flock.step(edit self, service: Service) {
  for trip in service.traffic.trips {
    if not @strands.has(trip.id) { @strands[trip.id] = Strand(trip, service) }
    edit strand = @strands[trip.id]
    while trip.events.get(strand.events_seen) is some(event) {
      if Flourish.of(event, trip.id, strand.beads, service) is some(sign) { @flourishes.push(sign) }

      // A burst stays while time is paused, and would mark a bead that's back as lost.
      if event is :put_back(_, span, _) { @flourishes.retain(sign => sign.lost != (trip.id, span)) }
      strand.witness(event)
    }

    strand.follow(trip, service)
  }

  @jostle()
  @fit_squares(service)
  flourishes.fade(edit @flourishes)
}

// Moves the beads toward their places, and nothing else. A change to the map can leave one far from
// its square, so it's drawn in quickly, and all the way when there are no rounds left.
pub fn Flock.hurry(edit self, service: Service, rounds_left: Int) {
  for trip in service.traffic.trips {
    if edit @strands.get(trip.id) is some(strand) { strand.follow(trip, service) }
  }

  @jostle()
  @fit_squares(service)
  share = max(0.3, 1 / F32(rounds_left + 1))
  for _, edit strand in @strands {
    for edit bead in strand.beads {
      town = bead.square else continue
      outward = bead.at - service.atlas.towns[town].at
      bead.at -= outward.normalize_or_zero() * (max(outward.length() - @squares[town], 0) * share)
    }
  }
}

pub data Body { trip: TripId, piece: Int, at: Vec2, radius: F32 }

// Beads in a square make way for each other, and for those on the roads.
fn Flock.jostle(edit self) {
  bodies = @bodies()
  for body in bodies {
    edit strand = @strands[body.trip]
    if strand.beads[body.piece].square is none { continue }

    var push = Vec2.zero()
    for other in bodies {
      if strand.is_merging and other.trip == body.trip { continue }
      push += body.push_from(other)
    }

    strand.beads[body.piece].at += push
  }
}

fn Body.push_from(self, other: Body) -> Vec2 {
  (apart, room) = (@at - other.at, @radius + other.radius + 3.5)
  if apart.length_squared() >= room * room { return Vec2.zero() }
  apart.normalize_or_zero() * ((room - apart.length()) * 0.3)
}

fn Flock.bodies(self) -> List<Body> {
  var bodies = List<Body>()
  for trip, strand in @strands {
    for piece, bead in strand.beads {
      if bead.is_lost { continue }
      bodies.push(Body { trip, piece, at: bead.at, radius: bead.radius() })
    }
  }

  bodies
}

fn Flock.fit_squares(edit self, service: Service) {
  var crowds = Map<TownId, F32>()
  for _, strand in @strands {
    for bead in strand.beads {
      if not bead.is_lost and bead.square is some(town) {
        crowds.get_or_insert(town, 0) += bead.radius().powi(2)
      }
    }
  }

  @squares = Map.of(service.network.towns(), town => {
    needed = clamp(1.3 * sqrt(crowds.get(town) else 0) + 10, smallest_square, largest_square)
    (town, @square_radius(town) + (needed - @square_radius(town)) * 0.06)
  })
}
