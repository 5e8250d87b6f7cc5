// The brief signs of what has just happened to a parcel.
import shading { Vec2 }
import ../post/service { Service }
import ../post/trip { Event, TripId }
import ../rules/ids { CountryId, TownId }
import ../rules/parcel { Span }
import ./strand { Bead }

// A `signal` lights the road that a junction chose, in the color of the one wrapper that it read.
pub type Kind = wrap | peel | ripple | burst | signal(TownId)

// `age` goes from 0 to 1. A flourish that has no country is white. A burst has the piece that was
// `lost`.
pub data Flourish {
  kind: Kind,
  at: Vec2,
  heading: Vec2,
  radius: F32,
  country: CountryId? = none,
  lost: (TripId, Span)? = none,
  age: F32 = 0,
}

pub fn Flourish.of(event: Event, trip: TripId, beads: [Bead], service: Service) -> Flourish? {
  match event {
    :changed(piece, :wrapped(wrapper)) => around(beads[piece], :wrap, wrapper.country)
    :changed(piece, :unwrapped(wrapper)) => around(beads[piece], :peel, wrapper.country)
    :split(piece, _) => around(beads[piece], :ripple, none)
    :rejoined(_, _, _) => around(beads[0], :ripple, none)
    :dropped(piece, span, _) => Flourish {
      ..around(beads[piece], :burst, none),
      lost: (trip, span),
    }
    :resent(piece, _, town, _) => Flourish {
      ..around(beads[piece], :ripple, none),
      at: service.atlas.towns[town].at,
    }
    :put_back(_, _, _) | :delivered(_, _) => none
    :was_read(junction, country, _, next) => {
      heading = (try service.network.way(junction, next)).line.heading()
      Flourish {
        kind: :signal(junction),
        at: service.atlas.towns[junction].at,
        heading,
        radius: 0,
        country,
      }
    }
  }
}

fn around(bead: Bead, kind: Kind, country: CountryId?) -> Flourish {
  Flourish { kind, at: bead.at, heading: bead.heading, radius: bead.radius(), country }
}

table ticks_to_live(kind: Kind) -> F32 {
  :wrap      => 16
  :peel      => 50
  :ripple    => 30
  :burst     => 60
  :signal(_) => 80
}

pub fn fade(edit flourishes: List<Flourish>) {
  for edit flourish in flourishes { flourish.age += 1 / ticks_to_live(flourish.kind) }
  flourishes.retain(flourish => flourish.age < 1)
}
