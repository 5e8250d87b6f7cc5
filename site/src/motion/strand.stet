// The beads that stand for one parcel's pieces. The post moves in whole steps, and beads follow it
// smoothly. Nothing here affects the post.
import shading { Vec2, direction }
import ../map/sizes
import ../post/service { Service }
import ../post/trip { Event, Trip }
import ../rules/ids { TownId }
import ../rules/parcel { Piece, wrapper_thickness }

// `letters` and `layers` ease toward the piece's own counts. `square` is the town that the bead is
// waiting in, if it is. `strain` goes from 0 to 1 while it's too thick for its road. A lost piece's
// bead isn't shown, and is kept where its copy will appear.
pub data Bead {
  at: Vec2,
  heading: Vec2 = Vec2 { x: 1, y: 0 },
  square: TownId? = none,
  letters: F32 = 0,
  layers: F32 = 0,
  strain: F32 = 0,
  is_lost: Bool = false,
}

pub fn Bead.radius(self) -> F32 { sizes.radius_of(@letters + @layers * wrapper_thickness) }

// `is_merging` is true once the last piece is in, while they all draw together.
pub data Strand { beads: List<Bead>, events_seen: Int = 0, is_merging: Bool = false }

pub fn Strand.new(trip: Trip, service: Service) -> Strand {
  Strand { beads: [Bead { at: birthplace(trip, 0, service) }] }
}

// It's a little off center, so that two beads are never in just the same place.
fn birthplace(trip: Trip, piece: Int, service: Service) -> Vec2 {
  service.atlas.towns[trip.town].at + direction(F32(Int(trip.id) % 100) + F32(piece) / 13)
}

// A lost piece comes back where it was dropped if it's put back, and otherwise in its town.
fn place_of_return(trip: Trip, index: Int, service: Service) -> Vec2 {
  piece = trip.parcel.pieces[index]
  if piece.is_missing() { return birthplace(trip, index, service) }
  :crossing(next) = trip.stage else return birthplace(trip, index, service)
  way = service.network.way(trip.town, next)
    else panic("a parcel is called back when its road goes")
  way.place_of(min(piece.pace, way.paces))
}

pub fn Strand.shown(self) -> List<Bead> { @beads.filter(bead => not bead.is_lost) }

// Keeps one bead for each piece.
pub fn Strand.witness(edit self, event: Event) {
  @events_seen += 1
  match event {
    :split(piece, _) => @beads.insert(piece, Bead { ..@beads[piece], letters: 0, strain: 0 })
    :rejoined(_, _, _) => @beads.truncate(1)
    else => {}
  }
}

pub fn Strand.follow(edit self, trip: Trip, service: Service) {
  @is_merging = trip.stage is :crossing(_)
    and trip.paces_on_road(service.network).is_empty()
    and not trip.parcel.pieces.any(piece => piece.is_missing())
  var leader: Vec2? = none
  for k, piece in trip.parcel.pieces {
    edit bead = @beads[k]
    bead.letters += (F32(piece.letters.size) - bead.letters) * 0.18
    bead.layers += (F32(piece.wrapping.layers.size) - bead.layers) * 0.18
    bead.layers = min(bead.layers, F32(piece.wrapping.layers.size))
    bead.strain *= 0.85
    if bead.is_lost { bead.at = place_of_return(trip, k, service) }
    bead.is_lost = piece.presence is :lost(_, _)
    was_at = bead.at
    bead.move(piece, trip, service)

    // Pieces that have arrived huddle around the first of them.
    if bead.square is none or piece.is_missing() { continue }
    if leader is some(first) {
      bead.at = bead.at.mix(first, if @is_merging { 0.16 } else { 0.03 })
    } else {
      leader = was_at
    }
  }
}

fn Bead.move(edit self, piece: Piece, trip: Trip, service: Service) {
  if piece.is_missing() { return @settle_in(trip.town, service) }
  :crossing(next) = trip.stage else return @settle_in(trip.town, service)
  way = service.network.way(trip.town, next)
    else panic("a parcel is called back when its road goes")
  if piece.pace >= way.paces { return @settle_in(next, service) }

  @at = @at.mix(way.place_of(piece.pace), 0.2)
  (@heading, @square) = (way.line.heading(), none)
  if not piece.fits(way.width) { @strain += 0.15 }
}

fn Bead.settle_in(edit self, town: TownId, service: Service) {
  @at = @at.mix(service.atlas.towns[town].at, 0.04)
  @square = town
}
