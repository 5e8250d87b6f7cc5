// Marks the parcel that's being followed, and the route that lies ahead of it.
import graphics { RenderPass }
import math { tau }
import shading { Vec2, direction, sin }
import ../post/trip { Trip }
import ../world { World }
import ./arcs { Arc }
import ./lines
import ./paint { Lens, ink, lamplight }

// This goes under the beads.
pub fn draw_route(edit pass: RenderPass, world: World, lens: Lens) {
  trip = world.followed() else return
  strand = world.flock.strands.get(trip.id) else return
  stops = [strand.beads[0].at].list() + stops_ahead(trip, world)
  lines.draw(edit pass, lines.through(stops, 2, lamplight), lens)

  goal = trip.wrapping().destination
  (center, radius) = (world.service.atlas.towns[goal].at, world.flock.square_radius(goal) - 6)
  dashes = List.filled_by(8, k => {
    facing = direction(F32(k) / 8 * tau + world.seconds() / 2)
    Arc { center, radius, color: lamplight, facing, spread: 0.2 }
  })

  arcs.draw(edit pass, dashes, lens)
}

fn stops_ahead(trip: Trip, world: World) -> List<Vec2> {
  from = if trip.stage is :crossing(next) { next } else { trip.town }
  world.service.network.route(from, trip.wrapping().destination)
    .map(town => world.service.atlas.towns[town].at)
}

pub fn draw_halos(edit pass: RenderPass, world: World, lens: Lens) {
  trip = world.followed() else return
  strand = world.flock.strands.get(trip.id) else return
  gap = 6 + sin(world.seconds() * 5)
  halos = strand.beads.map(bead => Arc {
    center: bead.at,
    radius: bead.radius() + gap,
    color: lamplight,
    thickness: 3,
  })

  arcs.draw(edit pass, halos.map(halo => Arc { ..halo, color: ink, thickness: 6 }) + halos, lens)
}
