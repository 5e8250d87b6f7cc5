// Marks the parcel that's being followed, and the route that lies ahead of it.
import graphics { RenderPass }
import math { tau }
import shading { Vec2, direction, sin }
import ../motion/strand { Strand }
import ../post/trip { Trip }
import ../world { World }
import ./arcs { Arc }
import ./lines
import ./paint { Lens, ink, lamplight }

// This goes under the beads, so that it hides none of their stripes.
pub fn draw(edit pass: RenderPass, world: World, lens: Lens) {
  trip = world.followed() else return
  strand = world.flock.strands.get(trip.id) else return
  start = strand.shown().first()?.at else world.service.atlas.towns[trip.town].at
  stops = [start].list() + stops_ahead(trip, world)
  lines.draw(edit pass, lines.through(stops, 2, lamplight), lens)
  arcs.draw(edit pass, goal_ring(trip, world) + halos_of(strand, world.seconds()), lens)
}

fn goal_ring(trip: Trip, world: World) -> List<Arc> {
  goal = trip.wrapping().destination
  (center, radius) = (world.service.atlas.towns[goal].at, world.flock.square_radius(goal) - 6)
  List.filled_by(8, k => {
    facing = direction(F32(k) / 8 * tau + world.seconds() / 2)
    Arc { center, radius, color: lamplight, facing, spread: 0.2 }
  })
}

fn stops_ahead(trip: Trip, world: World) -> List<Vec2> {
  from = if trip.stage is :crossing(next) { next } else { trip.town }
  world.service.network.route(from, trip.wrapping().destination)
    .map(town => world.service.atlas.towns[town].at)
}

fn halos_of(strand: Strand, time: F32) -> List<Arc> {
  gap = 6 + sin(time * 5)
  halos = strand.shown().map(bead => Arc {
    center: bead.at,
    radius: bead.radius() + gap,
    color: lamplight,
    thickness: 3,
  })

  halos.map(halo => Arc { ..halo, color: ink, thickness: 6 }) + halos
}
