// Parts of rings, which are what every flourish is drawn with.
import gpu
import graphics { RenderPass }
import math { pi, tau }
import shading { Quad, Rgb, Vec2, abs, direction, smoothstep, transparent, vec2 }
import ../motion/flourishes { Flourish }
import ../world { World }
import ./paint { Lens, chalk, color_of, over, warning }

// The arc reaches `spread` radians to each side of `facing`, and has round ends.
pub data Arc {
  center: Vec2,
  radius: F32,
  color: Rgb,
  thickness: F32 = 4.5,
  opacity: F32 = 1,
  facing: Vec2 = vec2(1, 0),
  spread: F32 = pi,
}

pub fn flourishes_in(world: World) -> List<Arc> {
  world.flock.flourishes.flat_map(flourish => arcs_for(flourish, world))
}

fn arcs_for(flourish: Flourish, world: World) -> List<Arc> {
  Flourish { kind, at, heading, radius, country, age, .. } = flourish
  color = country.map(id => color_of(world.service.atlas, id)) else chalk
  ring = Arc { center: at, radius, color, opacity: smoothstep(1, 0.5, age) }
  eased = 1 - (1 - age).powi(3)
  match kind {
    :wrap => [Arc { ..ring, radius: radius + 22 - 18 * eased }]
    :ripple => [Arc { ..ring, radius: radius + 22 * eased, thickness: 2.5 * (1 - age) }]
    :burst => shards(ring, eased)
    :peel => [shell(ring, heading, -1, eased), shell(ring, heading, 1, eased)]
    :signal(town) => [
      Arc {
        ..ring,
        radius: world.flock.square_radius(town) + 2,
        thickness: 8,
        facing: heading,
        spread: 2.2 - 1.6 * eased,
      },
    ]
  }
}

// A shed wrapper breaks into two halves, which tumble away to either side.
fn shell(ring: Arc, heading: Vec2, side: F32, progress: F32) -> Arc {
  outward = heading.perpendicular() * side
  Arc {
    ..ring,
    center: ring.center + (outward * 16 - heading * 8) * progress,
    facing: outward.rotate(direction(side * progress * 0.7)),
    spread: pi / 2 - progress * 0.8,
  }
}

// A dropped bead leaves a broken ring, which shows even if time is paused, and then flies apart.
fn shards(ring: Arc, progress: F32) -> List<Arc> {
  List.filled_by(6, k => {
    facing = direction(F32(k) / 6 * tau)
    Arc {
      ..ring,
      center: ring.center + facing * (30 * progress),
      color: warning,
      facing,
      spread: 0.26,
    }
  })
}

pub fn draw(edit pass: RenderPass, arcs: [Arc], lens: Lens) {
  pass.draw_quads(
    gpu.Buffer.of(arcs),
    :premultiplied,
    arc => Quad.square(arc.center, arc.radius + arc.thickness + 2),
    (pixel, arc) => over(
      transparent,
      arc.color,
      arc.opacity * lens.cover(arc.distance_to(pixel.position_2d())),
    ),
  )
}

fn Arc.distance_to(self, point: Vec2) -> F32 {
  at = vec2((point - @center).dot(@facing), abs((point - @center).cross(@facing)))
  end = direction(@spread)
  is_beside = at.x >= end.x * at.length()
  (if is_beside { abs(at.length() - @radius) } else { (at - end * @radius).length() })
    - @thickness / 2
}
