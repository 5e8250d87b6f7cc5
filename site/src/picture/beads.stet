// A piece is a bead with its letters in the middle, and a stripe for each wrapper. The pieces of
// one parcel are strung on a thread.
import gpu
import graphics { RenderPass, Texture }
import shading { Quad, Rgb, Rgba, Vec2, abs, fract, sin, smoothstep, vec2 }
import ../map/atlas { Atlas, deepest_nesting }
import ../map/sizes
import ../motion/strand { Bead }
import ../rules/parcel { Piece, wrapper_thickness }
import ../world { World }
import ./lettering { Inscription }
import ./lines { Line }
import ./paint { Lens, chalk, color_of, ink, over, shadow }

const stripe_width = sizes.radius_of(wrapper_thickness) - sizes.radius_of(0)

// `squeeze` flattens the bead against a road that's too narrow for it.
data Marble {
  at: Vec2,
  core: F32,
  inscription: Inscription,
  radius: F32,
  stripes: [Rgb; deepest_nesting],
  heading: Vec2,
  squeeze: F32,
}

fn Marble.new(bead: Bead, piece: Piece, atlas: Atlas, time: F32) -> Marble {
  var stripes = [chalk; deepest_nesting]
  for depth, layer in piece.wrapping.layers { stripes[depth] = color_of(atlas, layer.country) }

  Marble {
    at: bead.at,
    core: sizes.radius_of(bead.letters),
    inscription: Inscription(piece.letters),
    radius: bead.radius(),
    stripes,
    heading: bead.heading,
    squeeze: bead.strain * (0.09 + 0.06 * sin(time * 24)),
  }
}

pub fn draw(edit pass: RenderPass, world: World, font: Texture, lens: Lens) {
  var marbles = List<Marble>(), threads = List<Line>()
  for trip in world.service.traffic.trips {
    strand = world.flock.strands.get(trip.id) else continue
    for k, piece in trip.parcel.pieces {
      if strand.beads[k].is_lost { continue }
      marbles.push(Marble(strand.beads[k], piece, world.service.atlas, world.seconds()))
    }

    threads.append(lines.through(strand.shown().map(bead => bead.at), 1.1, chalk))
  }

  lines.draw(edit pass, threads, lens)
  pass.draw_quads(
    gpu.Buffer.of(marbles),
    :premultiplied,
    marble => Quad.square(marble.at, marble.radius * 1.2 + 6),
    (pixel, marble) => marble.color_at(pixel.position_2d() - marble.at, font, lens),
  )
}

fn Marble.color_at(self, offset: Vec2, font: Texture, lens: Lens) -> Rgba {
  distance =
    vec2(offset.dot(@heading) * (1 + @squeeze), offset.cross(@heading) * (1 - @squeeze)).length()

  // Thin strokes look faint when they're blended as amounts of light, so the ink is strengthened.
  contents = ink.mix(chalk, (1 - @inscription.ink_at(offset, @core, font, lens)).powi(2))
  body = @stripe_at(distance, lens).mix(contents, lens.cover(distance - @core))

  // The light comes from the upper left.
  slope = offset / @radius
  glint = smoothstep(0.36, 0.05, (slope + vec2(0.42, 0.52)).length())
  lit = (body * (1 - 0.35 * smoothstep(0.8, 1.4, (slope + vec2(0.25, 0.3)).length()))).mix(
    chalk,
    glint * 0.4,
  )
  over(
    shadow((offset - vec2(1, 2)).length() - @radius, 3, 0.6),
    lit,
    lens.cover(distance - @radius),
  )
}

// A fine dark seam parts the stripes, once they're large enough on the screen to spare the room.
fn Marble.stripe_at(self, distance: F32, lens: Lens) -> Rgb {
  depth = (min(distance, @radius - stripe_width / 2) - @core) / stripe_width
  past_seam = (fract(depth + 0.5) - 0.5) * stripe_width
  inner = @stripes[(depth - 0.5).to_int_clamped(0, deepest_nesting - 1)]
  outer = @stripes[(depth + 0.5).to_int_clamped(0, deepest_nesting - 1)]
  seam = lens.cover(abs(past_seam) - 0.15) * smoothstep(1.2, 0.3, lens.pixel)
  outer.mix(inner, lens.cover(past_seam)).mix(ink, seam * 0.6)
}
