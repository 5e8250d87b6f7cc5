// Roads, each exactly as wide as the thickest bead that it takes, and the gates at their borders.
import gpu
import graphics { RenderPass }
import shading { Quad, Rgb, Rgba, Vec2, abs, fract, srgb, transparent, vec2 }
import ../map/atlas { Atlas }
import ../map/kinds { Gauge }
import ../map/segment { Segment }
import ../map/sizes { half_width }
import ../post/service { Service }
import ./paint { Lens, asphalt, chalk, distance_to_box, ink, over, shadow, warning }

const stone = srgb(0x8d8496)

pub data Strip { line: Segment, radius: F32, is_tunnel: Bool, is_closed: Bool }

pub fn Strip.new(line: Segment, gauge: Gauge, is_closed: Bool) -> Strip {
  Strip { line, radius: half_width(gauge), is_tunnel: gauge == :tunnel, is_closed }
}

pub fn strips_of(service: Service) -> List<Strip> {
  service.atlas.roads.values().map(road => {
    Strip(service.atlas.line_of(road), road.gauge, service.is_closed(road))
  })
}

// The curbs of all the roads and towns go down before any surface, so that they join up.
pub fn draw_curbs(edit pass: RenderPass, strips: gpu.Buffer<Strip>, lens: Lens) {
  pass.draw_quads(
    strips,
    :premultiplied,
    strip => strip.quad(16),
    (pixel, strip) => strip.curb_at(pixel.position_2d(), lens),
  )
}

pub fn draw_surfaces(edit pass: RenderPass, strips: gpu.Buffer<Strip>, lens: Lens) {
  pass.draw_quads(
    strips,
    :premultiplied,
    strip => strip.quad(4),
    (pixel, strip) => strip.surface_at(pixel.position_2d(), lens),
  )
}

fn Strip.quad(self, margin: F32) -> Quad { Quad.stroke(@line.from, @line.to, @radius + margin) }

// A tunnel has stone ribs where a road has a plain curb.
fn Strip.curb_at(self, at: Vec2, lens: Lens) -> Rgba {
  outside = @line.distance_to(at) - @radius
  curb = over(
    shadow(@line.distance_to(at - vec2(1, 3)) - @radius - 3, 8, 0.4),
    chalk,
    lens.cover(outside - 3),
  )
  if not @is_tunnel { return curb }

  between_ribs = abs(fract((at - @line.from).dot(@line.heading()) / 13) - 0.5) * 13
  over(curb, stone, lens.cover(distance_to_box(vec2(between_ribs, outside), vec2(4, 6.5), 2)))
}

fn Strip.surface_at(self, at: Vec2, lens: Lens) -> Rgba {
  (along, across) = ((at - @line.from).dot(@line.heading()), @line.distance_to(at))
  color = if @is_closed {
    chalk.mix(warning, lens.cover(abs(fract((along + across) / 22) - 0.5) * 22 - 5.5))
  } else {
    dash = distance_to_box(vec2((fract(along / 22) - 0.5) * 22, across), vec2(4, 0.8), 0.8)
    asphalt.mix(chalk, 0.1 * lens.cover(dash))
  }

  over(transparent, color, lens.cover(across - @radius))
}

// A stripe of a country's color across a road, with a post at each end.
pub data Gate { bar: Segment, color: Rgb }

pub fn draw_gates(edit pass: RenderPass, gates: gpu.Buffer<Gate>, lens: Lens) {
  pass.draw_quads(
    gates,
    :premultiplied,
    gate => Quad.stroke(gate.bar.from, gate.bar.to, 14),
    (pixel, gate) => {
      at = pixel.position_2d()
      post = min((at - gate.bar.from).length(), (at - gate.bar.to).length())
      stripe = over(transparent, gate.color, lens.cover(gate.bar.distance_to(at) - 2))
      over(over(stripe, ink, lens.cover(post - 7.5)), gate.color, lens.cover(post - 5.2))
    },
  )
}

pub fn gates_of(atlas: Atlas) -> List<Gate> {
  var gates = List<Gate>()
  for _, road in atlas.roads {
    line = atlas.line_of(road)
    reach = line.heading().perpendicular() * (half_width(road.gauge) + 7)
    for _, country in atlas.countries {
      for fraction in country.outline.crossings(line) {
        bar = Segment { from: line.at(fraction) - reach, to: line.at(fraction) + reach }
        gates.push(Gate { bar, color: srgb(country.hue.hex) })
      }
    }
  }

  gates
}
