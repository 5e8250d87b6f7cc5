// Countries, which lie on each other like sheets of wrapping paper.
import gpu
import graphics { Fragment, Frame, RenderPass, Texture }
import shading {
  Camera2d, Quad, Rgb, Rgba, Vec2, abs, direction, fract, gray, smoothstep, srgb, transparent,
}
import ../map/atlas { Atlas, Country }
import ../map/outline { Outline }
import ../map/segment { Segment }
import ./paint { Lens, chalk, grain, over, shadow }

// A sheet knows the distance to its border for this far around it.
pub const margin: F32 = 300

// Distances change smoothly, so they're measured only this far apart, and blended in between.
const sample_spacing: F32 = 8

// `distances` covers `bounds`, and is negative inside the border.
pub type Sheet { bounds: Camera2d, distances: Texture, color: Rgb, pattern: F32 }

// The largest come first, so that the others lie on top. They last for just this frame.
pub fn cut_sheets(edit frame: Frame, atlas: Atlas) -> List<Sheet> {
  atlas.countries.values()
    .sorted_by(country => -country.outline.area().to_int_clamped())
    .map(country => Sheet(edit frame, country))
}

fn Sheet.new(edit frame: Frame, country: Country) -> Sheet {
  bounds = bounds_of(country.outline)
  samples = bounds.size / sample_spacing
  (width, height) = (samples.x.to_int_clamped(1, 512), samples.y.to_int_clamped(1, 512))
  edges = gpu.Buffer.of(country.outline.edges)
  distances = frame.render_to_texture(width, height, transparent, (edit pass) => {
    pass.camera = bounds
    pass.fill(pixel => gray(distance_to_border(pixel.position_2d(), edges.items())))
  })

  Sheet { bounds, distances, color: srgb(country.hue.hex), pattern: F32(Int(country.hue)) }
}

fn bounds_of(outline: Outline) -> Camera2d {
  var low = outline.edges[0].from, high = low
  for edge in outline.edges { (low, high) = (low.min(edge.from), high.max(edge.from)) }

  Camera2d { top_left: low - margin, size: high - low + 2 * margin }
}

fn distance_to_border(at: Vec2, edges: [Segment]) -> F32 {
  var nearest: F32 = 10_000, is_inside = false
  for edge in edges {
    nearest = min(nearest, edge.distance_to(at))
    if edge.is_right_of(at) { is_inside = not is_inside }
  }

  if is_inside { -nearest } else { nearest }
}

pub fn Sheet.quad(self) -> gpu.Buffer<Quad> {
  gpu.Buffer.of([Quad.rectangle(@bounds.top_left + @bounds.size / 2, @bounds.size, 0)])
}

// The pixel has to be one of the sheet's own quad.
pub fn Sheet.distance_at(self, pixel: Fragment) -> F32 { pixel.sample(@distances, pixel.uv).r }

pub fn Sheet.draw(self, edit pass: RenderPass, lens: Lens) {
  pass.draw_quads(@quad(), :premultiplied, quad => quad, (pixel, _) => @color_at(pixel, lens))
}

fn Sheet.color_at(self, pixel: Fragment, lens: Lens) -> Rgba {
  (at, distance) = (pixel.position_2d(), @distance_at(pixel))
  dye = 0.2 + 0.06 * lens.cover(@distance_to_print(at)) + 0.14 * smoothstep(-30, 0, distance)
  face = chalk * @color.map(amount => amount.pow(dye)) * grain(at)
  over(
    shadow(distance - 3, 14, 0.4),
    face.mix(@color, lens.cover(-distance - 3)),
    lens.cover(distance - 3),
  )
}

// Each color of paper is printed with either dots or stripes, at an angle of its own.
fn Sheet.distance_to_print(self, at: Vec2) -> F32 {
  repeat: F32 = 26
  in_tile = ((at.rotate(direction(0.7 + @pattern * 1.5)) / repeat).map(fract) - 0.5) * repeat
  (if fract(@pattern / 2) < 0.25 { in_tile.length() } else { abs(in_tile.x) }) - 3.5
}
