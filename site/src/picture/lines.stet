// Plain lines with round ends.
import gpu
import graphics { RenderPass }
import shading { Quad, Rgb, Vec2, transparent }
import ../map/segment { Segment }
import ./paint { Lens, over }

pub data Line { segment: Segment, radius: F32, color: Rgb, opacity: F32 = 1 }

pub fn through(points: [Vec2], radius: F32, color: Rgb) -> List<Line> {
  List.filled_by(max(points.size - 1, 0), k => Line {
    segment: Segment { from: points[k], to: points[k + 1] },
    radius,
    color,
  })
}

pub fn draw(edit pass: RenderPass, lines: [Line], lens: Lens) {
  pass.draw_quads(
    gpu.Buffer.of(lines),
    :premultiplied,
    line => Quad.stroke(line.segment.from, line.segment.to, line.radius + lens.pixel),
    (pixel, line) => {
      outside = line.segment.distance_to(pixel.position_2d()) - line.radius
      over(transparent, line.color, line.opacity * lens.cover(outside))
    },
  )
}
