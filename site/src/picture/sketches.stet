// What a stroke looks like while it's still being drawn.
import shading { Vec2, srgb }
import ../map/atlas { Atlas }
import ../map/drafting { border_from, road_end }
import ../map/kinds { Gauge }
import ../map/segment { Segment }
import ../map/sizes { half_width }
import ./lines { Line }
import ./paint { asphalt, chalk, ink, lamplight }

const refused = srgb(0x8d8496)

// A border has the color that its country will get, or is gray while it crosses another.
pub fn border(atlas: Atlas, stroke: [Vec2]) -> List<Line> {
  color = match border_from(atlas, stroke) {
    some(outline) if not atlas.is_crossed_by(outline) => srgb(atlas.hue_for(outline).hex)
    else => refused
  }

  closing = Segment { from: stroke[stroke.size - 1], to: stroke[0] }
  lines.through(stroke, 6, chalk)
    + lines.through(stroke, 3.5, color)
    + [Line { segment: closing, radius: 2, color, opacity: 0.6 }]
}

pub fn road(atlas: Atlas, stroke: [Vec2], gauge: Gauge) -> List<Line> {
  segment = Segment {
    from: road_end(atlas, stroke[0]),
    to: road_end(atlas, stroke[stroke.size - 1]),
  }

  [Line { segment, radius: half_width(gauge), color: asphalt, opacity: 0.7 }]
}

pub fn letter(stroke: [Vec2]) -> List<Line> {
  ends = [stroke[0], stroke[stroke.size - 1]]
  lines.through(ends, 5, ink) + lines.through(ends, 3, lamplight)
}
