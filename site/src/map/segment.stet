// Straight lines, which both roads and borders are made of.
import shading { Vec2, saturate }

pub data Segment { from: Vec2, to: Vec2 }

pub fn Segment.length(self) -> F32 { (@to - @from).length() }

pub fn Segment.heading(self) -> Vec2 { (@to - @from).normalize_or_zero() }

pub fn Segment.at(self, fraction: F32) -> Vec2 { @from.mix(@to, fraction) }

// How far along this segment it comes nearest to a point, from 0 to 1.
pub fn Segment.fraction_nearest(self, point: Vec2) -> F32 {
  span = @to - @from
  saturate((point - @from).dot(span) / max(span.length_squared(), 0.0001))
}

pub fn Segment.nearest_to(self, point: Vec2) -> Vec2 { @at(@fraction_nearest(point)) }

pub fn Segment.distance_to(self, point: Vec2) -> F32 { (point - @nearest_to(point)).length() }

// How far along this segment the other crosses it, from 0 to 1.
pub fn Segment.crossing(self, other: Segment) -> F32? {
  (before, after) = (other.side_of(@from), other.side_of(@to))
  if (before > 0) == (after > 0) { return none }
  if (@side_of(other.from) > 0) == (@side_of(other.to) > 0) { return none }
  before / (before - after)
}

fn Segment.side_of(self, point: Vec2) -> F32 { (@to - @from).cross(point - @from) }

// Whether a ray that goes right from the point hits this segment. A point is inside an outline if
// its ray hits an odd number of the edges.
pub fn Segment.is_right_of(self, point: Vec2) -> Bool {
  (@from.y > point.y) != (@to.y > point.y) and (@side_of(point) > 0) == (@to.y > @from.y)
}
