// The closed curve around a country.
import math { tau }
import shading { Vec2, direction, noise }
import ./segment { Segment }

const corner_count = 96

// The gap that's left when one outline gives way to another.
const elbow_room: F32 = 20

// Rounding can't be trusted to say which side of a line a corner is on, if it's nearer than this.
const hairbreadth: F32 = 1

pub type Outline { pub readonly edges: List<Segment> }

// Closes a hand-drawn stroke and smooths it. Where it crosses itself, the larger loop is kept.
pub fn Outline.from_stroke(stroke: [Vec2]) -> Outline {
  corners = spread_evenly(rounded(spread_evenly(untangled(stroke), corner_count / 2)), corner_count)

  // Smoothing can pull two close parts of the curve across each other.
  Outline { edges: edges_of(untangled(corners)) }
}

// The outline that has just these corners, unless no stroke could have left them.
pub fn Outline.with_corners(corners: [Vec2]) -> Outline? {
  if corners.size > corner_count { return none }
  edges = edges_of(corners)
  if first_knot(edges) is none { Outline { edges } } else { none }
}

// A smooth curve that lies just inside these few corners.
pub fn Outline.through(corners: [Vec2]) -> Outline { Outline.from_stroke(rounded(corners)) }

// A slightly uneven circle.
pub fn Outline.around(center: Vec2, radius: F32) -> Outline {
  Outline.through(List.filled_by(12, k => {
    spoke = direction(F32(k) / 12 * tau)
    center + spoke * (radius * (0.9 + 0.25 * noise(center + spoke)))
  }))
}

pub fn Outline.area(self) -> F32 { area_of(@edges) }

pub fn Outline.middle(self) -> Vec2 {
  var middle = Vec2.zero()
  for edge in @edges { middle += edge.from / F32(@edges.size) }

  middle
}

pub fn Outline.contains(self, point: Vec2) -> Bool {
  @edges.count(edge => edge.is_right_of(point)) % 2 == 1
}

pub fn Outline.distance_to(self, point: Vec2) -> F32 {
  var nearest: F32 = 1e9
  for edge in @edges { nearest = min(nearest, edge.distance_to(point)) }

  nearest
}

pub fn Outline.passes_near(self, point: Vec2, distance: F32) -> Bool {
  @edges.any(edge => edge.distance_to(point) < distance)
}

// Whether all of this outline, between its corners too, is within a distance of the other.
pub fn Outline.stays_near(self, other: Outline, distance: F32) -> Bool {
  @edges.all(edge => other.is_near_all_of(edge, distance))
}

// A line is near an edge all along if both its ends are. If no one edge is near both, each half of
// the line is tried in turn, until the halves are too short to matter.
fn Outline.is_near_all_of(self, line: Segment, distance: F32, halvings: Int = 12) -> Bool {
  Segment { from, to } = line
  if @edges.any(edge => edge.distance_to(from) <= distance and edge.distance_to(to) <= distance) {
    return true
  }

  halves = [Segment { from, to: line.at(0.5) }, Segment { from: line.at(0.5), to }]
  halvings > 0 and halves.all(half => @is_near_all_of(half, distance, halvings: halvings - 1))
}

// The fractions of the way along a line at which it crosses the outline, in no order.
pub fn Outline.crossings(self, line: Segment) -> List<F32> {
  @edges.filter_map(edge => line.crossing(edge))
}

// The same, and also where the line touches a corner. So between one of these and the next, a line
// is all inside, all outside, or runs along the outline.
pub fn Outline.contacts(self, line: Segment) -> List<F32> {
  touched = @edges.filter(edge => line.distance_to(edge.from) < hairbreadth)
  @crossings(line) + touched.map(edge => line.fraction_nearest(edge.from))
}

// To touch counts as crossing. Otherwise one border could lie on another, with neither inside.
pub fn Outline.crosses(self, other: Outline) -> Bool {
  @edges.any(edge => not other.crossings(edge).is_empty())
    or @edges.any(edge => other.passes_near(edge.from, hairbreadth))
    or other.edges.any(edge => @passes_near(edge.from, hairbreadth))
}

// Whether another outline, which doesn't cross this one, is inside it.
pub fn Outline.surrounds(self, other: Outline) -> Bool {
  self != other and other.edges.first() is some(edge) and @contains(edge.from)
}

// Where up to a third of this outline strays over another, it's pushed back to its own side.
pub fn Outline.kept_clear_of(self, other: Outline) -> Outline {
  corners = @edges.map(edge => edge.from)
  inside = corners.count(corner => other.contains(corner))
  if 3 * min(inside, corners.size - inside) > corners.size { return self }

  belongs_inside = 2 * inside > corners.size
  Outline.from_stroke(corners.map(corner => other.push_aside(corner, belongs_inside)))
}

// The nearest point that's well inside the outline, or well outside it.
fn Outline.push_aside(self, point: Vec2, is_inward: Bool) -> Vec2 {
  edge = @edges.min_by(other => (other.distance_to(point) * 10).to_int_clamped()) else return point
  border = edge.nearest_to(point)
  away = (point - border).normalize_or_zero() * elbow_room
  if @contains(point) != is_inward { return border - away }
  if (point - border).length() < elbow_room { border + away } else { point }
}

fn edges_of(corners: [Vec2]) -> List<Segment> {
  List.filled_by(corners.size, k => Segment {
    from: corners[k],
    to: corners[(k + 1) % corners.size],
  })
}

// It's measured from one of its own corners, so that it's just as exact far out on the map.
fn area_of(edges: [Segment]) -> F32 {
  corner = edges.first()?.from else return 0
  edges.sum(edge => (edge.from - corner).cross(edge.to - corner)).abs() / 2
}

fn untangled(stroke: [Vec2]) -> List<Vec2> {
  var corners = stroke.list()
  while first_knot(edges_of(corners)) is some((early, late, knot)) {
    between = corners[early + 1..=late].list() + [knot]
    beyond = corners[late + 1..].list() + corners[..=early] + [knot]
    corners = if area_of(edges_of(between)) > area_of(edges_of(beyond)) { between } else { beyond }
  }

  corners
}

// Two edges that aren't neighbors and cross, and the point where they do.
fn first_knot(edges: [Segment]) -> (Int, Int, Vec2)? {
  for early, edge in edges {
    end = if early == 0 { edges.size - 1 } else { edges.size }
    for late in early + 2..end {
      if edge.crossing(edges[late]) is some(fraction) { return (early, late, edge.at(fraction)) }
    }
  }

  none
}

// Cuts off every corner, three times over.
fn rounded(corners: [Vec2]) -> List<Vec2> {
  var curve = corners.list()
  for _ in 0..3 {
    curve = edges_of(curve).flat_map(edge => [edge.at(0.25), edge.at(0.75)])
  }

  curve
}

fn spread_evenly(corners: [Vec2], count: Int) -> List<Vec2> {
  edges = edges_of(corners)
  spacing = edges.sum(edge => edge.length()) / F32(count)
  var points = List<Vec2>(), ahead: F32 = 0
  for edge in edges {
    while ahead < edge.length() and points.size < count {
      points.push(edge.at(ahead / edge.length()))
      ahead += spacing
    }

    ahead -= edge.length()
  }

  points
}
