import shading { vec2 }

fn square(left: F32, top: F32, side: F32) -> Outline {
  (right, bottom) = (left + side, top + side)
  Outline.from_stroke([vec2(left, top), vec2(right, top), vec2(right, bottom), vec2(left, bottom)])
}

test "an outline keeps the size and place of its stroke" {
  outline = square(0, 0, 100)
  expect 9800 < outline.area() <= 10000
  expect outline.contains(vec2(5, 50)) and outline.contains(vec2(95, 50))
  expect not outline.contains(vec2(-5, 50)) and not outline.contains(vec2(105, 50))
}

test "a line through an outline crosses it on the way in and on the way out" {
  crossings = square(0, 0, 100).crossings(Segment { from: vec2(-100, 50), to: vec2(300, 50) })
  expect crossings.map(fraction => (fraction * 100).round().to_int_clamped()).sorted() == [25, 50]
}

test "outlines that overlap cross, and those that nest or stand apart don't" {
  expect square(0, 0, 100).crosses(square(50, 50, 100))
  expect not square(0, 0, 100).crosses(square(20, 20, 50))
  expect not square(0, 0, 100).crosses(square(120, 0, 100))
}

test "an outline strays from another if the middle of an edge does, though no corner does" {
  ends = [vec2(0, 0), vec2(400, 0), vec2(400, 300)]
  notch = [vec2(0, 0), vec2(200, 100), vec2(400, 0), vec2(400, 300), vec2(0, 300)]
  (straight, notched) = (Outline { edges: edges_of(ends) }, Outline { edges: edges_of(notch) })
  expect straight.edges.all(edge => notched.passes_near(edge.from, 1))
  expect not straight.stays_near(notched, 60) and straight.stays_near(notched, 120)
}

test "the tails of a stroke that overshoots its start are trimmed" {
  outline =
    Outline.from_stroke([vec2(-40, 0), vec2(100, 0), vec2(100, 100), vec2(0, 100), vec2(0, -40)])
  expect outline.contains(vec2(50, 50))
  expect not outline.contains(vec2(-10, -10))
}

test "any scribble gives a closed curve that doesn't cross itself" (stroke: List<(u8, u8)>) {
  edges = Outline.from_stroke(stroke.map(((x, y)) => vec2(F32(x), F32(y)))).edges
  expect first_knot(edges) is none
  for k, edge in edges { expect edge.to == edges[(k + 1) % edges.size].from }
}
