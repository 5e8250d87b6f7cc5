// Which part of the map the window shows.
import shading { Camera2d, Vec2, vec2 }
import extra/gestures { Placement }

// Every ready-made map lies within a rectangle of this size, around this middle.
const map_width = 1800.0
const map_height = 1240.0
const map_middle_x = 810.0
const map_middle_y = 550.0

var width = 1.0
var height = 1.0

pub live placement = fitted(@width, @height)

pub fn resize(new_width: Int, new_height: Int) {
  (@width, @height) = (F64(max(new_width, 1)), F64(max(new_height, 1)))
}

pub fn point_under(x: F64, y: F64) -> Vec2 {
  (across, down) = @placement.point_under(x, y)
  vec2(F32(across), F32(down))
}

pub fn camera() -> Camera2d {
  top_left = point_under(0.0, 0.0)
  Camera2d { top_left, size: point_under(@width, @height) - top_left }
}

fn fitted(across: F64, down: F64) -> Placement {
  scale = min(across / map_width, down / map_height)
  Placement { x: across / 2.0 - map_middle_x * scale, y: down / 2.0 - map_middle_y * scale, scale }
}
