// Which part of the map the window shows.
import shading { Camera2d, Vec2, vec2 }
import extra/gestures { Motion, Placement }

// Every ready-made map lies within a rectangle of this size, around this middle.
const map_width = 1760.0
const map_height = 1240.0
const map_middle_x = 820.0
const map_middle_y = 550.0

// The room that style.css gives the controls. In a narrow window the sidebar is slimmer, or else
// goes along the top, and takes up to a share of the height.
const narrow_window = 800.0
const narrowest_with_sidebar = 568.0
const sidebar_width = 300.0
const slim_sidebar_width = 248.0
const top_strip_share = 0.4
const toolbar_height = 60.0

var width = 1.0
var height = 1.0

// Until someone pans or zooms, the map is fitted to the window.
var chosen: Placement? = none

pub live placement = @chosen else fitted(@width, @height)

// So many of the longest notices fit over the map, clear of the controls.
pub live room_for_notices = if @height < 680.0 { 2 } else { 3 }

pub fn resize(new_width: Int, new_height: Int) {
  (@width, @height) = (F64(max(new_width, 1)), F64(max(new_height, 1)))
}

pub fn follow(motion: Motion) {
  var moved = @placement
  moved.follow(motion, min_scale: fitted(@width, @height).scale / 2.0, max_scale: 4.0)
  @chosen = moved
}

pub fn press(event: KeyEvent) {
  if event.key == "0" { return show_all() }
  if gestures.key(event, @width, @height) is some(motion) { follow(motion) }
}

pub fn show_all() { @chosen = none }

pub fn point_under(x: F64, y: F64) -> Vec2 {
  (across, down) = @placement.point_under(x, y)
  vec2(F32(across), F32(down))
}

pub fn camera() -> Camera2d {
  top_left = point_under(0.0, 0.0)
  Camera2d { top_left, size: point_under(@width, @height) - top_left }
}

fn fitted(right: F64, window_height: F64) -> Placement {
  (left, top) = if right > narrow_window {
    (sidebar_width, 0.0)
  } else if right >= narrowest_with_sidebar and right > window_height {
    (slim_sidebar_width, 0.0)
  } else {
    (0.0, window_height * top_strip_share)
  }

  bottom = max(window_height - toolbar_height, top + 1.0)
  scale = min((right - left) / map_width, (bottom - top) / map_height)
  Placement {
    x: (left + right) / 2.0 - map_middle_x * scale,
    y: (top + bottom) / 2.0 - map_middle_y * scale,
    scale,
  }
}
