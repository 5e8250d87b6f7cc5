// Steps that the page's tests share. They give places in the map's own units.
import test_tabs { BrowserTab, TestColor, becomes_true, css, open_blank_tab, wait }

pub fn open_world(has_touch_screen: Bool = false) -> BrowserTab {
  tab = open_blank_tab()
  if has_touch_screen { tab.add_touch_screen() }
  tab.add_gpu()
  tab.set_frame_rate(10)
  load(tab, () => tab.visit("/"))
  tab
}

pub fn reload(tab: BrowserTab) { load(tab, () => tab.reload()) }

// Drawing in software is slow. It's on while the page loads, in a small window, since the font's
// mipmaps are drawn then. After that it's turned on only by `develop`.
fn load(tab: BrowserTab, open: fn()) {
  tab.resize(320, 240)
  open()
  tab.set_gpu_drawing(false)
  tab.resize(1180, 680)
  wait(300ms)
}

// Draws the picture, so that its colors can be read. The page keeps the land that it painted while
// drawing was off, so the window changes size for a frame, to make it paint that again.
pub fn develop(tab: BrowserTab) {
  tab.resize(1181, 680)
  wait(100ms)
  tab.set_gpu_drawing(true)
  tab.resize(1180, 680)
  wait(100ms)
  tab.set_gpu_drawing(false)
}

// In a window of this size, the map is drawn at half scale.
pub fn on_screen(x: F64, y: F64) -> (F64, F64) { (330.0 + x / 2.0, 35.0 + y / 2.0) }

pub fn color_at(tab: BrowserTab, x: F64, y: F64) -> TestColor {
  (across, down) = on_screen(x, y)
  tab.color_at(css("canvas"), across, down)
}

pub fn is_like(color: TestColor, hex: Int) -> Bool {
  differences = [color.r - (hex >> 16), color.g - ((hex >> 8) & 255), color.b - (hex & 255)]
  differences.all(difference => difference.abs() <= 14)
}

pub fn point_at(tab: BrowserTab, x: F64, y: F64) {
  (across, down) = on_screen(x, y)
  tab.point_at(css("canvas"), across, down)
}

// Presses at the first place, and lets go at the last. With just one place, that's a click.
pub fn stroke(tab: BrowserTab, places: [(F64, F64)]) {
  for k, (x, y) in places {
    point_at(tab, x, y)
    if k == 0 { tab.pointer_down() }
  }

  tab.pointer_up()
}

// A ready-made map with no traffic. "Open country" has just Ashby at (350, 540) and Brill at
// (1250, 540), with a lane between them.
pub fn open_quiet(map: Str, has_touch_screen: Bool = false) -> BrowserTab {
  tab = open_world(has_touch_screen: has_touch_screen)
  tab.type("Traffic", "0")
  tab.click("Maps")
  tab.click(map)
  tab
}

pub fn await_status(tab: BrowserTab, status: Str) {
  expect becomes_true(30s, () => tab.texts(css(".parcel h2")) == [status])
}

// A page opens with parcels on their way, and these are left to arrive.
pub fn await_quiet(tab: BrowserTab) {
  tab.type("Traffic", "0")
  tab.click("Fast")
  expect becomes_true(60s, () => tab.texts(css(".tally"))[0].starts_with("0 on the way"))
  tab.click("Steady")
}

// On Open country with a tunnel, inside Saffron, HELLO THERE is paused six seconds out of Ashby.
// HELLO T is 744 across the map, and HERE is 710.
pub fn open_on_two_pieces(has_touch_screen: Bool = false) -> BrowserTab {
  tab = open_quiet("Open country", has_touch_screen: has_touch_screen)
  tab.click("Road")
  stroke(tab, [(800.0, 540.0)])
  tab.click("Country")
  stroke(tab, [(100.0, 200.0), (1500.0, 200.0), (1500.0, 880.0), (100.0, 880.0)])
  tab.click("Send")
  stroke(tab, [(350.0, 540.0), (1250.0, 540.0)])
  wait(6s)
  tab.click("Pause")
  tab
}
