// Steps that the page's tests share. They give places in the map's own units.
import test_tabs { BrowserTab, TestColor, css, open_blank_tab, wait }

// Drawing in software is slow, so it's turned on only by `develop`.
pub fn open_world() -> BrowserTab {
  tab = open_blank_tab()
  tab.add_gpu()
  tab.resize(900, 620)
  tab.set_frame_rate(10)
  tab.visit("/")
  tab.set_gpu_drawing(false)
  wait(300ms)
  tab
}

// Draws the picture, so that its colors can be read. The page keeps the land that it painted while
// drawing was off, so the pixels change size for a frame, to make it paint that again.
pub fn develop(tab: BrowserTab) {
  tab.resize(900, 620, pixel_ratio: 2.0)
  wait(100ms)
  tab.set_gpu_drawing(true)
  tab.resize(900, 620)
  wait(100ms)
  tab.set_gpu_drawing(false)
}

// In a window of this size, the map is drawn at half scale.
fn on_screen(x: F64, y: F64) -> (F64, F64) { (45.0 + x / 2.0, 35.0 + y / 2.0) }

pub fn color_at(tab: BrowserTab, x: F64, y: F64) -> TestColor {
  (across, down) = on_screen(x, y)
  tab.color_at(css("canvas"), across, down)
}

pub fn is_like(color: TestColor, hex: Int) -> Bool {
  differences = [color.r - (hex >> 16), color.g - ((hex >> 8) & 255), color.b - (hex & 255)]
  differences.all(difference => difference.abs() <= 14)
}
