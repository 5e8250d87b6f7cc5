import test_tabs { BrowserTab, css, wait }
import ./driver { color_at, develop, is_like, on_screen, open_quiet, stroke }

with test_tabs

// Whether the flag stands over a bead that's near this place.
fn is_flag_at(tab: BrowserTab, x: F64, y: F64) -> Bool {
  (flag, (across, down)) = (tab.bounding_box(css(".pin")), on_screen(x, y))
  (flag.x + flag.width / 2.0 - across).abs() < 10.0 and 5.0 < down - flag.y - flag.height < 30.0
}

test "while paused, a bead and its flag go back to the town that the card names" {
  set_time_limit(5m)
  tab = open_quiet("Open country")
  tab.click("Send")
  stroke(tab, [(350.0, 540.0), (1250.0, 540.0)])
  wait(5s)
  tab.click("Pause")
  expect not is_flag_at(tab, 350.0, 540.0)

  tab.click("Erase")
  stroke(tab, [(1000.0, 540.0)])
  tab.click("Undo")
  wait(1s)
  expect is_flag_at(tab, 350.0, 540.0)

  // These are just beside the line that marks the route.
  develop(tab)
  expect [345.0, 350.0, 355.0, 360.0].any(x => color_at(tab, x, 548.0).r > 150)
  expect is_like(color_at(tab, 700.0, 548.0), 0x343b54)

  wait(2s)
  expect tab.texts(css(".parcel h2")) == ["Being sorted in Ashby"]
}
