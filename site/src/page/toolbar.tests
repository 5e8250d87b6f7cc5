import test_tabs { css, wait }
import ./driver { open_world }

with test_tabs

test "the last of the tools is in view on a tablet" {
  set_time_limit(5m)
  tab = open_world()
  tab.resize(810, 1080)
  help = tab.bounding_box("What is this?")
  expect help.x + help.width <= 810.0
}

test "the tools and their options are in view at every width" {
  set_time_limit(5m)
  tab = open_world()
  tab.click("Road")
  for width in 320..=1100 by 20 {
    tab.resize(width, 600)
    for group in [css("[aria-label=Tools]"), css("[aria-label=Width]")] {
      box = tab.bounding_box(group)
      expect box.x >= 0.0 and box.x + box.width <= F64(width)
    }
  }
}

test "a hint goes five seconds after the page opens or any tool is picked" {
  set_time_limit(5m)
  tab = open_world()
  tab.click("Pause")
  wait(4s)
  expect tab.has_text(css(".hint"), "Tap a bead to follow it.")
  wait(1s)
  expect tab.count(css(".hint")) == 0

  tab.press("d")
  wait(3s)
  tab.click("Drop")
  wait(4900ms)
  expect tab.has_text(css(".hint"), "Tap a bead on a road to lose it")
  wait(200ms)
  expect tab.count(css(".hint")) == 0
}
