import test_tabs { css }
import test_tabs
import ./driver { open_world }

with test_tabs

test "the last of the tools is in view on a tablet" {
  set_time_limit(5m)
  tab = open_world()
  tab.resize(810, 1080)
  help = tab.bounding_box("What is this?")
  expect help.x + help.width <= 810.0
}

test "the tools and their options are in view at every width" {
  set_time_limit(5m)
  tab = open_world()
  tab.click("Road")
  for width in 320..=1000 by 20 {
    tab.resize(width, 600)
    for group in [css("[aria-label=Tools]"), css("[aria-label=Width]")] {
      box = tab.bounding_box(group)
      expect box.x >= 0.0 and box.x + box.width <= F64(width)
    }
  }
}
