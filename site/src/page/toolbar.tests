import test_tabs
import ./driver { open_world }

with test_tabs

test "the last of the tools is in view on a tablet" {
  set_time_limit(5m)
  tab = open_world()
  tab.resize(810, 1080)
  help = tab.bounding_box("What is this?")
  expect help.x + help.width <= 810.0
}
