import test_tabs { css, wait }
import ./driver { open_quiet, open_world, stroke }

with test_tabs

test "pausing stops the post, and choosing a speed starts it again" {
  set_time_limit(5m)
  tab = open_world()
  tab.click("Pause")
  before = tab.texts(css(".tally"))
  wait(3s)
  expect tab.texts(css(".tally")) == before
  tab.click("Fast")
  wait(1s)
  expect tab.texts(css(".tally")) != before
}

test "another map has its own places, and stays empty with the traffic turned off" {
  set_time_limit(5m)
  tab = open_quiet("Open country")
  wait(1s)
  expect tab.texts(css(".town")) == ["Ashby", "Brill"]
  expect tab.texts(css(".tally")) == ["0 on the way, 0 delivered"]
}

test "dragging pans the map, and the wheel zooms it" {
  set_time_limit(5m)
  tab = open_quiet("Open country")
  ashby = css(".town", text: "Ashby")
  before = tab.bounding_box(ashby)
  stroke(tab, [(600.0, 200.0), (800.0, 200.0)])
  expect (tab.bounding_box(ashby).x - before.x).round() == 100.0
  tab.scroll_by(css("canvas"), 0.0, -100.0)
  expect tab.bounding_box(ashby).width > before.width
}

test "the controls fit on a phone, and leave room for the map" {
  set_time_limit(5m)
  tab = open_world()
  tab.resize(390, 800)
  tools = tab.bounding_box(css(".toolbar .panel"))
  expect tools.x >= 0.0 and tools.x + tools.width <= 390.0
  expect tab.bounding_box(css(".sidebar")).height <= 320.0
}
