import test_tabs { becomes_true, css, open_tab, wait }
import ./page/driver { color_at, develop, is_like, open_quiet, open_world }

with test_tabs

test "a browser with no GPU is told so" {
  expect open_tab("/").is_visible("This page needs a browser that has WebGPU.")
}

test "the countries lie on one another, on an island in the sea" {
  set_time_limit(5m)
  tab = open_world()
  develop(tab)
  expect is_like(color_at(tab, 1690.0, -60.0), 0x174a63)
  expect is_like(color_at(tab, 940.0, 700.0), 0xf7eed9)
  expect is_like(color_at(tab, 800.0, 130.0), 0xfdeaa0)
  expect is_like(color_at(tab, 400.0, 470.0), 0xa4ead8)
  expect is_like(color_at(tab, 370.0, 330.0), 0xfdcbbb)

  (roof, tree) = (color_at(tab, 818.0, 616.0), color_at(tab, 626.0, 134.0))
  expect is_like(roof, 0xc8744e)
  expect tree.r < 110 and tree.g > tree.b + 15
}

test "the picture comes back after the GPU has been lost" {
  set_time_limit(5m)
  tab = open_world()
  tab.lose_gpu(1s)
  wait(5s)
  develop(tab)
  expect is_like(color_at(tab, 370.0, 330.0), 0xfdcbbb)
}

test "roads have their own widths, and a gate stands wherever one crosses a border" {
  set_time_limit(5m)
  tab = open_quiet("Two empires")
  develop(tab)
  expect is_like(color_at(tab, 1450.0, 220.0), 0x1f2438)

  // A highway covers a point 24 from its middle, and a tunnel covers only nearer ones.
  expect is_like(color_at(tab, 1460.0, 333.0), 0x343b54)
  expect is_like(color_at(tab, 450.0, 1016.0), 0x343b54)
  expect color_at(tab, 450.0, 1034.0).r > 120

  expect is_like(color_at(tab, 1426.0, 405.0), 0xf272b6)
}

test "places are named where they stand, and opened messages are shown" {
  set_time_limit(5m)
  tab = open_world()
  expect tab.count(css(".town")) == 15
  expect tab.texts(css(".country"))[..3] == ["Saffron", "Teal", "Coral"]
  name = tab.bounding_box(css(".town", text: "Hythe"))
  expect name.x < 385.0 < name.x + name.width and 555.0 < name.y < 575.0
  expect becomes_true(20s, () => tab.count(css(".delivery")) > 0)
}
