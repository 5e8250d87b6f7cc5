import test_tabs { open_tab, wait }
import ./page/driver { color_at, develop, is_like, open_world }

with test_tabs

test "a browser with no GPU is told so" {
  expect open_tab("/").is_visible("This page needs a browser that has WebGPU.")
}

test "the countries lie on one another, on an island in the sea" {
  set_time_limit(2m)
  tab = open_world()
  develop(tab)
  expect is_like(color_at(tab, 1700.0, -60.0), 0x174a63)
  expect is_like(color_at(tab, 940.0, 700.0), 0xf7eed9)
  expect is_like(color_at(tab, 800.0, 130.0), 0xfdeaa0)
  expect is_like(color_at(tab, 400.0, 470.0), 0xa4ead8)
  expect is_like(color_at(tab, 370.0, 330.0), 0xfdcbbb)
}

test "the picture comes back after the GPU has been lost" {
  set_time_limit(2m)
  tab = open_world()
  tab.lose_gpu(1s)
  wait(5s)
  develop(tab)
  expect is_like(color_at(tab, 370.0, 330.0), 0xfdcbbb)
}
