import test_tabs { BrowserTab, becomes_true, css, wait }
import ./driver {
  await_quiet, color_at, develop, is_like, open_on_two_pieces, open_quiet, open_world, point_at,
  stroke,
}

with test_tabs

test "a loop becomes a country, one that crosses it is refused, and Undo takes it back" {
  set_time_limit(5m)
  tab = open_quiet("Open country")
  tab.click("Country")
  stroke(tab, [(900.0, 300.0), (1500.0, 300.0), (1500.0, 800.0), (900.0, 800.0)])
  stroke(tab, [(700.0, 600.0), (1100.0, 600.0), (1100.0, 400.0), (700.0, 400.0)])
  expect tab.texts(css(".country")) == ["Saffron"]
  expect tab.has_text(css(".toast"), "Borders can't cross.")
  develop(tab)
  expect is_like(color_at(tab, 1012.0, 400.0), 0xfdeaa0)  // This is between the printed dots.

  tab.click("Undo")
  expect tab.count(css(".country")) == 0 and tab.count(css(".town")) == 2
  tab.click("Redo")
  expect tab.count(css(".country")) == 1
}

test "a road founds a town, which can be dragged and erased" {
  set_time_limit(5m)
  tab = open_quiet("Open country")
  tab.click("Road")
  stroke(tab, [(350.0, 540.0), (700.0, 150.0)])
  cowes = css(".town", text: "Cowes")
  founded_at = tab.bounding_box(cowes).x

  tab.click("Look")
  stroke(tab, [(700.0, 150.0), (900.0, 150.0), (1100.0, 150.0)])
  expect tab.bounding_box(cowes).x > founded_at + 150.0
  tab.click("Undo")
  expect tab.bounding_box(cowes).x == founded_at

  tab.click("Erase")
  stroke(tab, [(700.0, 150.0)])
  expect tab.texts(css(".town")) == ["Ashby", "Brill"]
}

test "a tunnel that's three countries deep is closed, and shows it" {
  set_time_limit(5m)
  tab = open_quiet("One long road")
  tab.click("Road")
  stroke(tab, [(1110.0, 540.0)])
  expect tab.has_text(css(".toast"), "A road has closed")
  develop(tab)
  expect [1100.0, 1106.0, 1112.0, 1118.0].any(x => is_like(color_at(tab, x, 540.0), 0xe8483c))
}

test "a border shows its color while it's being drawn" {
  set_time_limit(5m)
  tab = open_quiet("Open country")
  tab.click("Country")
  point_at(tab, 600.0, 200.0)
  tab.pointer_down()
  point_at(tab, 1000.0, 200.0)
  develop(tab)
  expect is_like(color_at(tab, 800.0, 200.0), 0xf5b31b)
}

test "a loop that cuts far into a country is gray while it's being drawn, and is then refused" {
  set_time_limit(5m)
  tab = open_quiet("Open country")
  tab.click("Country")
  stroke(tab, [(500.0, 100.0), (1100.0, 100.0), (1100.0, 1000.0), (500.0, 1000.0)])
  for k, (x, y) in [(1000.0, 300.0), (1600.0, 300.0), (1600.0, 800.0), (1000.0, 800.0)] {
    point_at(tab, x, y)
    if k == 0 { tab.pointer_down() }
  }

  develop(tab)
  expect is_like(color_at(tab, 1300.0, 300.0), 0x8d8496)
  tab.pointer_up()
  expect tab.count(css(".country")) == 1 and tab.has_text(css(".toast"), "Borders can't cross.")
}

// The keyboard can press a button while the mouse is still holding a town.
test "the Undo button can take away a town that's being dragged" {
  set_time_limit(5m)
  tab = open_quiet("Open country")
  tab.click("Road")
  stroke(tab, [(350.0, 540.0), (700.0, 150.0)])
  tab.click("Look")
  point_at(tab, 700.0, 150.0)
  tab.pointer_down()
  tab.press_in("Undo", "enter")
  point_at(tab, 900.0, 150.0)
  tab.pointer_up()
  expect tab.texts(css(".town")) == ["Ashby", "Brill"]
}

test "a drag ends when any control changes the map, as it does at a shortcut" {
  set_time_limit(5m)
  tab = open_quiet("Open country")
  tab.click("Country")
  stroke(tab, [(350.0, 540.0)])
  tab.click("Look")
  brill = css(".town", text: "Brill")
  for controls in [["Undo"].list(), ["Redo"].list(), ["Maps", "Open country"].list()] {
    point_at(tab, 1250.0, 540.0)
    tab.pointer_down()
    for control in controls { tab.press_in(control, "enter") }

    before = tab.bounding_box(brill)
    point_at(tab, 1250.0, 200.0)
    tab.pointer_up()
    expect tab.bounding_box(brill) == before
  }
}

// What a tap with any of the tools would change.
fn outcome_in(tab: BrowserTab) -> (Text?, List<Text>) {
  (tab.stored(:local, "map"), tab.texts(css(".story li, .tally, .toast")))
}

test "a press that's begun with one tool does nothing once another is picked, by button or by key" {
  set_time_limit(10m)
  tab = open_on_two_pieces()
  tab.click("Road")
  tab.click("Lane 18")
  tab.click("Send")
  stroke(tab, [(1250.0, 540.0)])
  (before, is_by_key) = (outcome_in(tab), each(false, true))
  for first in Tool.all {
    for second in Tool.all.filter(other => other != first) {
      tab.click(first.title)
      point_at(tab, 744.0, 540.0)
      tab.pointer_down()
      if is_by_key {
        tab.press(second.name.first_bytes(1))
      } else {
        tab.press_in(second.title, "enter")
      }

      tab.pointer_up()
      expect outcome_in(tab) == before
    }
  }
}

// Brill is at (500, 220), and its square has swollen to a radius of about 70.
fn open_on_busy_brill() -> BrowserTab {
  tab = open_world()
  wait(2700ms)
  tab.click("Pause")
  tab
}

const brill_name = css(".town", text: "Brill")

test "Erase on the outer part of a busy town's square erases the town" {
  set_time_limit(5m)
  tab = open_on_busy_brill()
  tab.click("Erase")
  stroke(tab, [(500.0, 160.0)])
  expect tab.count(brill_name) == 0 and tab.count(css(".country")) == 9
}

test "Look drags a busy town by its square's outer part, and a square that has shrunk reaches less" {
  set_time_limit(5m)
  tab = open_on_busy_brill()
  before = tab.bounding_box(brill_name).x - tab.bounding_box(css(".town", text: "Ashby")).x
  stroke(tab, [(500.0, 160.0), (580.0, 200.0)])
  expect tab.bounding_box(brill_name).x - tab.bounding_box(css(".town", text: "Ashby")).x != before
  expect not tab.is_disabled("Undo")
  tab.click("Undo")

  await_quiet(tab)
  wait(1s)
  tab.click("Erase")
  stroke(tab, [(500.0, 160.0)])
  expect tab.count(brill_name) == 1 and tab.count(css(".country")) == 8
  expect tab.count(css(".country", text: "Coral")) == 0
}

test "Road and Country take a busy town's square for the town, as large as it was when pressed" {
  set_time_limit(5m)
  tab = open_on_busy_brill()

  // The street to Ely runs under this part of the square.
  tab.click("Road")
  stroke(tab, [(562.0, 226.0)])
  expect tab.stored(:local, "map") is none

  tab.click("Country")
  stroke(tab, [(500.0, 220.0)])
  around_brill = tab.stored(:local, "map")
  expect tab.count(css(".country")) == 10
  tab.click("Undo")

  tab.type("Traffic", "0")
  point_at(tab, 500.0, 160.0)
  tab.pointer_down()
  tab.press_in("Fast", "enter")
  expect becomes_true(60s, () => tab.texts(css(".tally"))[0].starts_with("0 on the way"))
  tab.pointer_up()
  expect tab.stored(:local, "map") == around_brill
}
