import shading { vec2 }
import test_tabs { BoundingBox, BrowserTab, becomes_true, css, wait }
import ../map/samples { fullest_map }
import ./driver { await_quiet, await_status, open_quiet, open_world, reload, stroke }

with test_tabs

test "a country and a tunnel are still there after a reload, and split a parcel as before" {
  set_time_limit(5m)
  tab = open_quiet("Open country")
  tab.click("Country")
  stroke(tab, [(350.0, 540.0)])
  tab.click("Road")
  stroke(tab, [(800.0, 540.0)])
  reload(tab)
  expect tab.texts(css(".town, .country")) == ["Ashby", "Brill", "Saffron"]
  expect tab.is_disabled("Undo") and tab.value("Traffic") == "5"

  await_quiet(tab)
  tab.click("Send")
  stroke(tab, [(350.0, 540.0), (1250.0, 540.0)])
  expect becomes_true(10s, () => tab.texts(css("figcaption")) == ["HELLO␣T", "HERE"])
  expect tab.has_text(css(".fit"), "The road takes 12.")
  await_status(tab, "Delivered to Brill")
  expect tab.texts(css(".story li"))[0] == "Brill opened “HELLO THERE”."
}

fn names_in(tab: BrowserTab) -> (List<Text>, List<BoundingBox>) {
  (tab.texts(css(".town, .country")), tab.bounding_boxes(css(".town, .country")))
}

type Deed = use(tool: Text, places: List<(F64, F64)>) | undo | redo | choose(map: Text)

fn carry_out(tab: BrowserTab, deed: Deed) {
  match deed {
    :use(tool, places) => {
      tab.click(tool)
      stroke(tab, places)
    }
    :undo => tab.click("Undo")
    :redo => tab.press("ctrl+shift+z")
    :choose(map) => {
      tab.click("Maps")
      tab.click(map)
    }
  }
}

test "after every kind of change to the map, a page that opens next shows the same one" {
  set_time_limit(10m)
  (tab, next) = (open_quiet("Open country"), open_world())
  deeds: List<Deed> = [
    :use("Country", [(350.0, 540.0)]),
    :use("Road", [(1250.0, 540.0), (1280.0, 840.0)]),
    :use("Look", [(1250.0, 540.0), (1200.0, 400.0), (1100.0, 300.0)]),
    :undo,
    :redo,
    :use("Erase", [(350.0, 540.0)]),
    :choose("The onion"),
    :undo,
  ]

  for deed in deeds {
    before = names_in(tab)
    carry_out(tab, deed)
    reload(next)
    expect names_in(tab) != before
    expect names_in(next) == names_in(tab)
  }
}

test "what was undone stays undone, and drawing carries on from the kept map" {
  set_time_limit(5m)
  tab = open_quiet("Open country")
  tab.click("Country")
  for _ in 0..2 { stroke(tab, [(350.0, 540.0)]) }
  tab.click("Undo")
  reload(tab)
  expect tab.texts(css(".country")) == ["Saffron"] and tab.is_disabled("Redo")

  tab.click("Country")
  stroke(tab, [(350.0, 540.0)])
  tab.click("Look")
  stroke(tab, [(1250.0, 540.0), (1200.0, 400.0), (1100.0, 300.0)])
  reload(tab)
  expect tab.texts(css(".country")) == ["Saffron", "Teal"]
  expect tab.bounding_box(css(".country", text: "Teal")).y
    < tab.bounding_box(css(".country", text: "Saffron")).y
  expect kept_in(tab).towns.values().map(town => town.at) == [vec2(350, 540), vec2(1100, 300)]
}

fn kept_in(tab: BrowserTab) -> Atlas {
  kept.atlas_from(tab.stored(:local, key) else "") else panic("a map should have been kept")
}

test "each tab carries on with its own map, and the last one changed is kept" {
  set_time_limit(5m)
  (first, second) = (open_world(), open_world())
  expect first.stored_keys(:local).is_empty() and first.count(css(".toast")) == 0
  carry_out(first, :choose("The onion"))
  carry_out(second, :choose("Open country"))
  wait(300ms)
  expect first.count(css(".town")) == 13

  // Neither of these changes the onion. One tap is on the open sea, and the other is refused.
  carry_out(first, :use("Erase", [(1600.0, 1000.0)]))
  carry_out(first, :use("Country", [(800.0, 540.0)]))
  expect first.count(css(".country")) == 5
  reload(first)
  expect first.texts(css(".town, .country")) == ["Ashby", "Brill"]
}

test "a spoiled map is left alone, and the page says so and runs Two empires" {
  set_time_limit(5m)
  tab = open_quiet("The onion")
  onion = tab.stored(:local, key) else panic("the onion should have been kept")
  sixth = `{"hue":"fern","corners":[[-900,-900],[2500,-900],[2500,2000],[-900,2000]]},`
  for spoiled in [
    "nonsense",
    onion.replace(`"to":"Brill"`, `"to":"Zeal"`),
    onion.replace(`"countries":[`, `"countries":[` + sixth),
  ] {
    tab.store(:local, key, spoiled)
    reload(tab)
    expect tab.count(css(".town")) == 15 and tab.count(css(".toast")) == 1
    expect tab.has_text(css(".toast"), "The kept map couldn't be opened")
    tally = tab.texts(css(".tally"))
    expect becomes_true(5s, () => tab.texts(css(".tally")) != tally)
    expect tab.stored(:local, key) == spoiled
  }
}

test "with the storage full, drawing goes on after one warning, and is kept once there's room" {
  set_time_limit(5m)
  tab = open_quiet("Open country")
  tab.set_storage_full(true)
  tab.click("Country")
  for _ in 0..2 { stroke(tab, [(350.0, 540.0)]) }
  expect tab.texts(css(".country")) == ["Saffron", "Teal"]
  expect tab.count(css(".toast")) == 1 and tab.has_text(css(".toast"), "This map couldn't be kept")

  wait(warning_time + 1s)
  stroke(tab, [(350.0, 540.0)])
  expect tab.count(css(".toast")) == 0

  tab.set_storage_full(false)
  stroke(tab, [(350.0, 540.0)])
  expect kept_in(tab).countries.size == 4
}

test "the fullest map opens and can be changed, however far it's spread" {
  set_time_limit(5m)
  tab = open_world()
  tab.store(:local, key, kept.text_of(fullest_map(each(1200, 9_000_000))))
  reload(tab)
  expect tab.count(css(".town")) == 48 and tab.count(css(".country")) == 30
  expect not tab.texts(css(".tally"))[0].starts_with("0 on the way")

  carry_out(tab, :choose("Open country"))
  tab.click("Undo")
  expect kept_in(tab).towns.size == 48 and tab.count(css(".toast")) == 0
}
