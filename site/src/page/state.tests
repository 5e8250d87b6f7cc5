import test_tabs { BoundingBox, BrowserTab, becomes_true, css }
import ./driver { await_quiet, await_status, open_quiet, open_world, reload, stroke }

with test_tabs

test "a country and a tunnel are still there after a reload, and split a parcel as before" {
  set_time_limit(5m)
  tab = open_quiet("Open country")
  tab.click("Country")
  stroke(tab, [(350.0, 540.0)])
  tab.click("Road")
  stroke(tab, [(800.0, 540.0)])
  reload(tab)
  expect tab.texts(css(".town, .country")) == ["Ashby", "Brill", "Saffron"]
  expect tab.is_disabled("Undo") and tab.value("Traffic") == "5"

  await_quiet(tab)
  tab.click("Send")
  stroke(tab, [(350.0, 540.0), (1250.0, 540.0)])
  expect becomes_true(10s, () => tab.texts(css("figcaption")) == ["HELLO T", "HERE"])
  expect tab.has_text(css(".fit"), "The road takes 12.")
  await_status(tab, "Delivered to Brill")
  expect tab.texts(css(".story li"))[0] == "Brill opened “HELLO THERE”."
}

fn names_in(tab: BrowserTab) -> (List<Text>, List<BoundingBox>) {
  (tab.texts(css(".town, .country")), tab.bounding_boxes(css(".town, .country")))
}

type Deed = use(tool: Text, places: List<(F64, F64)>) | undo | redo | choose(map: Text)

fn carry_out(tab: BrowserTab, deed: Deed) {
  match deed {
    :use(tool, places) => {
      tab.click(tool)
      stroke(tab, places)
    }
    :undo => tab.click("Undo")
    :redo => tab.press("ctrl+shift+z")
    :choose(map) => {
      tab.click("Maps")
      tab.click(map)
    }
  }
}

test "after every kind of change to the map, a page that opens next shows the same one" {
  set_time_limit(5m)
  (tab, next) = (open_quiet("Open country"), open_world())
  deeds: List<Deed> = [
    :use("Country", [(350.0, 540.0)]),
    :use("Road", [(1250.0, 540.0), (1280.0, 840.0)]),
    :use("Look", [(1250.0, 540.0), (1200.0, 400.0), (1100.0, 300.0)]),
    :undo,
    :redo,
    :use("Erase", [(350.0, 540.0)]),
    :choose("The onion"),
    :undo,
  ]

  for deed in deeds {
    before = names_in(tab)
    carry_out(tab, deed)
    reload(next)
    expect names_in(tab) != before
    expect names_in(next) == names_in(tab)
  }
}
