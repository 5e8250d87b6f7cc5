import test_tabs { becomes_true, css }
import ./driver { await_quiet, await_status, open_quiet, reload, stroke }

with test_tabs

test "a country and a tunnel are still there after a reload, and split a parcel as before" {
  set_time_limit(5m)
  tab = open_quiet("Open country")
  tab.click("Country")
  stroke(tab, [(350.0, 540.0)])
  tab.click("Road")
  stroke(tab, [(800.0, 540.0)])
  reload(tab)
  expect tab.texts(css(".town, .country")) == ["Ashby", "Brill", "Saffron"]
  expect tab.is_disabled("Undo") and tab.value("Traffic") == "5"

  await_quiet(tab)
  tab.click("Send")
  stroke(tab, [(350.0, 540.0), (1250.0, 540.0)])
  expect becomes_true(10s, () => tab.texts(css("figcaption")) == ["HELLO T", "HERE"])
  expect tab.has_text(css(".fit"), "The road takes 12.")
  await_status(tab, "Delivered to Brill")
  expect tab.texts(css(".story li"))[0] == "Brill opened “HELLO THERE”."
}
