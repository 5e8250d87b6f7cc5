import test_tabs { BoundingBox, BrowserTab, becomes_true, css, wait }
import ./driver { open_quiet, stroke }

with test_tabs

// FEED THE CAT, paused on the road from Cowes to Dent once it's in six pieces.
fn open_on_six_pieces() -> BrowserTab {
  tab = open_quiet("Two empires")
  tab.click("Send")
  tab.type("Message", "feed the cat")
  stroke(tab, [(250.0, 600.0), (570.0, 510.0)])
  expect becomes_true(10s, () => tab.count(css("figure")) == 6)
  tab.click("Pause")
  tab
}

fn resize_to(tab: BrowserTab, size: (Int, Int)) -> BoundingBox {
  tab.resize(size.0, size.1)
  wait(100ms)
  BoundingBox { x: 0.0, y: 0.0, width: F64(size.0), height: F64(size.1) }
}

fn lies_within(inner: BoundingBox, outer: BoundingBox) -> Bool {
  outer.x <= inner.x
    and inner.x + inner.width <= outer.x + outer.width
    and outer.y <= inner.y
    and inner.y + inner.height <= outer.y + outer.height
}

fn shows(tab: BrowserTab, part: Str) -> Bool {
  tab.is_visible(part) and lies_within(tab.bounding_box(part), tab.bounding_box(css(".parcel")))
}

fn can_scroll_to(tab: BrowserTab, part: Str) -> Bool {
  if not tab.is_visible(part) { return false }
  card = css(".parcel")
  tab.scroll_by(card, 0.0, tab.bounding_box(part).y - tab.bounding_box(card).y - 2.0)
  shows(tab, part)
}

test "on a phone or a tablet, the whole card can be read, and the controls can be pressed" {
  set_time_limit(5m)
  tab = open_on_six_pieces()
  for size in [(740, 360), (568, 320), (390, 844), (768, 1024)] {
    window = resize_to(tab, size)
    tab.scroll_by(css(".parcel"), 0.0, -5000.0)
    expect lies_within(tab.bounding_box(css(".parcel")), window)
    expect shows(tab, css(".parcel h2")) and shows(tab, css(".address", text: "Teal to Dent"))

    expect can_scroll_to(tab, css(".pieces"))
    expect can_scroll_to(
      tab,
      css(".fit", text: "Thickness 12, 12, 12, 12, 12, 12. The road takes 12."),
    )
    expect can_scroll_to(tab, css(".story li:first-child"))
    expect can_scroll_to(tab, css(".story li", text: "Posted in Cowes."))
    for control in ["Look", "Country", "Road", "Send", "Erase", "Play", "Pause"] {
      expect lies_within(tab.bounding_box(control), window)
      tab.click(control)
    }
  }
}
