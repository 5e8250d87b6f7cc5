import test_tabs { BoundingBox, BrowserTab, becomes_true, css, wait }
import ./driver { await_status, open_on_two_pieces, open_quiet, stroke }

with test_tabs

// FEED THE CAT, paused on the road from Cowes to Dent once it's in six pieces.
fn open_on_six_pieces() -> BrowserTab {
  tab = open_quiet("Two empires", has_touch_screen: true)
  tab.click("Send")
  tab.type("Message", "feed the cat")
  stroke(tab, [(250.0, 600.0), (570.0, 510.0)])
  expect becomes_true(10s, () => tab.count(css("figure")) == 6)
  tab.click("Pause")
  tab
}

fn resize_to(tab: BrowserTab, size: (Int, Int)) -> BoundingBox {
  tab.resize(size.0, size.1)
  wait(100ms)
  BoundingBox { x: 0.0, y: 0.0, width: F64(size.0), height: F64(size.1) }
}

fn lies_within(inner: BoundingBox, outer: BoundingBox) -> Bool {
  outer.x <= inner.x
    and inner.x + inner.width <= outer.x + outer.width
    and outer.y <= inner.y
    and inner.y + inner.height <= outer.y + outer.height
}

fn shows(tab: BrowserTab, part: Str) -> Bool {
  tab.is_visible(part) and lies_within(tab.bounding_box(part), tab.bounding_box(css(".parcel")))
}

fn can_scroll_to(tab: BrowserTab, part: Str) -> Bool {
  if not tab.is_visible(part) { return false }
  card = css(".parcel")
  tab.scroll_by(card, 0.0, tab.bounding_box(part).y - tab.bounding_box(card).y - 2.0)
  shows(tab, part)
}

test "on a phone or a tablet, the whole card can be read, and the controls can be pressed" {
  set_time_limit(5m)
  tab = open_on_six_pieces()
  for size in [(740, 360), (568, 320), (390, 844), (768, 1024)] {
    window = resize_to(tab, size)
    tab.scroll_by(css(".parcel"), 0.0, -5000.0)
    expect lies_within(tab.bounding_box(css(".parcel")), window)
    expect shows(tab, css(".parcel h2")) and shows(tab, css(".address", text: "Teal to Dent"))

    expect can_scroll_to(tab, css(".pieces"))
    expect can_scroll_to(
      tab,
      css(".fit", text: "Thickness 12, 12, 12, 12, 12, 12. The road takes 12."),
    )
    expect can_scroll_to(tab, css(".story li:first-child"))
    expect can_scroll_to(tab, css(".story li", text: "Posted in Cowes."))
    for control in ["Look", "Country", "Road", "Send", "Drop", "Erase", "Play", "Pause"] {
      expect lies_within(tab.bounding_box(control), window)
      tab.click(control)
    }
  }
}

// This card has five wrappers and the longest heading, and the Road tool has the tallest toolbar.
fn open_on_tallest_card(has_touch_screen: Bool) -> BrowserTab {
  tab = open_quiet("The onion", has_touch_screen: has_touch_screen)
  tab.click("Erase")
  for x in [655.0, 945.0] { stroke(tab, [(x, 540.0)]) }
  tab.click("Send")
  stroke(tab, [(800.0, 540.0), (1090.0, 540.0)])
  await_status(tab, "Stuck in Ashby, with no road onward")
  tab.click("Road")
  tab
}

fn map_as_first_shown(window: BoundingBox) -> BoundingBox {
  Placement { x, y, scale } = fitted(window.width, window.height)
  BoundingBox {
    x: x + (map_middle_x - map_width / 2.0) * scale + 0.01,
    y: y + (map_middle_y - map_height / 2.0) * scale + 0.01,
    width: map_width * scale,
    height: map_height * scale,
  }
}

test "in any window, the card's top shows and the rest is in reach, clear of the map and tools" {
  set_time_limit(10m)
  tab = open_on_tallest_card(each(false, true))

  // These lie on both sides of the sizes at which style.css changes the layout.
  for width in [320, 391, 567, 568, 641, 800, 801, 981, 1081] {
    for height in [320, 400, 401, 567, 568, 641, 1100] {
      if max(width, height) < 568 { continue }
      window = resize_to(tab, (width, height))
      tab.press("r")  // This brings its hint back.
      tab.scroll_by(css(".parcel"), 0.0, -5000.0)
      card = tab.bounding_box(css(".parcel"))
      expect lies_within(card, window) and not card.overlaps(map_as_first_shown(window))
      expect shows(tab, css(".parcel h2")) and shows(tab, css(".parcel > .layer > .address"))
      for control in tab.bounding_boxes(css(".toolbar > *, .controls > *")) {
        expect lies_within(control, window) and not control.overlaps(card)
      }

      expect not tab.overflows_horizontally(css(".sidebar .panel, .controls button"))
      expect can_scroll_to(tab, css(".pieces")) and can_scroll_to(tab, css(".fit"))

      // In a wide window the story is a box that scrolls by itself.
      tab.scroll_by(css(".parcel"), 0.0, 5000.0)
      expect shows(tab, css(".story")) or shows(tab, css(".story li:last-child"))
    }
  }
}

test "a card that was scrolled shows its heading again for the next parcel" {
  set_time_limit(5m)
  tab = open_on_six_pieces()
  _ = resize_to(tab, (390, 568))
  tab.scroll_by(css(".parcel"), 0.0, 5000.0)
  expect not shows(tab, css(".parcel h2"))

  cowes = tab.bounding_box(css(".town", text: "Cowes"))
  tab.point_at(css("canvas"), cowes.x + cowes.width, cowes.y)
  tab.pointer_down()
  tab.pointer_up()
  expect tab.texts(css(".story li")) == ["Posted in Cowes."] and shows(tab, css(".parcel h2"))
}

test "on the smallest phones, every tool can be pressed, and a piece dropped and seen to be missing" {
  set_time_limit(5m)
  tab = open_on_two_pieces(has_touch_screen: true)
  window = resize_to(tab, each((320, 568), (568, 320)))
  for button in tab.bounding_boxes(css("[aria-label=Tools] button")) {
    expect lies_within(button, window) and button.width >= 24.0
  }

  for control in ["Look", "Country", "Road", "Send", "Erase", "Drop"] {
    tab.tap(control)
    expect tab.texts(css("[aria-label=Tools] [aria-pressed=true]")) == [control]
  }

  for control in ["Play", "Pause"] { tab.tap(control) }

  Placement { x, y, scale } = fitted(window.width, window.height)
  tab.finger_down(css("canvas"), x + 750.0 * scale, y + 540.0 * scale)
  tab.finger_up()
  expect shows(tab, css(".parcel h2", text: "Missing 1–7"))
  expect shows(tab, css(".address", text: "Saffron to Brill"))
  for numbers in ["1–7", "8–11"] { expect can_scroll_to(tab, css(".numbers", text: numbers)) }

  tab.tap("Send")
  word = tab.bounding_box(css(".draft span"))
  expect tab.bounding_box(css(".draft input")).x >= word.x + word.width + 6.0
  expect can_scroll_to(tab, css(".pieces"))
  expect tab.is_visible(css(".hint"))
  wait(5100ms)
  expect not tab.is_visible(css(".hint"))
  tab.tap("Road")
  expect tab.has_text(css(".hint"), "Drag to lay a road")
}

test "on the smallest phones, Put back can be tapped, and covers neither the tools nor the card" {
  set_time_limit(5m)
  tab = open_on_two_pieces(has_touch_screen: true)
  window = resize_to(tab, each((320, 568), (568, 320)))
  tab.tap("Drop")
  Placement { x, y, scale } = fitted(window.width, window.height)
  tab.finger_down(css("canvas"), x + 750.0 * scale, y + 540.0 * scale)
  tab.finger_up()
  expect shows(tab, css(".parcel h2", text: "Missing 1–7"))

  button = tab.bounding_box("Put back")
  tools = tab.bounding_box(css("[aria-label=Tools]"))
  expect lies_within(button, window) and button.y + button.height <= tools.y
  for part in tab.bounding_boxes(css(".toolbar > *")) {
    expect not part.overlaps(tab.bounding_box(css(".parcel")))
  }

  tab.tap("Put back")
  expect shows(tab, css(".parcel h2", text: "On the road to Brill"))
  tab.tap("Look")
  expect not tab.is_visible("Put back")
}

// Taps the canvas at a place on the map, as it's first shown in this window.
fn tap_map(tab: BrowserTab, window: BoundingBox, across: F64, down: F64) {
  Placement { x, y, scale } = fitted(window.width, window.height)
  tab.finger_down(css("canvas"), x + across * scale, y + down * scale)
  tab.finger_up()
}

// Each notice is whole and in the window, and clear of the controls, the card and the hint.
fn expect_notices_clear(tab: BrowserTab, window: BoundingBox) {
  boxes = tab.bounding_boxes(css(".toast"))
  others = tab.bounding_boxes(css(".sidebar .panel, .toolbar > *, [role=menuitem]"))
  expect not tab.overflows_horizontally(css(".toast"))
  for k, notice in boxes {
    expect lies_within(notice, window) and lies_within(notice, tab.bounding_box(css(".toasts")))
    for other in others + boxes[..k] { expect not notice.overlaps(other) }
  }
}

test "on a phone, three misses with Drop give one warning, and Pause can be tapped" {
  set_time_limit(5m)
  tab = open_quiet("Open country", has_touch_screen: true)
  window = resize_to(tab, each((390, 844), (320, 568), (568, 320)))
  tab.tap("Drop")
  for _ in 0..3 {
    tap_map(tab, window, 200.0, 600.0)
    wait(300ms)
  }

  expect tab.count(css(".toast")) == 1
  expect tab.is_visible("Only a piece that's on a road can be dropped.")
  expect_notices_clear(tab, window)
  tab.tap("Pause")
  expect tab.is_visible("Play")

  // A miss is told of for its whole time, even just after the warning was dismissed or shown.
  tab.tap("Dismiss")
  expect tab.count(css(".toast")) == 0
  for _ in 0..2 {
    tap_map(tab, window, 200.0, 600.0)
    wait(4s)
    expect tab.count(css(".toast")) == 1
  }

  wait(1500ms)
  expect tab.count(css(".toast")) == 0
}

// These are the page's longest, and a few more.
const notices: List<Text> = [
  "A parcel goes from a town to a town.",
  "Only a piece that's on a road can be dropped.",
  "Countries nest no more than five deep.",
  "This map couldn't be kept, so a reload will lose your changes.",
  "Borders can't cross. Draw inside a country, beside it or all the way around it.",
  "A road has closed, since the wrappers alone would fill it. Widen it to open it again.",
]

// Gives all of those in a rush, most of them twice, and the longest last. There's a card too, and
// the tallest toolbar.
fn open_on_many_notices(has_touch_screen: Bool) -> BrowserTab {
  tab = open_quiet("The onion", has_touch_screen: has_touch_screen)
  tab.set_storage_full(true)
  for (tool, places) in [
    ("Send", [(330.0, 320.0)].list()),
    ("Road", [(655.0, 540.0)].list()),
    ("Send", [(0.0, 200.0)].list()),
    ("Drop", [(0.0, 200.0)].list()),
    ("Country", [(800.0, 540.0)].list()),
    ("Country", [(0.0, 600.0), (800.0, 600.0), (800.0, 750.0), (0.0, 750.0)].list()),
    ("Road", [(945.0, 540.0)].list()),
  ] {
    tab.click(tool)
    for _ in 0..2 { stroke(tab, places) }
  }

  tab
}

test "in any window, however many notices there are, those that show cover no control" {
  set_time_limit(10m)
  tab = open_on_many_notices(each(false, true))

  // These lie on both sides of the sizes at which the layout changes.
  for width in [320, 567, 568, 800, 801, 1081] {
    for height in [320, 401, 568, 641, 680, 1100] {
      if max(width, height) < 568 { continue }
      window = resize_to(tab, (width, height))
      tab.press("r")  // This brings its hint back.
      expect tab.is_visible(notices[4]) and tab.is_visible(notices[5])
      expect_notices_clear(tab, window)
      tab.click("Maps")
      expect_notices_clear(tab, window)
      tab.press("escape")

      tab.click("What is this?")
      tab.focus("Close")
      close = tab.bounding_box("Close")
      expect not tab.bounding_boxes(css(".toast")).any(notice => notice.overlaps(close))
      tab.press("escape")
    }
  }
}

test "in the smallest window, each notice shows for five seconds, and never twice at once" {
  set_time_limit(5m)
  tab = open_on_many_notices(true)
  window = resize_to(tab, (568, 320))
  var seen = List<Text>()
  while tab.count(css(".toast")) > 0 {
    showing = notices.filter(notice => tab.is_visible(notice))
    expect tab.count(css(".toast")) == showing.size and seen.size < 100
    expect_notices_clear(tab, window)
    seen.append(showing)
    wait(1s)
  }

  for notice in notices { expect seen.count(other => other == notice) >= 5 }
}
