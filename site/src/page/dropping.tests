// The Drop tool, and Put back. post/dropping.tests and post/losses.tests have more of what then
// happens to the parcel.
import test_tabs { BrowserTab, css, wait }
import ./driver {
  await_status, color_at, develop, is_like, on_screen, open_on_two_pieces, point_at, reload, stroke,
}

with test_tabs

const refusal = "Only a piece that's on a road can be dropped."

fn story_in(tab: BrowserTab) -> List<Text> { tab.texts(css(".story li")).reversed() }

fn drop_at(tab: BrowserTab, x: F64, y: F64) {
  tab.click("Drop")
  stroke(tab, [(x, y)])
}

test "a dropped piece is lost from the map and the card, until its town sends it again" {
  set_time_limit(5m)
  tab = open_on_two_pieces()
  expect tab.texts(css(".numbers")) == ["1–7", "8–11"] and tab.count(css(".missing")) == 0
  drop_at(tab, 744.0, 540.0)
  wait(4s)
  expect tab.texts(css(".parcel h2")) == ["Missing 1–7"] and not tab.is_visible(refusal)
  expect tab.texts(css(".missing .numbers")) == ["1–7"]
  expect tab.attribute(css(".missing circle"), "fill") == "none"
  expect tab.texts(css(".tally")) == ["1 on the way, 0 delivered"]

  // The road shows through a broken ring, where the bead's letters and wrapper were.
  develop(tab)
  expect is_like(color_at(tab, 744.0, 534.0), 0x343b54)
  expect [756.0, 758.0, 760.0, 762.0].any(x => is_like(color_at(tab, x, 540.0), 0xe8483c))

  tab.click("Play")
  wait(2800ms)
  expect tab.texts(css(".parcel h2")) == ["Missing 1–7"]
  wait(400ms)
  expect tab.texts(css(".parcel h2")) == ["On the road to Brill"]
    and tab.count(css(".missing")) == 0

  await_status(tab, "Delivered to Brill")
  expect tab.texts(css(".tally")) == ["0 on the way, 1 delivered"]
  expect story_in(tab)[4..] == [
    "“HELLO T” (1–7) was dropped on the road to Brill.",
    "Ashby sent “HELLO T” (1–7) again.",
    "2 pieces rejoined in Brill, after arriving as 8–11, 1–7.",
    "Took off Saffron's wrapper.",
    "Brill opened “HELLO THERE”.",
  ]
}

test "only a piece on a road can be dropped, and a drop is neither kept nor undone" {
  set_time_limit(5m)
  tab = open_on_two_pieces()
  tab.store(:local, "map", "another tab's")
  drop_at(tab, 744.0, 540.0)
  expect tab.stored(:local, "map") == "another tab's"
  tab.click("Play")
  await_status(tab, "1 of 2 pieces in Brill")
  wait(1s)

  story = story_in(tab)
  for (x, y) in [(1250.0, 540.0), (1650.0, 0.0)] {
    expect not tab.is_visible(refusal)
    tab.click("Pause")
    drop_at(tab, x, y)
    expect tab.is_visible(refusal) and story_in(tab) == story
    tab.click(css(".toast button"))
    tab.click("Play")
    wait(500ms)
  }

  tab.click("Undo")
  expect tab.count(css(".country")) == 0
  await_status(tab, "Delivered to Brill")
  expect story_in(tab).count(line => line.ends_with("again.")) == 1
  expect story_in(tab).last() == "Brill opened “HELLO THERE”."
  expect tab.texts(css(".tally")) == ["0 on the way, 1 delivered"]
}

// HELLO T is pressed with Drop, and time is still paused.
fn open_with_piece_pressed() -> BrowserTab {
  tab = open_on_two_pieces()
  tab.click("Drop")
  point_at(tab, 744.0, 540.0)
  tab.pointer_down()
  tab
}

fn drops_in(tab: BrowserTab) -> List<Text> {
  story_in(tab).filter(line => line.contains("was dropped"))
}

test "the piece that was pressed is dropped, wherever it has got to on its road" {
  set_time_limit(5m)
  tab = open_with_piece_pressed()
  tab.press_in("Fast", "enter")
  wait(each(100ms, 500ms))
  expect drops_in(tab).is_empty()
  tab.pointer_up()
  expect drops_in(tab) == ["“HELLO T” (1–7) was dropped on the road to Brill."]
  expect not tab.is_visible(refusal)
}

test "a piece that has left its road since it was pressed isn't dropped" {
  set_time_limit(5m)
  tab = open_with_piece_pressed()
  tab.press_in("Fast", "enter")
  wait(5s)
  tab.pointer_up()
  expect tab.texts(css(".parcel h2")) == ["Delivered to Brill"] and drops_in(tab).is_empty()
  expect tab.is_visible(refusal)
}

test "picking Erase by its button while a piece is pressed neither drops nor erases" {
  set_time_limit(5m)
  tab = open_with_piece_pressed()
  kept = tab.stored(:local, "map")
  tab.press_in("Erase", "enter")
  tab.pointer_up()
  expect drops_in(tab).is_empty() and tab.stored(:local, "map") == kept
}

test "a pressed piece is still dropped after a shortcut that leaves Drop in hand" {
  set_time_limit(5m)
  tab = open_with_piece_pressed()
  for key in ["p", "d", "ctrl+z"] {
    tab.press(key)
    wait(200ms)
  }

  tab.pointer_up()
  expect tab.count(css(".country")) == 0
  expect drops_in(tab) == ["“HELLO T” (1–7) was dropped on the road to Brill."]
}

test "a second finger lets a pressed piece go, on the map or beside it" {
  set_time_limit(5m)
  tab = open_on_two_pieces(has_touch_screen: true)
  tab.click("Drop")
  (x, y) = on_screen(744.0, 540.0)
  for target in [css("canvas"), css(".lede")] {
    for first_up in [1, 2] {
      tab.finger_down(css("canvas"), x, y)
      tab.finger_down(target, if target == css("canvas") { x + 200.0 } else { 9.0 }, 9.0, finger: 2)
      for finger in [first_up, 3 - first_up] { tab.finger_up(finger: finger) }
      expect drops_in(tab).is_empty() and not tab.is_visible(refusal)
    }
  }

  tab.finger_down(css("canvas"), x, y)
  tab.finger_up()
  expect drops_in(tab).size == 1
}

test "a piece that's put back while paused is where it was, and goes on as if it had never gone" {
  set_time_limit(5m)
  tab = open_on_two_pieces()
  expect not tab.is_visible("Put back")
  tab.click("Drop")
  expect tab.is_disabled("Put back")
  drop_at(tab, 744.0, 540.0)
  tab.click("Put back")
  expect tab.texts(css(".parcel h2")) == ["On the road to Brill"] and tab.is_disabled("Put back")
  expect tab.count(css(".missing")) == 0
  expect tab.texts(css(".parcel > .layer > .address")) == ["Saffron to Brill"]

  // The bead has Saffron's wrapper, and the broken ring has gone.
  develop(tab)
  expect is_like(color_at(tab, 748.0, 528.0), 0xf5b31b)
  expect not [756.0, 758.0, 760.0, 762.0].any(x => is_like(color_at(tab, x, 540.0), 0xe8483c))

  tab.press("p")
  await_status(tab, "Delivered to Brill")
  expect tab.texts(css(".tally")) == ["0 on the way, 1 delivered"]
  expect story_in(tab)[4..] == [
    "“HELLO T” (1–7) was dropped on the road to Brill.",
    "“HELLO T” (1–7) was put back on the road to Brill.",
    "2 pieces rejoined in Brill.",
    "Took off Saffron's wrapper.",
    "Brill opened “HELLO THERE”.",
  ]
}

test "Put back is greyed out once the copy is made" {
  set_time_limit(5m)
  tab = open_on_two_pieces()
  drop_at(tab, 744.0, 540.0)
  tab.click("Play")
  wait(2800ms)
  expect not tab.is_disabled("Put back")
  wait(400ms)
  expect tab.is_disabled("Put back")
}

test "putting back is neither kept nor undone, and a reload or another map forgets the drops" {
  set_time_limit(5m)
  tab = open_on_two_pieces()
  tab.store(:local, "map", "another tab's")
  drop_at(tab, 744.0, 540.0)
  tab.click("Put back")
  expect tab.stored(:local, "map") == "another tab's"
  tab.click("Undo")
  expect tab.count(css(".country")) == 0 and tab.count(css(".missing")) == 0
  expect tab.texts(css(".numbers")) == ["1–7", "8–11"]
  expect tab.texts(css(".parcel h2")) == ["On the road to Brill"]

  drop_at(tab, 710.0, 540.0)
  expect tab.texts(css(".parcel h2")) == ["Missing 8–11"] and not tab.is_disabled("Put back")
  if each(false, true) {
    reload(tab)
    tab.click("Drop")
  } else {
    tab.click("Maps")
    tab.click("The onion")
  }

  expect tab.is_disabled("Put back")
}
