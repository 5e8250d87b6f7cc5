import test_tabs { BrowserTab, TestColor, becomes_true, css, wait }
import ../page/driver { await_status, color_at, develop, is_like, open_quiet, stroke }

with test_tabs

// This allows for a bead's shading.
fn is_saffron(color: TestColor) -> Bool { color.r > 190 and 130 < color.g < 200 and color.b < 90 }

// A tunnel runs from Ashby to Brill, and enters Saffron at x = 600.
fn open_tunnel() -> BrowserTab {
  tab = open_quiet("Open country")
  tab.click("Road")
  stroke(tab, [(800.0, 540.0)])
  tab.click("Country")
  stroke(tab, [(600.0, 300.0), (1500.0, 300.0), (1500.0, 800.0), (600.0, 800.0)])
  tab.click("Send")
  tab
}

test "a bead has its letters in the middle, and then its wrappers in order" {
  set_time_limit(5m)
  tab = open_quiet("The onion")
  tab.click("Erase")
  for x in [660.0, 940.0] { stroke(tab, [(x, 540.0)]) }
  tab.click("Send")
  tab.type("Message", "MMMMMMMMMMMM")
  stroke(tab, [(800.0, 540.0), (1090.0, 540.0)])
  await_status(tab, "Stuck in Ashby, with no road onward")
  develop(tab)

  expect [798.0, 800.0, 802.0].any(x => color_at(tab, x, 536.0).r < 200)
  expect is_like(color_at(tab, 800.0, 529.0), 0xfffcf2)
  for depth, hex in [0xf5b31b, 0x14b3a3, 0xf4584a, 0x3d7ff0, 0xf272b6] {
    expect is_like(color_at(tab, 783.2 - 4.75 * F64(depth), 540.0), hex)
  }

  // It's being followed, so it has a halo.
  expect [753.0, 755.0, 757.0].any(x => is_like(color_at(tab, x, 540.0), 0xfff27a))
}

test "a parcel goes on from the border as two beads, and its wrapper peels off at the end" {
  set_time_limit(5m)
  tab = open_tunnel()
  stroke(tab, [(350.0, 540.0)])
  await_status(tab, "Too thick for the road to Brill")
  wait(1500ms)
  develop(tab)

  // A line along the road crosses each bead's stripe twice.
  along = List.filled_by(60, k => is_saffron(color_at(tab, 610.0 + F64(k) * 2.0, 540.0)))
  expect along.chunks_by(is_stripe => is_stripe).count(run => run[0]) == 4

  // Its route is lit, and so is a dashed ring in the town that it's bound for.
  expect is_like(color_at(tab, 1000.0, 540.0), 0xfff27a)
  expect [1.0, 1.2, 1.4, 1.6].any(
    angle => is_like(
      color_at(tab, 1250.0 + 40.0 * angle.cos(), 540.0 + 40.0 * angle.sin()),
      0xfff27a,
    )
  )

  expect becomes_true(20s, () => tab.has_text(css(".story"), "Took off"))
  develop(tab)
  expect List.filled_by(8, k => color_at(tab, 1244.0, 504.0 + F64(k) * 2.0)).any(is_saffron)
}

test "a junction's rim lights up in the color of the wrapper that it reads" {
  set_time_limit(5m)
  tab = open_tunnel()
  stroke(tab, [(1250.0, 540.0)])
  await_status(tab, "Too thick for the road to Ashby")
  tab.click("Pause")
  develop(tab)
  expect is_like(color_at(tab, 1240.0, 493.0), 0xf5b31b)
  expect is_like(color_at(tab, 1298.0, 540.0), 0xfffcf2)
}

test "pieces are strung on a thread, and a tap on either follows their parcel" {
  set_time_limit(5m)
  tab = open_tunnel()
  stroke(tab, [(350.0, 540.0)])
  await_status(tab, "Too thick for the road to Brill")
  wait(1500ms)
  tab.click("Pause")

  // A second parcel takes the halos away, since they would hide the thread.
  stroke(tab, [(350.0, 540.0)])
  expect tab.texts(css("figcaption")) == ["HELLO␣THERE"] and tab.texts(css(".numbers")) == ["1–11"]
  develop(tab)
  along = List.filled_by(60, k => color_at(tab, 610.0 + F64(k) * 2.0, 540.0))
  between_beads = along.chunks_by(is_saffron)[4]
  expect between_beads.any(color => color.b > 120)

  tab.click("Look")
  stroke(tab, [(670.0, 540.0)])
  expect tab.texts(css("figcaption")) == ["HELLO␣T", "HERE"]
  expect tab.texts(css(".numbers")) == ["1–7", "8–11"]
}
