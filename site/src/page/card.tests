import test_tabs { BrowserTab, css, wait }
import ./driver { await_status, open_on_two_pieces, open_quiet, stroke }

with test_tabs

test "a message of one's own is wrapped, split, rejoined and delivered, and the card tells of it" {
  set_time_limit(5m)
  tab = open_quiet("Two empires")
  tab.click("Send")
  tab.type("Message", "peaches")
  stroke(tab, [(250.0, 600.0), (820.0, 250.0)])
  await_status(tab, "Too thick for the road to Dent")
  expect tab.texts(css(".fit")) == ["Thickness 17. The road takes 12."]
  expect tab.texts(css(".address")) == ["Teal to Ely", "Saffron to Ely", "PEACHES to Ely"]
  expect tab.texts(css(".pin")) == ["PEACHES"]

  await_status(tab, "2 of 4 pieces in Dent")
  expect tab.texts(css("figcaption")) == ["PE", "AC", "HE", "S"]
  expect tab.texts(css(".numbers")) == ["1–2", "3–4", "5–6", "7"]

  await_status(tab, "Delivered to Ely")
  expect tab.texts(css(".delivery")) == ["PEACHES"]
  expect tab.texts(css(".tally")) == ["0 on the way, 1 delivered"]
  expect tab.texts(css(".story li"))[..5] == [
    "Ely opened “PEACHES”.",
    "Took off Saffron's wrapper.",
    "Took off Teal's wrapper.",
    "Dent read Teal's wrapper: to Ely.",
    "4 pieces rejoined in Dent.",
  ]
}

test "a waiting parcel's card follows a country that's drawn, undone, redone and erased" {
  set_time_limit(5m)
  tab = open_quiet("Open country")
  tab.click("Send")
  stroke(tab, [(1250.0, 540.0)])
  wait(1s)
  stroke(tab, [(350.0, 540.0)])
  await_status(tab, "Waiting for the road to Brill")

  tab.click("Country")
  stroke(tab, [(350.0, 540.0)])
  wait(1s)
  expect tab.texts(css(".address")) == ["Saffron to Brill", "HELLO THERE to Brill"]
  expect tab.texts(css(".story li"))[0] == "Put on Saffron's wrapper."
  for (button, thickness) in [("Undo", 11), ("Redo", 16)] {
    tab.click(button)
    wait(1s)
    expect tab.texts(css(".fit")) == ["Thickness {thickness}. The road takes 18."]
  }

  tab.click("Erase")
  stroke(tab, [(350.0, 470.0)])
  wait(1s)
  expect tab.texts(css(".address")) == ["HELLO THERE to Brill"]
  expect tab.texts(css(".parcel h2")) == ["Waiting for the road to Brill"]
}

test "a message that can't be sent says why" {
  set_time_limit(5m)
  tab = open_quiet("Open country")
  tab.click("Send")
  stroke(tab, [(350.0, 540.0), (800.0, 700.0)])
  expect tab.is_visible("A parcel goes from a town to a town.")
  tab.type("Message", "")
  stroke(tab, [(350.0, 540.0)])
  expect tab.is_visible("Write 1 to 12 letters, with no accents.")
  expect tab.texts(css(".tally")) == ["0 on the way, 0 delivered"]
}

test "undoing the choice of a map passes a parcel to the nearest towns, and makes up no story" {
  set_time_limit(5m)
  tab = open_quiet("The onion")
  tab.click("Pause")
  tab.click("Send")
  stroke(tab, [(130.0, 740.0), (1270.0, 760.0)])
  expect tab.texts(css(".story li")) == ["Posted in Ely."]

  // In Two empires, Cowes is the nearest to where the parcel is, and Nairn to where it was going.
  tab.click("Undo")
  expect tab.texts(css(".parcel h2")) == ["Being sorted in Cowes"]
  expect tab.texts(css(".address")) == ["HELLO THERE to Nairn"]
  expect tab.texts(css(".story li")) == ["Posted in a lost town."]
}

fn splits_in(tab: BrowserTab) -> List<Text> {
  tab.texts(css(".story li")).filter(line => line.starts_with("Split")).reversed()
}

test "a country that's drawn around the second piece is named in that piece's split" {
  set_time_limit(5m)
  tab = open_on_two_pieces()
  tab.click("Country")
  stroke(tab, [(550.0, 440.0), (727.0, 440.0), (727.0, 640.0), (550.0, 640.0)])
  tab.click("Play")
  await_status(tab, "Delivered to Brill")
  expect tab.is_visible("3 pieces rejoined in Brill.")
  expect not tab.is_visible("Put on Teal's wrapper.")
    and tab.is_visible("Put on Saffron's wrapper.")
  expect splits_in(tab) == [
    "Split “HELLO THERE”, wrapped by Saffron, since 16 won't fit in 12.",
    "Split “HERE”, wrapped by Teal and Saffron, since 14 won't fit in 12.",
  ]
}
