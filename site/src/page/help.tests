import test_tabs { css }
import ./driver { open_quiet }

with test_tabs

test "keys pick tools, undo and open the help, but not while a message is being typed" {
  set_time_limit(5m)
  tab = open_quiet("Open country")
  tab.press("ctrl+z")
  expect tab.count(css(".town")) == 15
  tab.press("s")
  tab.press_in("Message", "e")
  expect tab.texts(css(".tool[aria-pressed=true]")) == ["Send"]
  tab.click("Look")
  tab.press("d")
  expect tab.texts(css(".tool[aria-pressed=true]")) == ["Drop"]
  tab.press("?")
  expect tab.has_text(css("dialog"), "A letter is 1 thick, and a wrapper is 5.")
  expect tab.has_text(css("dialog"), "numbered by its letters' places in the message")
  expect tab.has_text(css("dialog"), "sends a copy, which is retransmission.")
  expect tab.has_text(css("dialog"), "Put back takes back your latest drop.")
}
