// Two fingers on the plate, with a brush in hand.
import test_tabs { BrowserTab, css }
import ./hand { open_window, saved_lines, surface }

with test_tabs

const advice = "Choose Look to pinch and zoom."

// The fingers are 60 m up, and this many meters along.
fn land(tab: BrowserTab, finger: Int, along: F64) {
  tab.finger_down(surface(), 100.0 * along + 50.0, 7500.0, finger: finger)
}

fn slide(tab: BrowserTab, finger: Int, along: F64) {
  tab.finger_move(surface(), 100.0 * along + 50.0, 7500.0, finger: finger)
}

fn is_untouched(tab: BrowserTab) -> Bool {
  tab.stored(:local, "scene") is none and tab.is_disabled("Undo") and tab.count(css(".pencil")) == 0
}

test "a pinch leaves the sample as it was, and says how to zoom" {
  set_time_limit(120s)
  tab = open_window(390, 800, has_touch: true)
  sample = tab.texts(css("figcaption"))
  land(tab, 1, 100.0)
  land(tab, 2, 140.0)
  slide(tab, 1, 60.0)
  slide(tab, 2, 180.0)
  for finger in [1, 2] { tab.finger_up(finger: finger) }
  expect is_untouched(tab) and tab.texts(css("figcaption")) == sample
  expect tab.is_visible(advice)
}

test "a second finger that lands once a stroke is under way is ignored" {
  set_time_limit(120s)
  tab = open_window(390, 800, has_touch: true)
  land(tab, 1, 100.0)
  slide(tab, 1, 60.0)
  land(tab, 2, 140.0)
  slide(tab, 2, 180.0)
  for finger in [1, 2] { tab.finger_up(finger: finger) }
  expect saved_lines(tab) == [(60, 100, 60, 60)] and not tab.is_visible(advice)
}
