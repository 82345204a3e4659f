// Two fingers on the plate, with a brush in hand.
import random
import test_tabs { BrowserTab, css, open_blank_tab, wait }
import ./hand { move_to, open_window, saved_lines, start_drawing, surface }
import ./readback { caption, piers }

with test_tabs

const advice = "Choose Look to pinch and zoom."

// The fingers are 60 m up, and this many meters along.
fn land(tab: BrowserTab, finger: Int, along: F64) {
  tab.finger_down(surface(), 100.0 * along + 50.0, 7500.0, finger: finger)
}

fn slide(tab: BrowserTab, finger: Int, along: F64) {
  tab.finger_move(surface(), 100.0 * along + 50.0, 7500.0, finger: finger)
}

fn is_untouched(tab: BrowserTab) -> Bool {
  tab.stored(:local, "scene") is none and tab.is_disabled("Undo") and tab.count(css(".pencil")) == 0
}

test "a pinch leaves the sample as it was, and says how to zoom" {
  set_time_limit(120s)
  tab = open_window(390, 800, has_touch: true)
  sample = caption(tab)
  land(tab, 1, 100.0)
  land(tab, 2, 140.0)
  slide(tab, 1, 60.0)
  slide(tab, 2, 180.0)
  for finger in [1, 2] { tab.finger_up(finger: finger) }
  expect is_untouched(tab) and caption(tab) == sample
  expect tab.is_visible(advice)
}

test "a second finger that lands once a stroke is under way is ignored" {
  set_time_limit(120s)
  tab = open_window(390, 800, has_touch: true)
  land(tab, 1, 100.0)
  slide(tab, 1, 60.0)
  land(tab, 2, 140.0)
  slide(tab, 2, 180.0)
  for finger in [1, 2] { tab.finger_up(finger: finger) }
  expect saved_lines(tab) == [(60, 100, 60, 60)] and not tab.is_visible(advice)
}

test "a second finger doesn't disturb a stroke, and a canceled touch leaves nothing" {
  tab = open_blank_tab()
  tab.add_touch_screen()
  tab.visit("/")
  before = piers(tab)
  tab.finger_down(surface(), 4050.0, 2000.0)
  tab.finger_move(surface(), 8050.0, 2000.0)
  tab.finger_down(surface(), 15000.0, 2000.0, finger: 2)
  tab.finger_move(surface(), 17000.0, 2000.0, finger: 2)
  tab.finger_up(finger: 2)
  wait(50ms)
  expect (piers(tab).min(), piers(tab).max()) == (40.0, 81.0)
  tab.cancel_touch()
  expect piers(tab) == before and tab.is_disabled("Undo")
}

test "no brush changes anything during a pinch, whichever fingers come and go" {
  set_time_limit(240s)
  tab = open_window(390, 800, has_touch: true)
  var rng = random.new(5)
  for tool in ["Ground", "River", "Track", "Alter", "Cut", "Rub out"] {
    tab.click(tool)

    // The first finger is on the sample's line, where every brush has something to change.
    tab.finger_down(surface(), 10050.0, 5400.0)
    land(tab, 2, 140.0)
    var down: List<Int> = [1, 2]
    for _ in 0..8 {
      finger = 1 + rng.below(3)
      along = 20.0 + 200.0 * rng.float()
      if not down.has(finger) {
        land(tab, finger, along)
        down.push(finger)
      } else if down.size > 1 and rng.below(2) == 0 {
        tab.finger_up(finger: finger)
        down.retain(other => other != finger)
      } else {
        slide(tab, finger, along)
      }

      expect is_untouched(tab)
    }

    if tool == "Cut" {
      tab.cancel_touch()
    } else {
      for finger in down { tab.finger_up(finger: finger) }
    }

    expect is_untouched(tab)
  }

  // Once they've all been lifted, a finger draws again.
  tab.click("Track")
  land(tab, 2, 100.0)
  slide(tab, 2, 60.0)
  tab.finger_up(finger: 2)
  expect saved_lines(tab) == [(60, 100, 60, 60)]
}

// The first finger goes this many pixels across and down, and may come back.
test "it's a pinch just if the first finger has never been 20 pixels from where it landed" {
  set_time_limit(120s)
  tab = open_window(390, 800, has_touch: true)
  (across, down, is_pinch) =
    each((19.0, 0.0, true), (13.0, -13.0, true), (0.0, 21.0, false), (-15.0, 15.0, false))
  tab.finger_down(css(".plate"), 100.0, 100.0)
  tab.finger_move(css(".plate"), 100.0 + across, 100.0 + down)
  if each(false, true) { tab.finger_move(css(".plate"), 100.0, 100.0) }
  land(tab, 2, 140.0)
  expect tab.is_visible(advice) == is_pinch and is_untouched(tab) == is_pinch
}

test "a finger doesn't drop the mouse's stroke" {
  set_time_limit(120s)
  tab = open_window(390, 800, has_touch: true)
  start_drawing(tab, "Track", [(100, 60)])
  land(tab, 1, 140.0)
  tab.finger_up()
  move_to(tab, (60, 60))
  tab.pointer_up()
  expect saved_lines(tab) == [(60, 100, 60, 60)] and not tab.is_visible(advice)
}
