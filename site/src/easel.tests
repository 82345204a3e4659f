// The plate keeps its place and size while a brush is down.
import random
import test_tabs { BoundingBox, BrowserTab, css, wait }
import ./hand {
  drag_slowly, draw, move_to, open_plate, open_window, saved_lines, scroll_to_bottom, start_drawing,
  surface,
}
import ./readback { caption }

with test_tabs

test "a level drag on a tablet that's scrolled down lays a level track" {
  set_time_limit(120s)
  tab = open_window(820, 1180, has_touch: true)
  scroll_to_bottom(tab)
  expect tab.bounding_box(css("html")).y < -100.0
  is_still = drag_slowly(tab, (15, 60), (225, 60), is_finger: true)
  expect saved_lines(tab) == [(15, 225, 60, 60)] and is_still
}

test "Rub out takes only the line that it's dragged along, on a page that's scrolled down" {
  set_time_limit(120s)
  tab = open_window(1920, 1080)
  open_plate(tab, "Through the peaks")
  draw(tab, "Track", [(0, 30), (239, 30)])
  draw(tab, "Track", [(100, 50), (150, 50)])
  upper = saved_lines(tab)[1]
  tab.click("Rub out")
  scroll_to_bottom(tab)
  is_still = drag_slowly(tab, (110, 30), (140, 30))
  expect saved_lines(tab) == [upper] and is_still
}

// A test's scrollbars take no room, but a real one comes or goes with the page's height. So the
// page's box has to stay as well as the plate's.
fn layout(tab: BrowserTab) -> (BoundingBox, BoundingBox) {
  (tab.bounding_box(surface()), tab.bounding_box(css("html")))
}

test "no brush moves the plate or the foot of the page, in any window, however far it's scrolled" {
  set_time_limit(240s)
  (width, height) = each((320, 568), (390, 800), (740, 360), (820, 1180), (960, 1100), (1920, 1080))
  tab = open_window(width, height)
  open_plate(tab, "Through the peaks")
  var rng = random.new(u64(width))
  for tool in ["Ground", "River", "Track", "Alter", "Cut", "Rub out"] {
    tab.click(tool)

    // The stroke starts on the sample's line, which has to be in the window.
    tab.scroll_by(css(".hint"), 0.0, -5000.0)
    plate = tab.bounding_box(surface())
    tab.scroll_by(css(".hint"), 0.0, rng.float() * (plate.y + 0.5 * plate.height))
    move_to(tab, (30, 55))
    before = layout(tab)
    tab.pointer_down()
    for column in [60, 130, 220] {
      move_to(tab, (column, 20 + rng.below(40)))
      wait(50ms)
      expect layout(tab) == before
    }

    tab.press("escape")
    tab.pointer_up()
  }
}

test "the keyboard's brush doesn't move the plate either, and the works grow behind it" {
  set_time_limit(120s)
  tab = open_window(820, 1180)
  tab.focus(surface())
  scroll_to_bottom(tab)
  before = layout(tab)
  for key in ["space", "right", "right", "right"] {
    tab.press(key)
    wait(50ms)
    expect layout(tab) == before
  }

  expect caption(tab).contains("16 meters")
  tab.press("space")
  expect layout(tab).1.height < before.1.height
}

test "nothing else that a hand does moves the plate, until the brush is lifted" {
  set_time_limit(240s)
  tab = open_window(1280, 800)
  tab.click("Zoom in")
  tab.scroll_by(css(".hint"), 0.0, 60.0)
  start_drawing(tab, "Track", [(100, 60), (130, 60)])
  before = layout(tab)
  for key in [
    "left", "up", "down", "space", "pagedown", "pageup", "home", "end", "+", "-", "0", "tab",
    "shift+tab",
  ] {
    tab.press(key)
    wait(300ms)
    expect layout(tab) == before
  }

  for button in ["Zoom in", "Show all"] {
    tab.fire_event(button, "click")
    wait(300ms)
    expect layout(tab) == before
  }

  // With Ctrl held, the wheel would zoom.
  tab.scroll_by(surface(), 0.0, 50.0)
  tab.key_down("ctrl")
  tab.scroll_by(surface(), 0.0, -50.0)
  tab.key_up("ctrl")
  wait(300ms)
  expect layout(tab) == before
  tab.pointer_up()
  expect saved_lines(tab).size == 1 and layout(tab).0 == before.0
  tab.scroll_by(css(".hint"), 0.0, -50.0)
  tab.click("Zoom in")
  expect layout(tab).1.y > before.1.y and layout(tab).0.width > before.0.width
}

test "a drag is dropped if a change of window moves the plate, and not otherwise" {
  set_time_limit(120s)
  tab = open_window(390, 800)
  start_drawing(tab, "Track", [(100, 60), (130, 60)])
  tab.resize(390, 740)
  expect tab.count(css(".pencil")) == 1
  tab.resize(740, 390)
  tab.pointer_up()
  expect tab.count(css(".pencil")) == 0 and tab.is_disabled("Undo")
}
