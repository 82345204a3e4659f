// Zooming, and riding along.
import test_tabs { css, wait }
import ./hand { open_window, plate_with, start_drawing, surface }
import ./readback { caption }

with test_tabs

test "a ride ends when Undo takes its line away" {
  set_time_limit(120s)
  tab = plate_with([(0, 239, 60)])
  whole = tab.bounding_box(surface())
  tab.click("Ride along")
  wait(1s)
  expect tab.bounding_box(surface()).width.is_near(3.0 * whole.width, 1.0)
  tab.click("Undo")
  expect tab.bounding_box(surface()) == whole and tab.is_disabled("Ride along")
  expect tab.texts(css(".tools [aria-pressed=true]")) == ["Track"]
  expect caption(tab) == "A valley that is waiting for its railway"
}

test "a ride that's started in the middle of a drag drops the stroke, and goes ahead" {
  set_time_limit(120s)
  tab = open_window(1400, 900)
  whole = tab.bounding_box(surface())
  start_drawing(tab, "Track", [(100, 60), (130, 60)])
  tab.press_in("Ride along", "enter")
  wait(1s)
  expect tab.count(css(".pencil")) == 0 and tab.is_visible("Step off")
  expect tab.bounding_box(surface()).width.is_near(3.0 * whole.width, 1.0)
}
