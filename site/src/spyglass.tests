// Zooming, and riding along.
import test_tabs { css, open_tab, wait }
import ./hand { draw, open_blank_plate, open_window, plate_with, start_drawing, surface }
import ./readback { caption, piers, tram_place }

with test_tabs

test "a stroke lands under the pointer when the plate is magnified" {
  tab = open_blank_plate()
  whole = tab.bounding_box(surface()).width
  tab.click("Zoom in")
  expect tab.bounding_box(surface()).width.is_near(2.0 * whole, 1.0)
  draw(tab, "Track", [(100, 60), (130, 60)])
  expect (piers(tab).min(), piers(tab).max()) == (100.0, 131.0)
}

test "the Look tool moves the view, and draws nothing" {
  tab = open_tab("/")
  tab.click("Zoom in")
  before = tab.bounding_box(surface())
  draw(tab, "Look", [(100, 60), (130, 60)])
  expect tab.bounding_box(surface()) != before and tab.is_disabled("Undo")
}

test "a double click zooms with the Look tool, but not with a brush" {
  tab = open_tab("/")
  whole = tab.bounding_box(surface())
  tab.click("River")
  tab.double_click(surface())
  expect tab.bounding_box(surface()) == whole
  tab.click("Look")
  tab.double_click(surface())
  expect tab.bounding_box(surface()).width > whole.width
}

test "a ride keeps the tram in the middle, and ends when a brush is picked up" {
  tab = open_tab("/")
  tab.set_frame_rate(4)
  whole = tab.bounding_box(surface())
  tab.click("Ride along")
  wait(7s)
  close = tab.bounding_box(surface())
  expect close.width.is_near(3.0 * whole.width, 1.0)
  expect (close.x + close.width * tram_place(tab).0 / 240.0).is_near(
    whole.x + whole.width / 2.0,
    2.0,
  )
  tab.click("Track")
  expect tab.bounding_box(surface()) == whole and tab.is_visible("Ride along")
}

test "a ride shows nothing beyond the plate, and Show all ends it" {
  tab = open_tab("/")
  whole = tab.bounding_box(surface())
  tab.click("Ride along")
  wait(100ms)
  expect tab.bounding_box(surface()).x.is_near(whole.x, 0.5)
  tab.click("Show all")
  wait(100ms)
  expect tab.bounding_box(surface()) == whole and tab.is_visible("Ride along")
}

test "after a split, a ride follows the right piece, which has the higher number" {
  set_time_limit(120s)
  tab = open_tab("/")
  tab.click("Stop the tram")
  draw(tab, "Cut", [(100, 81), (125, 83)])
  tab.set_frame_rate(4)
  frame = tab.bounding_box(css(".frame"))
  tab.click("Ride along")
  wait(1s)
  followed = tab.bounding_boxes(css(".tram"))[1]
  expect (followed.x + followed.width / 2.0).is_near(frame.x + frame.width / 2.0, 10.0)
}

test "a ride ends when Undo takes its line away" {
  set_time_limit(120s)
  tab = plate_with([(0, 239, 60)])
  whole = tab.bounding_box(surface())
  tab.click("Ride along")
  wait(1s)
  expect tab.bounding_box(surface()).width.is_near(3.0 * whole.width, 1.0)
  tab.click("Undo")
  expect tab.bounding_box(surface()) == whole and tab.is_disabled("Ride along")
  expect tab.texts(css(".tools [aria-pressed=true]")) == ["Track"]
  expect caption(tab) == "A valley that is waiting for its railway"
}

test "a ride that's started in the middle of a drag drops the stroke, and goes ahead" {
  set_time_limit(120s)
  tab = open_window(1400, 900)
  whole = tab.bounding_box(surface())
  start_drawing(tab, "Track", [(100, 60), (130, 60)])
  tab.press_in("Ride along", "enter")
  wait(1s)
  expect tab.count(css(".pencil")) == 0 and tab.is_visible("Step off")
  expect tab.bounding_box(surface()).width.is_near(3.0 * whole.width, 1.0)
}
