// The plate keeps its place and size while a brush is down.
import test_tabs { css }
import ./hand { drag_slowly, draw, open_plate, open_window, saved_lines, scroll_to_bottom }

with test_tabs

test "a level drag on a tablet that's scrolled down lays a level track" {
  set_time_limit(120s)
  tab = open_window(820, 1180, has_touch: true)
  scroll_to_bottom(tab)
  expect tab.bounding_box(css("html")).y < -100.0
  is_still = drag_slowly(tab, (15, 60), (225, 60), is_finger: true)
  expect saved_lines(tab) == [(15, 225, 60, 60)] and is_still
}

test "Rub out takes only the line that it's dragged along, on a page that's scrolled down" {
  set_time_limit(120s)
  tab = open_window(1920, 1080)
  open_plate(tab, "Through the peaks")
  draw(tab, "Track", [(0, 30), (239, 30)])
  draw(tab, "Track", [(100, 50), (150, 50)])
  upper = saved_lines(tab)[1]
  tab.click("Rub out")
  scroll_to_bottom(tab)
  is_still = drag_slowly(tab, (110, 30), (140, 30))
  expect saved_lines(tab) == [upper] and is_still
}
