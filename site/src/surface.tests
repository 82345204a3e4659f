// What the pointer draws when it leaves the frame.
import test_tabs { BrowserTab }
import ./hand { draw, open_plate, open_window, saved_lines }

with test_tabs

// A blank plate, with a track drawn for each first column, last column and height.
fn plate_with(lines: [(Int, Int, Int)]) -> BrowserTab {
  tab = open_window(1400, 900)
  open_plate(tab, "A blank plate")
  for (first, last, height) in lines { draw(tab, "Track", [(first, height), (last, height)]) }
  tab
}

// The frame shows from 60 to 180 m, and 43 m is 155 pixels past it.
test "Rub out spares a line that's out of sight on a magnified plate" {
  set_time_limit(120s)
  tab = plate_with([(0, 40, 60), (70, 170, 60)])
  tab.click("Zoom in")
  draw(tab, "Rub out", [(100, 60), (43, 60)])
  expect saved_lines(tab) == [(0, 40, 60, 60)]
}

test "Rub out spares a line that the pointer went round, outside the frame" {
  set_time_limit(120s)
  tab = plate_with([(0, 100, 30), (0, 100, 90)])
  var path: List<(Int, Int)> = [(50, 30), (-10, 30), (-30, 95)]
  if each(false, true) { path.push((20, 110)) }
  draw(tab, "Rub out", path)
  expect saved_lines(tab) == [(0, 100, 90, 90)]
}

test "Rub out reaches only 3 m from a pointer at the very top of the plate" {
  set_time_limit(120s)
  tab = plate_with([(40, 60, 127)])
  draw(tab, "Rub out", [(50, 133)])
  expect saved_lines(tab) == [(40, 60, 127, 127)]
  draw(tab, "Rub out", [(50, 129)])
  expect saved_lines(tab).is_empty()
}
