// The trams that try the lines.
import test_tabs { open_blank_tab, wait }
import ./hand { draw, open_blank_plate }
import ./readback { tram_place }

with test_tabs

test "a tram climbs a new line from its lower end, and can be stopped" {
  tab = open_blank_plate()
  tab.set_frame_rate(5)
  wait(1s)
  draw(tab, "Track", [(40, 60), (140, 40)])
  expect tram_place(tab).0.is_near(136.0, 0.5)
  wait(5s)
  tab.click("Stop the tram")
  (x, y) = tram_place(tab)
  expect 85.0 < x < 100.0 and y.is_near(60.0 - (x - 40.5) / 5.0, 0.02)
  wait(2s)
  expect tram_place(tab) == (x, y)
  tab.click("Run the tram")
  wait(1s)
  expect tram_place(tab).0 < x - 5.0
}

test "the tram waits in view for someone who has asked for less motion" {
  tab = open_blank_tab()
  tab.set_reduced_motion(true)
  tab.visit("/")
  before = tram_place(tab)
  wait(2s)
  expect tram_place(tab) == before and 50.0 < before.0 < 190.0
}
