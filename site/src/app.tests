// The page as a whole. Each of its subjects has a file of tests beside this one.
import test_tabs { css, open_tab }
import ./hand { open_blank_plate }
import ./readback { caption }

with test_tabs

test "the page opens on a valley with a river" {
  tab = open_tab("/")
  expect tab.count(css(".ink-earth")) == 1 and tab.count(css(".ink-water")) == 1
}

test "README.md's example comes out as it says" {
  set_time_limit(120s)
  tab = open_blank_plate()
  tab.click("Track")
  for _ in 0..6 { tab.press("tab") }
  tab.press("space")
  for _ in 0..12 { tab.press("right") }
  tab.press("space")
  expect caption(tab) == "61 meters of tramway, with 12 arches in 4 tiers"
  for key in ["r", "space", "left", "left", "left", "left", "left", "space"] { tab.press(key) }
  expect caption(tab) == "61 meters of tramway, with 8 arches in 4 tiers and 1 iron girder"
}

test "clicking at random breaks nothing" {
  set_time_limit(120s)
  tab = open_tab("/")
  tab.set_frame_rate(2)
  tab.run_random_steps(60)
}
