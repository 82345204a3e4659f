// The page as a whole. Each of its subjects has a file of tests beside this one.
import test_tabs { css, open_tab }

with test_tabs

test "the page opens on a valley with a river" {
  tab = open_tab("/")
  expect tab.count(css(".ink-earth")) == 1 and tab.count(css(".ink-water")) == 1
}

test "clicking at random breaks nothing" {
  set_time_limit(120s)
  tab = open_tab("/")
  tab.set_frame_rate(2)
  tab.run_random_steps(60)
}
