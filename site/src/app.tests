import test_tabs { css, open_tab }
import ./readback { marks }

with test_tabs

test "the page opens on a valley with a river" {
  tab = open_tab("/")
  expect tab.count(css(".ink-earth")) == 1 and tab.count(css(".ink-water")) == 1
}

test "each arch that's drawn has one keystone, with as many stones on its left as on its right" {
  tab = open_tab("/")
  (keystones, stones) = (marks(tab, "keystone"), marks(tab, "ring_stone"))
  expect keystones.size > 10

  // Stones are drawn an arch at a time, from left to right.
  var next = 0
  for keystone in keystones {
    side = stones[next..].find_where(stone => stone.middle() > keystone.middle())
      else panic("an arch has a right side")
    (first, last) = (stones[next], stones[next + 2 * side - 1])
    expect first.bottom == last.bottom
    expect (first.middle() + last.middle()).is_near(2.0 * keystone.middle(), 0.05)
    next += 2 * side
  }

  expect next == stones.size
}
