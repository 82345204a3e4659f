import test_tabs { css, open_tab }

with test_tabs

test "the page opens on a valley with a river" {
  tab = open_tab("/")
  expect tab.count(css(".ink-earth")) == 1 and tab.count(css(".ink-water")) == 1
}
