import test_tabs { css, open_tab, wait }

test "both actors are drawn, and they move" with test_tabs {
  tab = open_tab("/")
  expect tab.count(css(".figure")) == 2
  before = tab.attribute(css(".tuxedo .head"), "transform")
  wait(3s)
  expect tab.attribute(css(".tuxedo .head"), "transform") != before
}
