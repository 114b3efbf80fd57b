import test_tabs { css, open_tab, wait }

test "both actors are drawn, and they move" with test_tabs {
  tab = open_tab("/")
  expect tab.count(css(".figure:not(.crew)")) == 2
  before = tab.attribute(css(".tuxedo .head"), "transform")
  wait(3s)
  expect tab.attribute(css(".tuxedo .head"), "transform") != before
}

test "the microphone follows the pointer" with test_tabs {
  tab = open_tab("/")
  tab.point_at(css("svg"), 400.0, 100.0)
  wait(6s)
  expect (tab.attribute(css(".microphone"), "transform") else "").starts_with("translate(400 100)")
}
