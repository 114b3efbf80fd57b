import test_tabs { css, wait }

import ../helpers { numbers, open_game }

with test_tabs

test "a rehearsal shows the marks and where the actors are going, and a take doesn't" {
  tab = open_game()
  tab.click("Rehearse")
  wait(13s)
  expect tab.texts(css(".mark")) == ["A1", "A2", "A3", "V1", "V2"]
  expect numbers(tab, ".first .mark:nth-child(3)", "transform")[0] == 436.0
  expect numbers(tab, ".second .destination circle", "cx") == [510.0]
  tab.click("Roll take 1")
  wait(15s)
  expect tab.count(css(".mark")) == 0 and tab.count(css(".destination")) == 0
}

test "a ring warns of the next speaker, and then shows how well they're caught" {
  tab = open_game()
  tab.click("Rehearse")
  wait(6400ms)
  expect tab.count(css(".cue.second")) == 1 and tab.count(css(".voice")) == 0
  wait(1s)
  expect tab.count(css(".cue")) == 0 and tab.count(css(".voice.lost")) == 1
  expect numbers(tab, ".voice", "cx")[0].is_near(numbers(tab, ".gown .head", "transform")[0], 0.01)
}
