import test_tabs { css, wait }

import ../helpers { numbers, open_game, scene_tab }

with test_tabs

test "a rehearsal shows the marks and where the actors are going, and a take doesn't" {
  tab = open_game()
  tab.click("Rehearse")
  wait(13s)
  expect tab.texts(css(".mark")) == ["A1", "A2", "A3", "V1", "V2"]
  expect numbers(tab, ".first .mark:nth-child(3)", "transform")[0] == 436.0
  expect numbers(tab, ".second .destination circle", "cx") == [510.0]
  tab.click("Roll take 1")
  wait(15s)
  expect tab.count(css(".mark")) == 0 and tab.count(css(".destination")) == 0
}

test "a ring warns of the next speaker, and then shows how well they're caught" {
  tab = open_game()
  tab.click("Rehearse")
  wait(6400ms)
  expect tab.count(css(".cue.second")) == 1 and tab.count(css(".voice")) == 0
  wait(1s)
  expect tab.count(css(".cue")) == 0 and tab.count(css(".voice.lost")) == 1
  expect numbers(tab, ".voice", "cx")[0].is_near(numbers(tab, ".gown .head", "transform")[0], 0.01)
}

// The countdown runs from tick 137 up to 317, Rosa's line 2 from 258 up to 317, and Tomas starts at
// 360.
test "a pickup's countdown guides the player to the line that's rolled from" {
  tab = open_game(frames_a_second: 10)
  tab.click(scene_tab("The Evening Ferry"))
  tab.click("Roll from line 3")
  var rings = List<Int>(), rosa_lips = Set<Text?>(), tomas_lips = Set<Text?>()
  while tab.count(css(".slate")) == 1 {
    expect tab.has_text(css(".meters"), "cm from Tomas")
    expect tab.texts(css("li[aria-current=true] .count")) == ["3"]
    expect tab.count(css(".cue.second, .voice")) == 0
    rings.push(tab.count(css(".cue.first")))
    rosa_lips.add(tab.attribute(css(".sundress .mouth path"), "d"))
    tomas_lips.add(tab.attribute(css(".sailor .mouth path"), "d"))
    wait(100ms)
  }

  expect rings.size >= 29 and rings.last() == 1

  // They're still seen saying lines 1 and 2.
  expect rosa_lips.size > 5 and tomas_lips.size > 5
}

test "in a countdown, the cone has the reach of the line that's rolled from" {
  // Line 9 is whispered, and the countdown shows line 8 being called out.
  tab = open_game()
  tab.click(scene_tab("The Evening Ferry"))
  tab.click("Roll from line 9")
  wait(1500ms)
  expect tab.count(css(".slate")) == 1 and tab.count(css(".cone[d*='a44 44 ']")) == 1
}
