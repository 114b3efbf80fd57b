// The edit, as the page shows it.
import test_tabs { BrowserTab, css, wait }

import ../helpers { choose_edit, microphone, open_game, roll_at }

with test_tabs

fn numbers_in(tab: BrowserTab, selector: Str) -> List<Int> {
  tab.texts(css(selector)).filter_map(text => (text.cut(' ').1 else "").to_int())
}

fn verdict(tab: BrowserTab) -> List<Text> { tab.texts(css(".verdict h2, .score")) }

// Where the microphone is drawn at a tick of the playback.
fn microphone_at(tab: BrowserTab, tick: Int) -> (Int, Int, Int) {
  tab.type("Playback position", "{tick}")
  microphone(tab)
}

test "six takes are cut together, each passage with its own take's picture" {
  set_time_limit(300s)
  tab = open_game(frames_a_second: 4)
  roll_at(tab, 1, 350.0, 105.0)
  wait(39s)
  roll_at(tab, 1, 385.0, 105.0, flips: true)
  wait(39s)
  expect numbers_in(tab, ".grade") == [12, 83, 24, 43, 65, 37, 56, 33]
  choose_edit(tab)
  expect verdict(tab) == ["Clean, but unusable", "The edit · sound 60 out of 100"]
  expect numbers_in(tab, ".source") == [1, 2, 1, 2, 2, 2, 2, 2]
  tab.click("Take 1 Clean, but unusable")
  expect numbers_in(tab, ".grade") == [80, 22, 87, 5, 34, 6, 6, 5]
    and tab.count(css(".source")) == 0
  expect microphone_at(tab, 400) == (350, 105, -30)

  roll_at(tab, 1, 470.0, 120.0)
  wait(39s)
  expect tab.texts(css(".dips button")) == ["Boom 0:14"]
  choose_edit(tab)
  expect numbers_in(tab, ".grade") == [80, 83, 87, 43, 65, 100, 56, 88]
  expect verdict(tab)[1] == "The edit · sound 75 out of 100"
  expect microphone_at(tab, 900) == (385, 105, 30)
  expect tab.count(css(".dip, .dips button, .alarm-tag")) == 0

  roll_at(tab, 4, 470.0, 115.0)
  wait(7250ms)
  tab.click("Cut")
  choose_edit(tab)
  expect verdict(tab) == ["Usable", "The edit · sound 78 out of 100"]

  roll_at(tab, 7, 470.0, 115.0, flips: true)
  wait(14s)
  expect numbers_in(tab, ".grade") == [0, 0, 0, 0, 0, 0, 95, 40]
  roll_at(tab, 1, 350.0, 105.0)
  wait(39s)
  choose_edit(tab)
  expect verdict(tab) == ["Usable", "The edit · sound 83 out of 100"]
  expect tab.name_of(css(".verdict .headline .stars")) == "1 of 3 stars"
  expect numbers_in(tab, ".source") == [1, 2, 1, 4, 2, 3, 5, 3]
  expect tab.texts(css("li:nth-child(4) :is(.source, .fault, .grade, .word.lost)"))
    == ["Take 4", "off mic", "Clear 68", "Must", "you", "find"]
  expect tab.count(css(".caught:not([d=''])")) == 8

  tab.click("Pause")
  expect [250, 260, 730, 1480, 1490].map(tick => microphone_at(tab, tick))
    == [(350, 105, -30), (385, 105, 30), (470, 115, 30), (470, 120, 30), (470, 115, -30)]

  // Take 2 is the best take, and watching the edit hasn't lent it a star.
  expect tab.texts(css(".best-edit")) == ["Best edit: 1 star, sound 83"]
  tab.reload()
  expect tab.count(css(".takes button")) == 0 and tab.count(css(".earned")) == 0
  expect tab.texts(css(".best-edit")) == ["Best edit: 1 star, sound 83"]
  expect tab.stored(:local, "bests") == `{"scenes":{"terrace":{"stars":0,"score":44}}}`
}

test "a passage with no clean take plays as a card" {
  set_time_limit(120s)
  tab = open_game(frames_a_second: 4)
  roll_at(tab, 1, 470.0, 120.0, flips: true)
  wait(39s)
  tab.click("The edit 6 of 8 lines")
  expect verdict(tab) == ["6 of 8 lines", "The edit"] and tab.count(css(".verdict .stars")) == 0
  expect tab.texts(css("li:is(:nth-child(4), :nth-child(5)) :is(.source, .fault, .grade)"))
    == ["no clean take", "Lost 0", "no clean take", "Lost 0"]

  expect tab.stored(:local, "best-edits") is none and tab.count(css(".best-edit")) == 0

  // It plays on into the card, which leaves the stage and the meters their size.
  tab.type("Playback position", "720")
  boxes = [tab.bounding_box(css("#stage")), tab.bounding_box(css(".meters"))]
  expect not tab.is_visible("Scene missing")
  wait(3s)
  expect tab.is_visible("Scene missing")
    and tab.count(css(".microphone, .caption, .alarm-tag")) == 0
  expect tab.texts(css(".meter small")) == List.filled(3, "no sound")
  expect [tab.bounding_box(css("#stage")), tab.bounding_box(css(".meters"))] == boxes
  tab.click("Pause")
  for (tick, is_missing) in [(730, true), (1220, true), (1230, false)] {
    tab.type("Playback position", "{tick}")
    expect tab.is_visible("Scene missing") == is_missing
  }

  tab.type("Playback position", "2000")
  tab.click("Play")
  wait(3s)
  expect tab.texts(css(".timecode")) == ["0:35 / 0:35"] and tab.is_visible("Play")
}

test "a countdown and a rehearsal count for nothing, and nor does part of a passage" {
  set_time_limit(120s)
  tab = open_game()
  roll_at(tab, 8, 470.0, 150.0)
  wait(1400ms)
  expect tab.texts(css(".viewfinder text")) == ["Boom in shot"]
  helpers.point(tab, 470.0, 100.0)
  wait(7s)
  tab.click("Cut")
  expect tab.texts(css(".takes button")) == ["The edit 0 of 8 lines", "Take 1 Pickup"]
  before = tab.texts(css(".takes, .verdict, .script li"))
  expect numbers_in(tab, ".grade")[7] > 0

  tab.click("Rehearse from line 8")
  helpers.point(tab, 470.0, 150.0)
  wait(9s)
  expect tab.texts(css(".takes, .verdict, .script li")) == before
}
