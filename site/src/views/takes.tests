import test_tabs { BrowserTab, css, wait }

import ../helpers { choose_edit, microphone, open_game, playhead, roll_at, scene_tab }

with test_tabs

// Each take is cut after its first line, and only the first is in the frame.
fn shoot_two_takes() -> BrowserTab {
  tab = open_game()
  for (number, y) in [(1, 160.0), (2, 100.0)] {
    tab.click("Roll take {number}")
    helpers.point(tab, 300.0, y)
    wait(8s)
    tab.click("Cut")
  }

  tab
}

fn chosen(tab: BrowserTab) -> List<Text> { tab.texts(css(".takes [aria-pressed=true]")) }

test "every take is listed, and the one that's chosen plays with its own grades and dips" {
  set_time_limit(120s)
  tab = shoot_two_takes()
  expect tab.texts(css(".takes button"))
    == ["The edit 1 of 8 lines", "Take 2 Cut short", "Take 1 Spoiled"]
  wait(2s)
  expect chosen(tab) == ["Take 2 Cut short"] and tab.is_visible("Pause")
  expect microphone(tab).1 == 100 and tab.count(css(".dip, .dips button")) == 0
  second = tab.texts(css(".grade"))

  tab.click("Take 1 Spoiled")
  wait(1200ms)
  expect chosen(tab) == ["Take 1 Spoiled"] and tab.texts(css(".timecode")) == ["0:01 / 0:35"]
  expect microphone(tab).1 == 160 and tab.texts(css(".alarm-tag")) == ["Boom in shot"]
  expect tab.texts(css(".dips button")) == ["Boom 0:00"] and tab.texts(css(".grade")) != second
  expect tab.has_text(css(".score"), "Take 1 ·") and tab.is_enabled("Roll take 3")

  tab.click("Take 2 Cut short")
  expect tab.texts(css(".grade")) == second
}

test "no take can be chosen while shooting, and each scene keeps its own until a reload" {
  set_time_limit(120s)
  tab = shoot_two_takes()
  tab.click("Roll take 3")
  expect tab.is_disabled("Take 1 Spoiled")
  wait(4s)
  expect tab.count(css(".takes button:enabled")) == 0 and chosen(tab) == []
  tab.click("Cut")
  tab.click(scene_tab("The Last Train"))
  expect tab.count(css(".takes button")) == 0
  tab.click(scene_tab("The Terrace"))
  expect tab.is_enabled("Take 1 Spoiled") and chosen(tab) == ["Take 3 Cut short"]
  tab.reload()
  expect tab.count(css(".takes button")) == 0 and tab.is_enabled("Roll take 1")
}

test "a countdown that's started during \"Cut!\" and then canceled leads back to that take" {
  tab = open_game()
  roll_at(tab, 1, 300.0, 160.0)
  wait(5s)
  tab.click("Cut")
  expect tab.is_visible("Cut!") and tab.is_disabled("Play")
  expect tab.is_disabled(css(".dips button", text: "Boom 0:00"))
  tab.press("r")
  expect tab.texts(css(".board > *")) == ["The Terrace", "Take 2", "3"]
  tab.press("escape")
  wait(2s)
  expect tab.texts(css(".takes button")) == ["The edit 0 of 8 lines", "Take 1 Spoiled"]
  expect chosen(tab) == ["Take 1 Spoiled"] and playhead(tab) == 0
  expect tab.is_enabled("Play") and tab.is_enabled("Roll take 2")
}

test "a scene that's left keeps its edit chosen and wound back, and follows the switch" {
  set_time_limit(120s)
  tab = open_game()
  roll_at(tab, 7, 470.0, 115.0)
  wait(14s)
  choose_edit(tab)
  wait(10s)
  tab.click(scene_tab("The Last Train"))
  tab.press("s")
  tab.click(scene_tab("The Terrace"))
  wait(1s)
  expect chosen(tab) == ["The edit 2 of 8 lines"]
  expect playhead(tab) == 0 and tab.is_visible("Scene missing")
  tab.click("Play")
  expect playhead(tab) == 81 and tab.is_visible("Pause")
}
