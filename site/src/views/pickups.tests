import test_tabs { css, wait }

import ../helpers { is_on_screen, open_game, open_phone, playhead, roll_at, scene_tab }

with test_tabs

test "a pickup counts down to its passage, and plays back from there with no score" {
  set_time_limit(120s)
  tab = open_game()
  tab.click("Roll from line 4")
  helpers.point(tab, 470.0, 115.0)
  tab.press("f")
  wait(1500ms)
  expect tab.texts(css(".board > *")) == ["The Terrace", "Take 1", "2"]
  expect tab.texts(css(".timecode")) == ["0:10 / 0:35"] and tab.count(css(".grade")) == 0
  expect tab.is_disabled("Roll from line 1") and tab.is_disabled("Rehearse from line 1")
  wait(2s)
  expect tab.is_visible("Action!")
  wait(4s)
  expect tab.texts(css(".grade")) == ["Lost 0", "Lost 0", "Lost 0", "Clear 68"]
  tab.click("Cut")
  expect tab.texts(css(".verdict h2")) == ["Pickup"] and tab.count(css(".verdict .stars")) == 0
  expect tab.texts(css(".score")) == ["Take 1 · from line 4"] and tab.is_enabled("Take 1 Pickup")
  faults = tab.texts(css(".fault"))
  expect faults[..3] == List.filled(3, "not in this take")
  expect faults[4..] == List.filled(4, "cut before its end") and tab.count(css(".grade")) == 8

  // Vera starts her line behind the microphone, and walks into its path.
  expect tab.texts(css("li:nth-child(4) .word.lost")) == ["Must", "you", "find"]

  // Only that line was caught, and its first syllable's middle is at tick 823.
  expect tab.count(css(".caught:not([d=''])")) == 1 and tab.count(css(".caught[d^='M823 ']")) == 1
  wait(2s)
  expect tab.texts(css(".timecode")) == ["0:12 / 0:35"]
  tab.click("Pause")
  tab.type("Playback position", "0")
  expect tab.attribute(css(".playhead"), "d") == "M727-100v200"
}

test "a pickup is never a best take, and a spoiled one has no score either" {
  set_time_limit(120s)
  tab = open_game()
  tab.click("Roll from line 8")
  wait(11s)
  expect tab.texts(css(".verdict h2")) == ["Pickup"] and tab.is_disabled("Cut")
  expect not (tab.stored(:local, "bests") else "").contains("terrace")

  tab.click("Roll from line 8")
  helpers.point(tab, 470.0, 170.0)
  wait(4s)
  tab.click("Cut")
  expect tab.texts(css(".verdict h2, .score, .dips button"))
    == ["Spoiled", "Take 2 · from line 8", "Boom 0:27"]
}

test "a dip's run-up starts no earlier than its pickup does" {
  set_time_limit(120s)
  tab = open_game(frames_a_second: 60)
  roll_at(tab, 8, 470.0, 170.0)
  wait(4s)
  while playhead(tab) < 1750 { wait(10ms) }
  tab.click("Cut")
  wait(3s)
  expect playhead(tab) == 1750 and tab.is_enabled("Play")
  tab.click(css(".dips button", text: "Boom 0:27"))
  expect playhead(tab) == 1673 and tab.is_visible("Pause")
  expect tab.texts(css(".alarm-tag")) == ["Boom in shot"]
}

test "a line's number rolls from it, or with Shift rehearses from it" {
  tab = open_game()
  tab.press("9")
  expect tab.is_disabled("Cut") and tab.count(css(".welcome")) == 1
  tab.click(scene_tab("The Evening Ferry"))
  tab.press("shift+4")
  wait(1200ms)
  expect tab.has_text(css(".toolbar"), "Rehearsal.")
  expect tab.texts(css("li[aria-current=true] .count")) == ["4"]
  tab.press("0")
  wait(3400ms)
  tab.press("1")
  tab.press("escape")
  expect tab.texts(css(".score")) == ["Take 1 · from line 10"]
}

test "on a phone, starting from the script brings the stage and the meters back into view" {
  set_time_limit(120s)
  (width, height) = each((844, 390), (390, 664))
  tab = open_phone(width, height)
  for (label, status) in [("Rehearse from line 7", "Rehearsal."), ("Roll from line 8", "Quiet")] {
    tab.tap(label)
    wait(1s)
    expect tab.has_text(css(".toolbar"), status)
    for part in [css("#stage"), css(".meters"), "Cut"] {
      expect is_on_screen(tab, part, width, height)
    }
  }
}
