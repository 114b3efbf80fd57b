import test_tabs { css, wait }

import ../helpers { open_game, scene_tab }

with test_tabs

fn reading(tab: test_tabs.BrowserTab, label: Str) -> Int {
  (tab.attribute(css("[aria-label={label}]"), "aria-valuenow") else "").to_int() else -1
}

test "the meters show the real distance and direction to the next speaker" {
  // The microphone's nose starts at (290.5, 86.5), pointing 30 degrees left. Anton's mouth sways
  // round (265, 175.8), which is 93 cm away and 16 degrees left.
  tab = open_game()
  wait(1s)
  notes = tab.texts(css(".meter small"))
  expect notes[0] is "92 cm from Anton" | "93 cm from Anton" | "94 cm from Anton"
  expect notes[1] is "13° off aim" | "14° off aim" | "15° off aim"
  expect 59 <= reading(tab, "Level") <= 60 and reading(tab, "Tone") == 100

  // A flip swings the nose to (309.5, 86.5), from where he's 26.5 degrees left, and so 56.5 off.
  tab.press_in(css("#stage"), "space")
  wait(3s)
  expect 56 <= reading(tab, "Tone") <= 58
}

test "a hurried swing shows as rumble, which dies away" {
  tab = open_game()
  expect reading(tab, "Rumble") == 0
  helpers.point(tab, 560.0, 70.0)
  wait(600ms)
  expect reading(tab, "Rumble") > 80 and tab.is_visible("too hurried")
  wait(4s)
  expect reading(tab, "Rumble") == 0 and tab.is_visible("quiet")
}

test "the level allows for a line that's called out" {
  tab = open_game()
  tab.click(scene_tab("The Last Train"))
  tab.click("Rehearse")
  wait(14s)
  (distance, rest) = tab.texts(css(".meter small"))[0].cut(' ')
  expect rest == "cm from Kit" and reading(tab, "Level") == 8000 / (distance.to_int() else 1)
}

test "the meters turn to the second actor for her line" {
  // At seven seconds, Vera's sway has her mouth at (401, 183). That's 146.6 cm from the nose and 49
  // degrees right, so 79 off aim. Anton is nearer, and far brighter.
  tab = open_game()
  tab.click("Rehearse")
  wait(8s)
  notes = tab.texts(css(".meter small"))
  expect notes[0] is "146 cm from Vera" | "147 cm from Vera"
  expect notes[1] == "79° off aim"
  expect reading(tab, "Level") == 38 and reading(tab, "Tone") == 32
}
