import test_tabs { BrowserTab, css, role, wait }

import ./helpers { microphone, open_game }

with test_tabs

test "the keys twist the microphone the way that they say" {
  tab = open_game()
  tab.press("a")
  wait(2s)
  expect microphone(tab).2 == -45
  tab.press("f")
  tab.press("d")
  wait(2s)
  expect microphone(tab).2 == 60
  expect tab.is_visible(css(".for-mouse")) and not tab.is_visible("Flip")
}

fn hold_for_three_repeats(tab: BrowserTab, key: Str) {
  tab.key_down(key)
  for _ in 0..3 { tab.key_repeat(key) }
  tab.key_up(key)
  wait(2s)
}

test "a held key goes on twisting, as far as six notches, but does anything else once" {
  tab = open_game()
  tab.click("Rehearse")
  for (key, degrees) in [("d", 30), ("f", -30), ("space", 30)] {
    hold_for_three_repeats(tab, key)
    expect microphone(tab).2 == degrees
  }

  hold_for_three_repeats(tab, "s")
  expect tab.is_checked("Skip waits")
  for _ in 0..10 { tab.press("d") }
  wait(2s)
  expect microphone(tab).2 == 90
}

test "a line's number rolls nothing with Ctrl or Alt" {
  tab = open_game()
  tab.click("Rehearse")
  for key in ["ctrl+3", "alt+3"] {
    tab.press(key)
    expect tab.has_text(css(".toolbar"), "Rehearsal.") and tab.count(css(".slate")) == 0
  }

  tab.press("3")
  expect tab.count(css(".slate")) == 1
}

test "a touch screen has buttons for that" {
  tab = test_tabs.open_blank_tab()
  tab.add_touch_screen()
  tab.visit("/")
  expect tab.is_visible(css(".for-touch")) and not tab.is_visible(css(".for-mouse"))
  for label in ["Twist left", "Twist left", "Flip", "Twist right"] { tab.tap(label) }
  wait(2s)
  expect microphone(tab).2 == 75
}

test "the keys rehearse, roll, cut and mute" {
  tab = open_game()
  tab.press("h")
  expect tab.has_text(css(".toolbar"), "Rehearsal.") and tab.is_focused(css("#stage"))
  tab.press("r")
  wait(4s)
  tab.press("r")
  tab.press("escape")
  expect tab.texts(css(".verdict h2")) == ["Cut short"] and tab.is_visible("Roll take 2")
  expect tab.is_visible("Sound is on")
  tab.press("m")
  expect tab.is_visible("Sound is off")
}

test "the keys do nothing behind the help, and Escape only closes it" {
  tab = open_game()
  tab.click("Rehearse")
  tab.click("How to play")
  tab.press("r")
  tab.press("4")
  expect tab.is_visible(role(:dialog))
  tab.press("escape")
  expect tab.count(role(:dialog)) == 0 and tab.has_text(css(".toolbar"), "Rehearsal.")
}

test "the help explains pickups, the edit and skipping, and opens at its top" {
  tab = open_game()
  tab.resize(844, 390)
  tab.click("How to play")
  expect helpers.is_on_screen(tab, css("dialog h2"), 844, 390)
  for words in [
    "Shoot a pickup",
    "The edit uses each line's best take",
    "A line's number rolls",
    "Skip waits to compare",
    "Skip waits on or off",
  ] {
    expect tab.has_text(role(:dialog), words)
  }
}
