import test_tabs { css, wait }

import ./helpers { microphone, open_game }

with test_tabs

test "the microphone follows the pointer, and a click flips it" {
  tab = open_game()
  helpers.point(tab, 400.0, 100.0)
  wait(4s)
  expect microphone(tab) == (400, 100, -30)
  tab.pointer_down()
  tab.pointer_up()
  wait(2s)
  expect microphone(tab) == (400, 100, 30)
}

test "the wheel twists a notch at a time, however finely it turns" {
  tab = open_game()
  tab.scroll_by(css("#stage"), 0.0, 120.0)
  for _ in 0..5 { tab.scroll_by(css("#stage"), 0.0, 10.0) }
  wait(4s)
  expect microphone(tab).2 == 0
}

test "a right click neither flips nor pauses, and the wheel twists nothing in playback" {
  tab = open_game()
  tab.right_click(css("#stage"))
  tab.click("Roll take 1")
  wait(8s)
  expect microphone(tab).2 == -30
  tab.click("Cut")
  wait(2s)
  tab.right_click(css("#stage"))
  expect tab.is_visible("Pause")
  tab.scroll_by(css("#stage"), 0.0, 120.0)
  tab.click("Rehearse")
  wait(4s)
  expect microphone(tab).2 == -30
}

test "a held arrow swings the boom until the stage loses the focus, and Space flips" {
  tab = open_game()
  tab.click("Rehearse")
  tab.press("space")
  tab.key_down("right")
  wait(2s)
  tab.focus("Cut")
  wait(4s)
  expect microphone(tab) == (440, 70, 30)
}

test "a finger drags the boom from anywhere, and a second finger flips" {
  tab = open_game()
  scale = tab.bounding_box(css("#stage")).width / 640.0
  tab.finger_down(css("#stage"), 100.0, 300.0)
  tab.finger_move(css("#stage"), 100.0 + 50.0 * scale, 300.0 + 20.0 * scale)
  tab.finger_down(css("#stage"), 500.0, 300.0, finger: 2)
  tab.finger_move(css("#stage"), 600.0, 200.0, finger: 2)
  wait(4s)
  expect microphone(tab) == (350, 90, 30)

  // After an interruption, the next finger is a first one again.
  tab.cancel_touch()
  tab.finger_down(css("#stage"), 300.0, 300.0)
  tab.finger_move(css("#stage"), 300.0 - 30.0 * scale, 300.0)
  wait(4s)
  expect microphone(tab) == (320, 90, 30)
}
