import test_tabs { BrowserTab, css, wait }

import ./helpers { microphone, open_phone }

with test_tabs

const stage = css("#stage")

fn put_thumb_on(tab: BrowserTab, target: Str) { tab.finger_down(target, 12.0, 12.0, finger: 2) }

fn roll_on_phone(width: Int, height: Int, holds_boom: Bool) -> BrowserTab {
  tab = open_phone(width, height)
  tab.tap("Roll take 1")
  wait(3500ms)
  if holds_boom { tab.finger_down(stage, 100.0, 100.0) }
  tab
}

test "a tap twists, flips or cuts just once, whether or not a finger holds the boom" {
  set_time_limit(120s)
  (width, height) = each((844, 390), (390, 800))
  holds_boom = each(true, false)
  tab = roll_on_phone(width, height, holds_boom)
  for (label, degrees) in [("Twist right", -15), ("Twist left", -30), ("Flip", 30)] {
    put_thumb_on(tab, label)
    tab.finger_up(finger: 2)
    wait(2s)
    expect microphone(tab) == (300, 70, degrees)
  }

  if holds_boom {
    tab.finger_move(stage, 100.0 + 50.0 * tab.bounding_box(stage).width / 640.0, 100.0)
    wait(4s)
    expect microphone(tab) == (350, 70, 30)
  }

  put_thumb_on(tab, "Cut")
  tab.finger_up(finger: 2)
  expect tab.texts(css(".takes button")).last() == "Take 1 Cut short"
}
