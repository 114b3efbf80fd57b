import test_tabs { BrowserTab, css, role, wait }

import ./helpers { microphone, open_phone, scene_tab }

with test_tabs

const stage = css("#stage")

fn put_thumb_on(tab: BrowserTab, target: Str) { tab.finger_down(target, 12.0, 12.0, finger: 2) }

fn roll_on_phone(width: Int, height: Int, holds_boom: Bool) -> BrowserTab {
  tab = open_phone(width, height)
  tab.tap("Roll take 1")
  wait(3500ms)
  if holds_boom { tab.finger_down(stage, 100.0, 100.0) }
  tab
}

fn expect_finger_to_drag(tab: BrowserTab) {
  degrees = microphone(tab).2
  tab.finger_move(stage, 100.0 + 50.0 * tab.bounding_box(stage).width / 640.0, 100.0)
  wait(4s)
  expect microphone(tab) == (350, 70, degrees)
}

test "a tap twists, flips or cuts just once, whether or not a finger holds the boom" {
  set_time_limit(120s)
  (width, height) = each((844, 390), (390, 800))
  holds_boom = each(true, false)
  tab = roll_on_phone(width, height, holds_boom)
  for (label, degrees) in [("Twist right", -15), ("Twist left", -30), ("Flip", 30)] {
    put_thumb_on(tab, label)
    tab.finger_up(finger: 2)
    wait(2s)
    expect microphone(tab) == (300, 70, degrees)
  }

  if holds_boom { expect_finger_to_drag(tab) }
  put_thumb_on(tab, "Cut")
  tab.finger_up(finger: 2)
  expect tab.texts(css(".takes button")).last() == "Take 1 Cut short"
}

// What another finger does while a button is tapped.
type OtherFinger = is_away | holds_boom | lands | lifts

test "every kind of control takes a tap once, whatever another finger is doing" {
  set_time_limit(5m)
  other = each(OtherFinger.is_away, :holds_boom, :lands, :lifts)
  tab = open_phone(1280, 900)
  if other == :holds_boom { tab.finger_down(stage, 100.0, 100.0) }

  // Each of these leads to something that wasn't there before. A second press would undo some.
  for (control, outcome) in [
    (scene_tab("The Last Train"), css(".red_coat")),
    (role(:button, "Sound is on"), role(:button, "Sound is off")),
    (css(".timeline label"), css("[role=switch]:checked")),
    (role(:switch), css("[role=switch]:not(:checked)")),
    (role(:button, "How to play"), role(:dialog)),
    (role(:button, "Got it"), css(".page:not(:has(dialog))")),
    (role(:button, "Rehearse"), css(".toolbar p", showing: "Rehearsal.")),
    (role(:button, "Roll from line 2"), css(".board")),
    (role(:button, "Cut"), css(".verdict h2", text: "Pickup")),
    (css(".takes button", showing: "The edit"), css(".missing")),
    (role(:button, "Pause"), role(:button, "Play")),
  ] {
    expect tab.count(outcome) == 0
    elsewhere = css(if tab.count(role(:dialog)) == 1 { "dialog footer" } else { ".meters" })
    if other == :lifts { tab.finger_down(elsewhere, 5.0, 5.0) }
    put_thumb_on(tab, control)
    if other == :lands { tab.finger_down(elsewhere, 5.0, 5.0) }
    if other == :lifts { tab.finger_up() }

    // No thumb keeps quite still.
    tab.finger_move(control, 15.0, 14.0, finger: 2)
    tab.finger_up(finger: 2)
    if other == :lands { tab.finger_up() }
    expect tab.count(outcome) == 1
    wait(if tab.count(css(".board")) == 1 { 4s } else { 200ms })
  }
}

test "a swipe that starts on a button presses nothing, even if it ends there" {
  set_time_limit(120s)
  holds_boom = each(true, false)
  tab = roll_on_phone(844, 390, holds_boom)
  before = tab.bounding_box(stage)
  for path in [[(42.0, 12.0)], [(-90.0, 12.0)], [(-90.0, 12.0), (12.0, 12.0)], [(12.0, -60.0)]] {
    put_thumb_on(tab, "Cut")
    for (x, y) in path { tab.finger_move("Cut", x, y, finger: 2) }
    tab.finger_up(finger: 2)
    expect tab.is_visible("Rolling. Catch every line.")
    if holds_boom { expect tab.bounding_box(stage) == before }
  }

  if holds_boom { expect_finger_to_drag(tab) }
}

test "a touch that's interrupted presses nothing, then or later" {
  tab = roll_on_phone(844, 390, true)
  put_thumb_on(tab, "Cut")
  tab.cancel_touch()
  tab.tap("Flip")
  wait(2s)
  expect microphone(tab).2 == 30 and tab.is_visible("Rolling. Catch every line.")
}
