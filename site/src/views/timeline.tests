import test_tabs { BrowserTab, becomes_true, css, wait }

import ../helpers { numbers, open_game, playhead, point }

with test_tabs

const tape = "Playback position"

fn alarm(tab: BrowserTab) -> List<Text> { tab.texts(css(".alarm-tag")) }

// Points this many pixels from the window's left edge, halfway down the tape.
fn point_along(tab: BrowserTab, x: F64) {
  box = tab.bounding_box(css(".tape"))
  tab.point_at(css(".tape"), x - box.x, box.height / 2.0)
}

test "a dip of six ticks can be reached by the arrow keys, and by a click on its mark" {
  set_time_limit(120s)
  skips_waits = each(false, true)
  tab = open_game(frames_a_second: 60)
  if skips_waits { tab.press("s") }
  tab.click("Roll take 1")
  point(tab, 300.0, 70.0)
  wait(7s)
  for (tick, y) in [(259, 128.0), (287, 70.0)] {
    while playhead(tab) < tick { wait(10ms) }
    point(tab, 300.0, y)
  }

  wait(1s)
  tab.click("Cut")
  expect numbers(tab, ".dip", "x") == [291.0] and numbers(tab, ".dip", "width") == [6.0]
  expect becomes_true(2s, () => tab.is_visible("Pause"))
  tab.click("Pause")
  tab.type(tape, "300")
  for (presses, tick, is_in_shot) in [(4, 296, true), (5, 291, true), (1, 290, false)] {
    for _ in 0..presses { tab.press_in(tape, "left") }
    expect playhead(tab) == tick and (alarm(tab) == ["Boom in shot"]) == is_in_shot
  }

  mark = tab.bounding_box(css(".dip"))
  point_along(tab, mark.x + mark.width / 2.0)
  tab.pointer_down()
  tab.pointer_up()
  expect 291 <= playhead(tab) < 297 and alarm(tab) == ["Boom in shot"]
}

// A pickup that's a second or so long, which is playing back.
fn shoot_pickup(tab: BrowserTab) {
  tab.click("Roll from line 2")
  wait(3800ms)
  tab.click("Cut")
  expect becomes_true(2s, () => tab.is_visible("Pause"))
}

test "while it's paused, the arrow keys pass through every tick that playback has" {
  set_time_limit(120s)
  tab = open_game()
  shoot_pickup(tab)
  tab.click("Pause")

  // These ticks are in a wait. Each walk starts from a seek past its end, and overruns the other.
  tab.press("s")
  tab.type(tape, "2000")
  last = playhead(tab)
  tab.type(tape, "0")
  first = playhead(tab)
  expect first == 254 and 290 < last < 333
  for (key, step, from) in [("right", 1, first), ("left", -1, last)] {
    tab.type(tape, if step > 0 { "0" } else { "2000" })
    for presses in 1..=last - first + 2 {
      tab.press_in(tape, key)
      expect playhead(tab) == (from + step * presses).clamp(first, last)
    }
  }
}

test "while it's playing, an arrow key moves ten ticks" {
  tab = open_game()
  shoot_pickup(tab)
  tab.type(tape, "273")
  for (key, tick) in [("right", 283), ("up", 293), ("left", 283), ("down", 273)] {
    tab.press_in(tape, key)
    expect playhead(tab) == tick and tab.is_visible("Pause")
  }
}

// The browser lays things out in sixty-fourths of a pixel, so a tick's edges are that vague.
fn expect_tick_under(tab: BrowserTab, x: F64) {
  box = tab.bounding_box(css(".tape svg"))
  (start, length) = (box.x + F64(playhead(tab)) * box.width / 2100.0, box.width / 2100.0)
  expect start - 2.0 / 64.0 <= x <= start + length + 2.0 / 64.0
}

test "a click, a tap or a drag goes to the tick under it, however near the playhead that is" {
  set_time_limit(120s)
  (width, height, is_touch) =
    each((1280, 800, false), (3840, 2160, false), (390, 800, true), (1180, 820, true))
  tab = if is_touch { helpers.open_phone(width, height) } else { open_game() }
  tab.resize(width, height)
  shoot_pickup(tab)

  // The edit has every tick of the scene. Nothing waits here, so it stands still while it plays.
  helpers.choose_edit(tab)
  box = tab.bounding_box(css(".tape"))
  (left, right) = (box.x.ceil() + 1.0, (box.x + box.width).floor() - 1.0)
  for is_paused in [false, true] {
    if is_paused { tab.click("Pause") }
    for x in [left, left + 1.0, left + 77.0, left + 79.0, left + 74.0, right, right - 3.0] {
      if is_touch {
        tab.finger_down(css(".tape"), x - box.x, 20.0)
        tab.finger_up()
      } else {
        point_along(tab, x)
        tab.pointer_down()
        tab.pointer_up()
      }

      expect_tick_under(tab, x)
    }
  }

  if is_touch {
    tab.finger_down(css(".tape"), right - 3.0 - box.x, 20.0)
  } else {
    tab.pointer_down()
  }

  for x in [right - 60.0, right - 61.0, left + 33.0] {
    if is_touch { tab.finger_move(css(".tape"), x - box.x, 20.0) } else { point_along(tab, x) }
    expect_tick_under(tab, x)
  }
}
