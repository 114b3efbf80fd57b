import test_tabs { BrowserTab, becomes_true, css, wait }

import ../helpers { numbers, open_game, playhead, point }

with test_tabs

const tape = "Playback position"

fn alarm(tab: BrowserTab) -> List<Text> { tab.texts(css(".alarm-tag")) }

// Points this many pixels from the window's left edge, halfway down the tape.
fn point_along(tab: BrowserTab, x: F64) {
  box = tab.bounding_box(css(".tape"))
  tab.point_at(css(".tape"), x - box.x, box.height / 2.0)
}

test "a dip of six ticks can be reached by the arrow keys, and by a click on its mark" {
  set_time_limit(120s)
  skips_waits = each(false, true)
  tab = open_game(frames_a_second: 60)
  if skips_waits { tab.press("s") }
  tab.click("Roll take 1")
  point(tab, 300.0, 70.0)
  wait(7s)
  for (tick, y) in [(259, 128.0), (287, 70.0)] {
    while playhead(tab) < tick { wait(10ms) }
    point(tab, 300.0, y)
  }

  wait(1s)
  tab.click("Cut")
  expect numbers(tab, ".dip", "x") == [291.0] and numbers(tab, ".dip", "width") == [6.0]
  expect becomes_true(2s, () => tab.is_visible("Pause"))
  tab.click("Pause")
  tab.type(tape, "300")
  for (presses, tick, is_in_shot) in [(4, 296, true), (5, 291, true), (1, 290, false)] {
    for _ in 0..presses { tab.press_in(tape, "left") }
    expect playhead(tab) == tick and (alarm(tab) == ["Boom in shot"]) == is_in_shot
  }

  mark = tab.bounding_box(css(".dip"))
  point_along(tab, mark.x + mark.width / 2.0)
  tab.pointer_down()
  tab.pointer_up()
  expect 291 <= playhead(tab) < 297 and alarm(tab) == ["Boom in shot"]
}
