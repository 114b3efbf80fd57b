// The "Skip waits" switch, as the page shows it.
import test_tabs { BrowserTab, becomes_true, css, wait }

import ../helpers {
  choose_edit, is_on_screen, microphone, open_game, open_phone, playhead, roll_at, scene_tab,
}
import ../rules/fixtures { every_line }

with test_tabs

// The tick that each quarter of a second shows, until playback stops.
fn watch(tab: BrowserTab) -> List<Int> {
  var ticks = List<Int>()
  while tab.is_visible("Pause") {
    ticks.push(playhead(tab))
    wait(250ms)
  }

  ticks
}

// At four frames a second, every fifteenth tick is drawn.
fn drawn_of(runs: [(Int, Int)]) -> List<Int> {
  ticks = runs.flat_map(((from, end)) => List.filled_by(end - from, i => from + i))
  List.filled_by(ticks.size.ceil_div(15), frame => ticks[frame * 15])
}

test "a whole take plays back without its waits, which a pause can still show" {
  set_time_limit(120s)
  tab = open_game(frames_a_second: 4)
  expect not tab.is_checked("Skip waits")
  tab.click("Skip waits")
  roll_at(tab, 1, 350.0, 105.0)
  wait(37500ms)
  expect tab.is_visible("Rolling. Catch every line.")
  expect becomes_true(3s, () => tab.is_visible("Pause"))
  expect tab.texts(css(".verdict h2")) == ["Clean, but unusable"]
  expect tab.texts(css(".grade")).map(text => text.cut(' ').1 else "").join(" ")
    == "80 22 87 5 34 6 6 5"
  expect becomes_true(23s, () => tab.is_visible("Play"))
  expect playhead(tab) == 2099 and tab.texts(css(".timecode")) == ["0:35 / 0:35"]
  tab.click("Play")
  expect watch(tab) == drawn_of(every_line)

  written = (tab.texts(css("aside")), tab.stored(:local, "bests"), tab.stored(:local, "best-edits"))
  tab.type("Playback position", "300")
  wait(1s)
  expect playhead(tab) == 300 and tab.texts(css(".timecode")) == ["0:05 / 0:35"]
  tab.click("Play")
  expect playhead(tab) == 333

  // The key works while the focus is on the tape, or on the switch itself.
  tab.type("Playback position", "390")
  tab.press_in("Playback position", "s")
  wait(2500ms)
  expect playhead(tab) == 540 and not tab.is_checked("Skip waits")
  tab.press_in("Skip waits", "s")
  expect playhead(tab) == 585 and tab.texts(css(".timecode")) == ["0:09 / 0:35"]
  expect (tab.texts(css("aside")), tab.stored(:local, "bests"), tab.stored(:local, "best-edits"))
    == written
}

test "a pickup plays its own lines, and the edit plays the cards too" {
  set_time_limit(120s)
  tab = open_game(frames_a_second: 4)
  roll_at(tab, 7, 470.0, 115.0)
  wait(5s)
  tab.press("s")
  wait(17s)
  tab.click("Play")
  expect watch(tab) == drawn_of(every_line[6..]) and playhead(tab) == 2099
  tab.click("The edit 2 of 8 lines")
  expect watch(tab) == drawn_of(every_line) and playhead(tab) == 2099
  choose_edit(tab)
  wait(17500ms)
  expect playhead(tab) == 1468 and tab.is_visible("Scene missing")
  wait(250ms)
  expect playhead(tab) == 1483 and microphone(tab) == (470, 115, -30)
}

test "a dip in a wait is still drawn, and its button plays it" {
  set_time_limit(120s)

  // The microphone bounces into the frame between the first two lines.
  tab = open_game(frames_a_second: 4)
  tab.press("s")
  tab.click("Roll take 1")
  wait(7250ms)
  helpers.point(tab, 300.0, 128.0)
  wait(500ms)
  helpers.point(tab, 300.0, 70.0)
  wait(2s)
  tab.click("Cut")
  (start, length) = (helpers.numbers(tab, ".dip", "x")[0], helpers.numbers(tab, ".dip", "width")[0])
  expect tab.count(css(".dip")) == 1 and 269.0 < start and start + length < 333.0
  expect becomes_true(6s, () => tab.texts(css(".alarm-tag")) == ["Boom in shot"])
  wait(5s)
  tab.click(css(".dips button"))
  expect F64(playhead(tab)) <= start
  expect becomes_true(1s, () => tab.texts(css(".alarm-tag")) == ["Boom in shot"])
}

test "the switch holds for all scenes until a reload, and a sideways phone still fits" {
  set_time_limit(120s)
  tab = open_phone(844, 390)
  tab.tap("Skip waits")
  tab.tap(scene_tab("The Last Train"))
  expect tab.is_checked("Skip waits")
  tab.tap("Roll take 1")
  wait(6s)
  for part in [css("#stage"), css(".meters")] { expect is_on_screen(tab, part, 844, 390) }
  tab.tap("Cut")
  tab.tap("Take 1 Cut short")
  expect playhead(tab) == 69

  // A scene that was left with it on doesn't bring it back.
  tab.tap("Skip waits")
  tab.tap(scene_tab("The Terrace"))
  expect not tab.is_checked("Skip waits")
  tab.tap("Skip waits")
  tab.reload()
  expect not tab.is_checked("Skip waits")
}
