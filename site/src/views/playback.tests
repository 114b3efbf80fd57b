import test_tabs { BrowserTab, becomes_true, css, wait }

import ../helpers { microphone, numbers, open_game, scene_tab }

with test_tabs

// The boom comes down 70 cm in the take's third second, and goes back up in its fifth.
fn shoot_with_dip() -> BrowserTab {
  tab = open_game(frames_a_second: 10)
  tab.click("Roll take 1")
  wait(5s)
  for key in ["down", "up"] {
    tab.key_down(key)
    wait(1s)
    tab.key_up(key)
    wait(1s)
  }

  wait(3s)
  tab.click("Cut")
  wait(1500ms)
  tab
}

test "playback is through the camera, with the boom where it was" {
  tab = shoot_with_dip()
  tab.click("Pause")
  tab.type("Playback position", "230")
  expect numbers(tab, ".picture", "viewBox") == [210.0, 138.0, 270.0, 151.875]
  expect tab.count(css(".viewfinder, .cone")) == 0
  expect tab.attribute(css(".playhead"), "d") == "M230-100v200"
  (x, y, _) = microphone(tab)
  expect x == 300 and 136 <= y <= 142
  expect tab.texts(css(".alarm-tag")) == ["Boom in shot"]

  // The controls don't reach into the past.
  tab.focus(css("#stage"))
  tab.key_down("right")
  wait(1s)
  expect microphone(tab).0 == 300

  // By eight seconds the camera has pushed in, and the boom is back out of its way.
  tab.type("Playback position", "500")
  expect numbers(tab, ".picture", "viewBox") == [255.0, 140.0, 220.0, 123.75]
  expect tab.count(css(".alarm-tag")) == 0 and microphone(tab).1 == 70
}

test "a dip is listed and marked on the tape, and its button plays it" {
  // The windshield's lowest point is 17 below the mount, so it meets the frame after 51 cm. That
  // takes 0.73 s and a lag of 0.35, and it leaves 0.27 s and the same lag into the lift.
  tab = shoot_with_dip()
  expect tab.texts(css(".verdict h2")) == ["Spoiled"] and tab.count(css(".verdict .stars")) == 0
  expect numbers(tab, ".dip", "x")[0].is_near(60.0 * 3.08, 8.0)
  expect numbers(tab, ".dip", "width")[0].is_near(60.0 * 1.54, 8.0)

  wait(20s)
  tab.click("Boom in shot at 0:03, 1.5 s")
  expect tab.count(css(".alarm-tag")) == 0
  wait(1s)
  expect tab.count(css(".alarm-tag")) == 1
}

test "playback stops where the take was cut, and Space plays it again" {
  set_time_limit(120s)
  tab = shoot_with_dip()
  wait(20s)
  expect tab.texts(css(".timecode")) is ["0:08 / 0:35"] | ["0:09 / 0:35"] and tab.is_visible("Play")
  tab.press("space")
  wait(2500ms)
  expect tab.texts(css(".timecode")) == ["0:02 / 0:35"]
  expect tab.texts(css(".caption")) == ["There you are. They are all asking for you."]

  // A press on the picture pauses it.
  tab.click(css("#stage"))
  wait(2s)
  expect tab.texts(css(".timecode")) == ["0:02 / 0:35"]
}

test "the tape and the subtitles show how much of a line was caught" {
  tab = open_game()
  tab.click("Roll take 1")
  wait(16s)
  tab.click("Cut")
  wait(2s)
  tab.type("Playback position", "620")
  expect tab.count(css(".caption .lost")) == 7

  // The third line's first syllable is unstressed, and its middle is at tick 605. Its clarity is
  // about 27, so its bar is about 27 percent of 62 high.
  expect tab.count(css(".said.first[d^='M605 -62V62']")) == 1
  expect tab.count(css(".caught.lost:is([d^='M605 -17V17'], [d^='M605 -18V18'])")) == 1
}

test "every dip of a take is listed and marked, and not just its first" {
  tab = open_game()
  tab.click("Roll take 1")
  wait(3s)
  for y in [160.0, 70.0, 160.0, 70.0] {
    helpers.point(tab, 300.0, y)
    wait(2s)
  }

  tab.click("Cut")
  expect tab.texts(css(".dips button")) == ["Boom 0:00", "Boom 0:04"]
    and tab.count(css(".dip")) == 2
}

test "a swing that's led and trailed by its shadow is listed once, as the boom" {
  tab = open_game(frames_a_second: 10)
  tab.click(scene_tab("The Last Train"))
  tab.click("Roll take 1")
  helpers.point(tab, 360.0, 140.0)
  wait(3s)
  for (y, alarm) in [(158.0, "Shadow"), (170.0, "Boom"), (158.0, "Shadow"), (140.0, "Camera")] {
    helpers.point(tab, 360.0, y)
    expect becomes_true(2s, () => tab.has_text(css(".viewfinder text"), alarm))
  }

  tab.click("Cut")
  expect tab.texts(css(".dips button")) == ["Boom 0:00"] and tab.count(css(".dip")) == 1
}

test "playback draws a dip that's over between one frame and the next" {
  // The microphone bounces into the frame for a tenth of a second, and a frame lasts a quarter.
  tab = open_game(frames_a_second: 4)
  tab.click("Roll take 1")
  wait(4s)
  helpers.point(tab, 300.0, 121.0)
  wait(1s)
  helpers.point(tab, 300.0, 70.0)
  wait(1s)
  tab.click("Cut")
  wait(6s)
  (start, length) = (numbers(tab, ".dip", "x")[0], numbers(tab, ".dip", "width")[0])
  expect tab.count(css(".dip")) == 1 and 90.0 < start and start + length <= 105.0

  // From here, the frames fall on ticks 75, 90 and 105.
  tab.type("Playback position", "60")
  tab.click("Play")
  expect becomes_true(2s, () => tab.texts(css(".alarm-tag")) == ["Boom in shot"])
}

test "pressing the scene that's already chosen keeps its take" {
  set_time_limit(120s)
  tab = shoot_with_dip()
  tab.click(scene_tab("The Terrace"))
  expect tab.texts(css(".verdict h2")) == ["Spoiled"] and tab.is_enabled("Roll take 2")
}

test "a take can still be played back after a rehearsal" {
  set_time_limit(120s)
  tab = shoot_with_dip()
  tab.click("Rehearse")
  wait(37s)
  expect tab.texts(css(".verdict h2")) == ["Spoiled"] and tab.is_enabled("Play")
  tab.click("Boom in shot at 0:03, 1.5 s")
  wait(1s)
  expect tab.texts(css(".alarm-tag")) == ["Boom in shot"]
}

// All that the page says of a take.
fn write_up(tab: BrowserTab) -> List<Text> { tab.texts(css(".verdict, .dips button, .script li")) }

test "no detour loses a take, or lends it to another scene" {
  set_time_limit(120s)
  tab = shoot_with_dip()
  before = write_up(tab)

  // H rehearses, R starts a countdown, and the arrows choose a scene.
  chosen = css("[role=tab][aria-selected=true]")
  for detour in [
    "h escape",
    "r escape",
    "h r escape",
    "right left",
    "h left right",
    "right h r escape left",
  ] {
    for key in detour.split(' ') {
      tab.press_in(chosen, key)
      wait(500ms)
      if not tab.has_text(chosen, "The Terrace") {
        expect tab.count(css(".verdict, .dip, .grade")) == 0
      }
    }

    expect write_up(tab) == before and tab.is_enabled("Roll take 2")
    tab.click("Play")
    expect becomes_true(5s, () => tab.texts(css(".alarm-tag")) == ["Boom in shot"])
  }
}
