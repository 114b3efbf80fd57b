import test_tabs { BoundingBox, BrowserTab, css, wait }

import ./helpers { is_on_screen, open_game, open_phone, scene_tab }
import ./scenes/program { Title }

with test_tabs

test "the slate counts down to a take, which runs until it's cut" {
  tab = open_game()
  expect tab.is_disabled("Cut")
  tab.click("Roll take 1")
  wait(1500ms)
  expect tab.texts(css(".board > *")) == ["The Terrace", "Take 1", "2"]
  expect tab.is_disabled("Rehearse") and tab.is_disabled("Roll take 1")
  wait(2s)
  expect tab.is_visible("Action!") and tab.is_visible("Rolling. Catch every line.")
  tab.click("Cut")
  expect tab.is_visible("Cut!") and tab.is_enabled("Roll take 2")
}

test "a dip raises the alarm, and the take stays spoiled after it" {
  tab = open_game()
  tab.click("Roll take 1")
  wait(3s)
  expect tab.texts(css(".viewfinder text")) == ["Camera frame"]
  tab.key_down("down")
  wait(1200ms)
  tab.key_up("down")
  expect tab.texts(css(".viewfinder text")) == ["Boom in shot"]
  tab.key_down("up")
  wait(2s)
  expect tab.texts(css(".viewfinder text")) == ["Camera frame"]
  expect tab.has_text(css(".toolbar"), "this take is spoiled")
}

test "a take waits while its tab is hidden" {
  tab = open_game()
  tab.click("Roll take 1")
  wait(5s)
  tab.hide()
  wait(2m)
  tab.show()
  wait(1s)
  expect tab.is_visible("Rolling. Catch every line.")
}

test "another scene has its own script and takes, and can't be chosen during a take" {
  tab = open_game()
  tab.click("Roll take 1")
  wait(4s)
  expect tab.is_disabled(scene_tab("The Last Train"))
  tab.click("Cut")
  tab.click(scene_tab("The Last Train"))
  expect tab.count(css(".verdict, .grade")) == 0 and tab.is_enabled("Roll take 1")
  expect tab.texts(css(".script p")).first() == "My train leaves in four minutes."
  expect tab.count(css(".red_coat")) == 1 and tab.count(css(".gown")) == 0
}

test "the first screen says what to do, until the player starts" {
  tab = open_game()
  tab.press("escape")
  expect tab.has_text(css(".welcome"), "Start with a rehearsal.")
    and tab.texts(css(".primary")) == ["Rehearse"]
  tab.click("Rehearse")
  wait(37s)
  expect tab.count(css(".welcome")) == 0 and tab.texts(css(".primary")) == ["Roll take 1"]
  expect tab.is_disabled("Cut") and tab.count(css(".verdict")) == 0
}

test "the page fits a phone, and a laptop without scrolling" {
  tab = open_game()
  tab.click("Roll take 1")
  wait(4s)
  tab.click("Cut")
  expect tab.bounding_box(css(".page")).height <= 800.0
  tab.resize(360, 740)
  expect not tab.overflows_horizontally(css("html"))
}

test "on a phone that's held sideways, a take's stage, meters and buttons all fit the screen" {
  set_time_limit(120s)
  tab = open_phone(844, 390)
  tab.tap("Roll take 1")
  wait(4s)
  expect tab.bounding_box(css("#stage")).width > 500.0
  for (width, height) in [(844, 390), (844, 340), (667, 375), (932, 430)] {
    tab.resize(width, height)
    for part in [css("#stage"), css(".meters"), "Cut", "Flip"] {
      expect is_on_screen(tab, part, width, height)
    }

    expect not tab.overflows_horizontally(css("html"))
  }
}

test "the stage doesn't jump under the pointer at \"Action!\"" {
  tab = open_game()
  tab.resize(905, 700)
  tab.click("Roll take 1")
  wait(1s)

  // The microphone is held a hand's width above the frame, and then the mouse stirs by a pixel.
  stage = tab.bounding_box(css("#stage"))
  (x, y) = (stage.x + stage.width * 300.0 / 640.0, stage.y + stage.width * 110.0 / 640.0)
  for stir in [0.0, 1.0] {
    tab.point_at(css("html"), x + stir, y)
    wait(3s)
  }

  expect tab.texts(css(".toolbar p")) == ["Rolling. Catch every line."]
}

// Where the stage is in each of several windows, and how far down the controls below it begin.
fn stage_in_each_window(tab: BrowserTab) -> List<(BoundingBox, F64)> {
  [(320, 568), (621, 800), (740, 360), (901, 700), (950, 700), (1024, 600), (1280, 800)].map(
    ((width, height)) => {
      tab.resize(width, height)
      (page, stage) = (tab.bounding_box(css("html")), tab.bounding_box(css("#stage")))
      expect not tab.bounding_box(css(".toolbar span")).overlaps(stage)
      expect not tab.overflows_horizontally(css("html"))
      (BoundingBox { ..stage, y: stage.y - page.y }, tab.bounding_box(css(".grip")).y - page.y)
    }
  )
}

test "in any window, the stage keeps its place whatever the page is saying" {
  set_time_limit(120s)
  tab = open_game()
  first = stage_in_each_window(tab)
  for title in Title.all {
    tab.click(scene_tab(title.label))
    expect stage_in_each_window(tab) == first
  }

  // A rehearsal, the countdown, a take, a dip and the playback.
  for (key, held, status) in [
    ("h", 1s, "Rehearsal."),
    ("r", 1s, "Quiet, please."),
    ("up", 3s, "Rolling."),
    ("down", 3s, "spoiled"),
    ("escape", 2s, "Playback:"),
  ] {
    tab.key_down(key)
    wait(held)
    tab.key_up(key)
    expect tab.has_text(css(".toolbar p"), status) and stage_in_each_window(tab) == first
  }
}

test "random use breaks nothing" {
  set_time_limit(120s)
  open_game().run_random_steps(40)
}
