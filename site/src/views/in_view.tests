// What's on the screen, in windows that are too small for the whole page.
import test_tabs { BrowserTab, becomes_true, css, wait }

import ../helpers { is_on_screen, open_game, open_phone, scene_tab, wait_for_tick }

with test_tabs

const stage = css("#stage")

// Two seconds into the take, a finger drags the boom 70 cm down and back.
fn shoot_dip_on_phone(width: Int, height: Int) -> BrowserTab {
  tab = open_phone(width, height)
  tab.tap("Roll take 1")
  wait(5s)
  tab.finger_down(stage, 100.0, 50.0)
  for drop in [70.0, 0.0] {
    tab.finger_move(stage, 100.0, 50.0 + drop * tab.bounding_box(stage).width / 640.0)
    wait(1s)
  }

  tab.finger_up()
  tab.tap("Cut")
  wait(2s)
  tab
}

test "on a sideways phone, a dip's button shows the dip with the whole picture on the screen" {
  set_time_limit(120s)
  (width, height) = each((844, 390), (667, 375))
  tab = shoot_dip_on_phone(width, height)
  tab.scroll_by(css(".meters"), 0.0, 240.0)
  expect not is_on_screen(tab, stage, width, height)
  tab.tap(css(".dips button", text: "Boom 0:02"))
  expect becomes_true(2s, () => tab.is_visible("Boom in shot"))
  expect is_on_screen(tab, stage, width, height)
}

test "every button in the script's column brings the whole picture into view at once" {
  set_time_limit(120s)
  (width, height) = each((844, 390), (568, 320), (390, 560), (900, 520))
  tab = shoot_dip_on_phone(width, height)
  kinds = [".takes > :first-child", ".takes > :last-child", ".dips > *", ".starts > *"]
  expect tab.count(css("aside button")) == tab.count(css(kinds.join(", ")))

  // With the waits skipped, a dip may have no run-up to scroll in. The second press of its button
  // finds playback paused, by the rehearsal.
  tab.press("s")
  for button in kinds[..3] + [
    "li:last-child .starts > :first-child",
    ".dips > *",
    "li:last-child .starts > :last-child",
  ] {
    tab.scroll_by(css(".script li:last-child"), 0.0, 2000.0)
    expect not is_on_screen(tab, stage, width, height)
    tab.tap(css(button))
    expect is_on_screen(tab, stage, width, height)
    tab.press("escape")
  }
}

// Whether neither the window nor the script's column hides any of it.
fn is_in_view(tab: BrowserTab, selector: Str, window_height: Int) -> Bool {
  (column, box) = (tab.bounding_box(css("aside")), tab.bounding_box(css(selector)))
  max(0.0, column.y) <= box.y
    and box.y + box.height <= min(F64(window_height), column.y + column.height)
}

fn line(number: Int) -> Text { ".script li:nth-child({number})" }

test "on a laptop, the script follows a take and a pickup, and then shows the verdict" {
  set_time_limit(120s)
  tab = open_game()
  tab.resize(1366, 650)
  tab.click(scene_tab("The Evening Ferry"))
  before = tab.bounding_box(stage)
  tab.click("Roll take 1")
  wait_for_tick(tab, 2000)
  expect is_in_view(tab, line(10), 650) and is_in_view(tab, "{line(10)} .grade", 650)
  expect becomes_true(4s, () => tab.is_visible("Cut!")) and is_in_view(tab, ".verdict", 650)
  wait(2s)
  wait_for_tick(tab, 1900)
  expect is_in_view(tab, ".verdict", 650)

  tab.press("9")
  expect is_in_view(tab, line(8), 650) and is_in_view(tab, line(9), 650)
  wait_for_tick(tab, 1850)
  for part in [line(9), "{line(9)} .grade", line(10)] { expect is_in_view(tab, part, 650) }
  expect tab.bounding_box(stage) == before
  tab.click("Cut")
  expect tab.texts(css(".verdict h2")) == ["Pickup"] and is_in_view(tab, ".verdict", 650)
  expect tab.bounding_box(stage) == before
}

test "where the script is below the stage, it doesn't follow" {
  set_time_limit(120s)
  (width, height) = each((844, 390), (932, 430), (390, 800))
  tab = open_phone(width, height)
  tab.click(scene_tab("The Evening Ferry"))
  tab.tap("Roll from line 9")
  before = tab.bounding_box(stage)
  for tick in [1500, 1850, 2100] {
    wait_for_tick(tab, tick)
    expect tab.bounding_box(stage) == before and is_on_screen(tab, stage, width, height)
    expect is_on_screen(tab, css(".meters"), width, height)
  }

  expect becomes_true(2s, () => tab.is_visible("Cut!")) and tab.bounding_box(stage) == before
}

// After the last line, none is highlighted.
fn expect_to_follow(tab: BrowserTab, height: Int) {
  current = tab.texts(css("li[aria-current=true] .count")).first()?.to_int() else 10
  for number in max(1, current - 1)..=current { expect is_in_view(tab, line(number), height) }
}

// The shorter windows don't have room for the whole page, and the header wraps in one.
test "in any window where it's beside the stage, the script follows whatever is acted" {
  set_time_limit(5m)
  (width, height) = each((1366, 650), (1280, 560), (901, 520), (1024, 400))
  tab = open_game(frames_a_second: 4)
  tab.resize(width, height)
  tab.click(scene_tab("The Evening Ferry"))

  // Each starts with the column scrolled away from its line. The third repeats the second.
  for (key, scroll, seconds) in [
    ("7", -900.0, 19),
    ("shift+0", -900.0, 0),
    ("shift+0", -900.0, 5),
    ("h", 900.0, 9),
    ("r", 900.0, 9),
  ] {
    tab.scroll_by(css("aside"), 0.0, scroll)
    tab.press(key)
    before = tab.bounding_box(stage)
    expect_to_follow(tab, height)
    for _ in 0..seconds {
      wait(1s)
      expect_to_follow(tab, height)
      expect tab.bounding_box(stage) == before
    }

    if tab.is_enabled("Rehearse") { continue }
    tab.press("escape")
    expect is_in_view(tab, ".verdict", height) and tab.bounding_box(stage) == before

    // From then on, the column stays where the player puts it.
    tab.scroll_by(css("aside"), 0.0, 60.0)
    placed = tab.bounding_box(css(line(1)))
    wait(8s)
    expect tab.bounding_box(css(line(1))) == placed
  }
}

test "a key that does nothing in a take doesn't scroll the stage either" {
  tab = open_game()
  tab.resize(1280, 420)
  tab.press("r")
  wait(4s)
  tab.scroll_by(css(".meters"), 0.0, 200.0)
  before = tab.bounding_box(stage)
  expect before.y < 0.0
  for key in ["r", "h", "3", "shift+3"] {
    tab.press(key)
    expect tab.bounding_box(stage) == before
  }
}
