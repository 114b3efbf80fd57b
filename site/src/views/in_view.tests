// What's on the screen, in windows that are too small for the whole page.
import test_tabs { BrowserTab, becomes_true, css, wait }

import ../helpers { is_on_screen, open_phone }

with test_tabs

const stage = css("#stage")

// Two seconds into the take, a finger drags the boom 70 cm down and back.
fn shoot_dip_on_phone(width: Int, height: Int) -> BrowserTab {
  tab = open_phone(width, height)
  tab.tap("Roll take 1")
  wait(5s)
  tab.finger_down(stage, 100.0, 50.0)
  for drop in [70.0, 0.0] {
    tab.finger_move(stage, 100.0, 50.0 + drop * tab.bounding_box(stage).width / 640.0)
    wait(1s)
  }

  tab.finger_up()
  tab.tap("Cut")
  wait(2s)
  tab
}

test "on a sideways phone, a dip's button shows the dip with the whole picture on the screen" {
  set_time_limit(120s)
  (width, height) = each((844, 390), (667, 375))
  tab = shoot_dip_on_phone(width, height)
  tab.scroll_by(css(".meters"), 0.0, 240.0)
  expect not is_on_screen(tab, stage, width, height)
  tab.tap(css(".dips button", text: "Boom 0:02"))
  expect becomes_true(2s, () => tab.is_visible("Boom in shot"))
  expect is_on_screen(tab, stage, width, height)
}

test "every button in the script's column brings the whole picture into view at once" {
  set_time_limit(120s)
  (width, height) = each((844, 390), (568, 320), (390, 560), (900, 520))
  tab = shoot_dip_on_phone(width, height)
  kinds = [".takes > :first-child", ".takes > :last-child", ".dips > *", ".starts > *"]
  expect tab.count(css("aside button")) == tab.count(css(kinds.join(", ")))

  // With the waits skipped, a dip may have no run-up to scroll in. The second press of its button
  // finds playback paused, by the rehearsal.
  tab.press("s")
  for button in kinds[..3] + [
    "li:last-child .starts > :first-child",
    ".dips > *",
    "li:last-child .starts > :last-child",
  ] {
    tab.scroll_by(css(".script li:last-child"), 0.0, 2000.0)
    expect not is_on_screen(tab, stage, width, height)
    tab.tap(css(button))
    expect is_on_screen(tab, stage, width, height)
    tab.press("escape")
  }
}
