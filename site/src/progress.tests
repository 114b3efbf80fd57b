import test_tabs { BrowserTab, css, wait }

import ./helpers { open_game }

with test_tabs

// Follows the terrace's lines by hand: a time in the take, a place for the boom, and whether to
// flip.
const plan: List<(F64, F64, F64, Bool)> = [
  (-3.0, 305.0, 112.0, false),
  (2.6, 340.0, 112.0, false),
  (4.8, 374.0, 112.0, true),
  (9.2, 364.0, 112.0, true),
  (12.4, 440.0, 106.0, false),
  (14.0, 490.0, 106.0, false),
  (15.0, 535.0, 106.0, false),
  (16.6, 385.0, 108.0, false),
  (18.8, 425.0, 110.0, false),
  (19.8, 470.0, 112.0, false),
  (21.2, 472.0, 114.0, true),
  (25.4, 484.0, 116.0, true),
  (28.6, 468.0, 120.0, true),
]

fn play_by_hand(tab: BrowserTab) {
  tab.click("Roll take 1")
  var now = -3.0
  for (time, x, y, flips) in plan {
    wait(Duration.from_ms(((time - now) * 1000.0).to_int_clamped()))
    now = time
    helpers.point(tab, x, y)
    if flips { tab.press("space") }
  }

  wait(8s)
}

test "a good take earns stars, which outlast a spoiled take and a reload" {
  set_time_limit(120s)
  tab = open_game()
  play_by_hand(tab)
  expect tab.texts(css(".verdict h2")) == ["Print it"]
  expect tab.count(css(".grade.clear")) > 0 and tab.count(css(".grade:is(.muddy, .lost)")) == 0
  expect tab.count(css(".verdict .earned")) == 2
  score = tab.texts(css(".score"))[0].split(' ').list()[4].to_int() else -1

  tab.click("Roll take 2")
  helpers.point(tab, 345.0, 200.0)
  wait(4s)
  tab.click("Cut")
  expect tab.texts(css(".verdict h2")) == ["Spoiled"]
  expect tab.texts(css(".score"))[0].ends_with("· best {score}")

  tab.reload()
  expect tab.count(css("[role=tab]:nth-child(1) .earned")) == 2 and tab.count(css(".earned")) == 2
}

test "saved stars that make no sense are ignored" {
  tab = open_game()
  tab.store(:local, "bests", `{"scenes":{"ferry":{"stars":3,"score":90}}}`)
  expect tab.count(css("[role=tab]:nth-child(3) .earned")) == 3
  tab.store(:local, "bests", `{"scenes":{"ferry":{"stars":9,"score":90}}}`)
  tab.reload()
  expect tab.count(css(".earned")) == 0 and tab.is_enabled("Roll take 1")
}
