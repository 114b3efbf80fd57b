import json
import test_tabs { BrowserTab, becomes_true, css, wait }

import ./helpers { choose_edit, open_game, playhead, roll_at, scene_tab }

with test_tabs

// Follows the terrace's lines by hand: a time in the take, a place for the boom, and whether to
// flip.
const plan: List<(F64, F64, F64, Bool)> = [
  (-3.0, 305.0, 112.0, false),
  (2.6, 340.0, 112.0, false),
  (4.8, 374.0, 112.0, true),
  (9.2, 364.0, 112.0, true),
  (12.4, 440.0, 106.0, false),
  (14.0, 490.0, 106.0, false),
  (15.0, 535.0, 106.0, false),
  (16.6, 385.0, 108.0, false),
  (18.8, 425.0, 110.0, false),
  (19.8, 470.0, 112.0, false),
  (21.2, 472.0, 114.0, true),
  (25.4, 484.0, 116.0, true),
  (28.6, 468.0, 120.0, true),
]

fn play_by_hand(tab: BrowserTab) {
  tab.click("Roll take 1")
  var now = -3.0
  for (time, x, y, flips) in plan {
    wait(Duration.from_ms(((time - now) * 1000.0).to_int_clamped()))
    now = time
    helpers.point(tab, x, y)
    if flips { tab.press("space") }
  }

  wait(8s)
}

test "a good take earns stars, which outlast a spoiled take and a reload" {
  set_time_limit(120s)
  tab = open_game()
  play_by_hand(tab)
  expect tab.texts(css(".verdict h2")) == ["Print it"]
  expect tab.count(css(".grade.clear")) > 0 and tab.count(css(".grade:is(.muddy, .lost)")) == 0
  expect tab.count(css(".verdict .earned")) == 2
  score = shown_score(tab)

  tab.click("Roll take 2")
  helpers.point(tab, 345.0, 200.0)
  wait(4s)
  tab.click("Cut")
  expect tab.texts(css(".verdict h2")) == ["Spoiled"]
  expect tab.texts(css(".score"))[0].ends_with("· best {score}")

  tab.reload()
  expect tab.count(css("[role=tab]:nth-child(1) .earned")) == 2 and tab.count(css(".earned")) == 2
}

fn saved_under(tab: BrowserTab, key: Str) -> Bests {
  json.decode<Bests>(tab.stored(:local, key) else panic("nothing is saved under {key}"))
}

// Starts a take of a scene, with the boom left where it is. That's clean, but earns no stars.
fn roll_idle_take(title: Title) -> BrowserTab {
  tab = open_game(frames_a_second: 4)
  tab.click(scene_tab(title.label))
  tab.click("Roll take 1")
  tab
}

// The score on the verdict, which reads "Take 1 · sound 27 out of 100".
fn shown_score(tab: BrowserTab) -> Int {
  tab.texts(css(".score"))[0].split(' ').list()[4].to_int() else panic("the verdict has no score")
}

test "a best is saved under its own scene, and under no other" {
  set_time_limit(120s)
  title = each(Title.all)
  tab = roll_idle_take(title)
  wait(42s)
  score = shown_score(tab)
  expect tab.texts(css(".score")) == ["Take 1 · sound {score} out of 100 · best {score}"]

  // Leaving the scene doesn't carry its report along.
  for other in Title.all { tab.click(scene_tab(other.label)) }
  kept = saved_under(tab, "bests").scenes
  expect kept.keys() == [title.name] and kept.get(title.name)?.stars == 0
  expect kept.get(title.name)?.score == score
}

// This take is clean, with no stars and a score of 30.
fn shoot_up_to_cut(tab: BrowserTab) {
  roll_at(tab, 1, 350.0, 105.0)
  wait(37s)
  expect becomes_true(2s, () => tab.is_visible("Cut!"))
}

test "a scene that's left while \"Cut!\" shows has its bests saved, and its take wound back" {
  set_time_limit(120s)
  tab = open_game()
  shoot_up_to_cut(tab)
  tab.click(scene_tab("The Last Train"))
  wait(2s)
  expect tab.count(css(".takes button")) == 0
  for key in ["bests", "best-edits"] {
    expect tab.stored(:local, key) == `{"scenes":{"terrace":{"stars":0,"score":30}}}`
  }

  tab.click(scene_tab("The Terrace"))
  wait(1s)
  expect playhead(tab) == 0 and tab.is_enabled("Play")
  expect tab.texts(css(".score")) == ["Take 1 · sound 30 out of 100 · best 30"]
}

test "an earlier visit's best take can be beaten while its best edit stands" {
  set_time_limit(120s)
  edits = `{"scenes":{"terrace":{"stars":1,"score":83}}}`
  tab = open_game()
  tab.store(:local, "bests", `{"scenes":{"terrace":{"stars":0,"score":20}}}`)
  tab.store(:local, "best-edits", edits)
  tab.reload()
  expect tab.texts(css(".best-edit")) == ["Best edit: 1 star, sound 83"]
  shoot_up_to_cut(tab)
  expect tab.stored(:local, "bests") == `{"scenes":{"terrace":{"stars":0,"score":30}}}`
  expect tab.stored(:local, "best-edits") == edits
  choose_edit(tab)
  expect tab.texts(css(".score, .best-edit"))
    == ["The edit · sound 30 out of 100", "Best edit: 1 star, sound 83"]
}

test "two tabs that shoot at the same time keep each other's bests" {
  set_time_limit(120s)
  (station, ferry) = (roll_idle_take(:station), roll_idle_take(:ferry))
  station.store(:local, "bests", `{"scenes":{"terrace":{"stars":2,"score":80}}}`)
  wait(42s)
  kept = saved_under(station, "bests").scenes
  expect kept.get("terrace") == Best { stars: 2, score: 80 }
  expect kept.get("station")?.score == shown_score(station)
  expect kept.get("ferry")?.score == shown_score(ferry)
}

test "a best outlasts another tab's save that hadn't heard of it" {
  set_time_limit(120s)
  tab = roll_idle_take(:ferry)
  wait(42s)
  tab.store(:local, "bests", `{"scenes":{"terrace":{"stars":2,"score":80}}}`)
  kept = saved_under(tab, "bests").scenes
  expect kept.get("ferry")?.score == shown_score(tab) and kept.get("terrace")?.stars == 2
}

test "whatever another tab saves, each scene ends with the better of the two tabs' bests" {
  set_time_limit(120s)
  tab = roll_idle_take(:ferry)
  wait(42s)
  ours = Best { stars: 0, score: shown_score(tab) }
  (worse, higher, starred) =
    (Best { ..ours, score: 1 }, Best { ..ours, score: 99 }, Best { stars: 1, score: 1 })
  for (theirs, expected) in [(worse, ours), (ours, ours), (higher, higher), (starred, starred)] {
    tab.store(:local, "bests", json.encode(bests_of(ferry: theirs, terrace: theirs)))
    expect saved_under(tab, "bests") == bests_of(ferry: expected, terrace: theirs)
  }

  // Bests that were cleared, or that only a later version can read, aren't written over.
  for text in [none, some(`{"scenes":[]}`)] {
    tab.store(:local, "bests", text)
    expect tab.stored(:local, "bests") == text
  }
}

fn bests_of(ferry: Best, terrace: Best) -> Bests {
  Bests { scenes: Map.of([("ferry", ferry), ("terrace", terrace)], it => it) }
}

test "an edit is saved unwatched, and each scene ends with the better of two tabs' edits" {
  set_time_limit(120s)
  (station, ferry) = (roll_idle_take(:station), roll_idle_take(:ferry))
  wait(42s)
  ours = Best { stars: 0, score: shown_score(ferry) }
  expect saved_under(ferry, "best-edits").scenes.get("ferry") == ours
  expect saved_under(ferry, "best-edits").scenes.get("station")?.score == shown_score(station)

  station.close()
  takes = saved_under(ferry, "bests")
  (worse, starred) = (Best { ..ours, score: 1 }, Best { stars: 2, score: 1 })
  for (theirs, expected) in [(worse, ours), (starred, starred)] {
    ferry.store(:local, "best-edits", json.encode(bests_of(ferry: theirs, terrace: theirs)))
    expect saved_under(ferry, "best-edits") == bests_of(ferry: expected, terrace: theirs)
  }

  choose_edit(ferry)
  expect ferry.texts(css(".best-edit")) == ["Best edit: 2 stars, sound 1"]
  expect saved_under(ferry, "bests") == takes and ferry.count(css(".earned")) == 0
}

test "any take finds out that storage is full, but an unfinished edit saves nothing" {
  is_full = each(false, true)
  tab = open_game()
  tab.set_storage_full(is_full)
  tab.click("Roll take 1")
  wait(4s)
  expect tab.count(css("[role=alert]", showing: "couldn't be saved")) == 0
  tab.click("Cut")
  expect tab.count(css("[role=alert]", showing: "couldn't be saved")) == if is_full { 1 } else { 0 }
  expect tab.stored(:local, "bests") == if is_full { none } else { some(`{"scenes":{}}`) }
  expect tab.stored(:local, "best-edits") is none
}

test "saved stars that make no sense are ignored" {
  tab = open_game()
  tab.store(:local, "bests", `{"scenes":{"ferry":{"stars":3,"score":90}}}`)
  expect tab.count(css("[role=tab]:nth-child(3) .earned")) == 3
  tab.store(:local, "bests", `{"scenes":{"ferry":{"stars":9,"score":90}}}`)
  tab.reload()
  expect tab.count(css(".earned")) == 0 and tab.is_enabled("Roll take 1")
}
