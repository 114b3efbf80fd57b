import test_tabs { BrowserTab, css, wait }

import ../helpers { numbers, open_game, playhead, scene_tab }
import ../rules/geometry { Point, Stroke, point }

with test_tabs

// How far the drawn windshield, or its shadow, hangs below the top of the drawn frame.
fn depth_in_frame(tab: BrowserTab, line: Str) -> F64 {
  lowest = numbers(tab, line, "y2")[0] + numbers(tab, line, "stroke-width")[0] / 2.0
  lowest - numbers(tab, ".frame", "y")[0]
}

test "the alarm follows the shadow and the pole as they're drawn" {
  tab = open_game()
  tab.click(scene_tab("The Last Train"))
  var alarms = List<Text>()
  for y in [140.0, 152.0, 156.0, 159.5, 163.0] {
    helpers.point(tab, 360.0, y)
    wait(3s)
    expected = if depth_in_frame(tab, ".windshield line") > 0.0 {
      "Boom in shot"
    } else if depth_in_frame(tab, ".boom-shadow line:last-child") > 0.0 {
      "Shadow in shot"
    } else {
      "Camera frame"
    }

    expect tab.texts(css(".viewfinder text")) == [expected]
    if alarms.last() != expected { alarms.push(expected) }
  }

  expect alarms == ["Camera frame", "Shadow in shot", "Boom in shot"]
}

// The lines in a group of the drawing.
fn drawn(tab: BrowserTab, group: Str) -> List<Stroke> {
  List.filled_by(tab.count(css("{group} > line")), index => {
    at = ["x1", "y1", "x2", "y2", "stroke-width"].map(
      name => numbers(tab, "{group} > line:nth-child({index + 1})", name)[0]
    )
    Stroke { from: point(at[0], at[1]), to: point(at[2], at[3]), radius: at[4] / 2.0 }
  })
}

fn drawn_boom(tab: BrowserTab) -> List<Stroke> {
  drawn(tab, ".pole > g:first-child") + drawn(tab, ".windshield")
}

// How far the strokes stay outside a box of left, top, width and height, found by walking along
// them. It's negative if they reach in.
fn gap(strokes: [Stroke], box: [F64]) -> F64 {
  var least = F64.infinity()
  for stroke in strokes {
    for step in 0..=200 {
      at = stroke.from + (stroke.to - stroke.from) * (F64(step) / 200.0)
      nearest = point(at.x.clamp(box[0], box[0] + box[2]), at.y.clamp(box[1], box[1] + box[3]))
      least = min(least, (at - nearest).length() - stroke.radius)
    }
  }

  least
}

// The alarm that the drawing calls for, or none for a graze that could go either way.
fn alarm_for(tab: BrowserTab, frame: [F64]) -> List<Text>? {
  (boom, shadow) = (gap(drawn_boom(tab), frame), gap(drawn(tab, ".boom-shadow"), frame))
  if -0.8 < boom < 0.0 or -0.8 < shadow < 0.0 { return none }
  if boom < 0.0 { ["Boom in shot"] } else if shadow < 0.0 { ["Shadow in shot"] } else { [] }
}

// The boom is held still where only the ferry's rising lamp can throw its shadow into the frame.
fn roll_under_the_swell() -> BrowserTab {
  tab = open_game()
  tab.click(scene_tab("The Evening Ferry"))
  tab.click("Roll take 1")
  helpers.point(tab, 320.0, 118.0)
  wait(3s)
  tab
}

test "as the lamp moves, the shadow that's seen is the one that spoils the take" {
  set_time_limit(120s)
  tab = roll_under_the_swell()
  var alarms = List<List<Text>>()
  for _ in 0..10 {
    wait(600ms)
    frame = ["x", "y", "width", "height"].map(name => numbers(tab, ".frame", name)[0])
    expected = alarm_for(tab, frame) else continue
    expect tab.texts(css(".viewfinder.alarm text")) == expected
    if alarms.last() != expected { alarms.push(expected) }
  }

  expect alarms == [[], ["Shadow in shot"], []]
}

test "playback shows that shadow in the camera's picture just when it says so" {
  set_time_limit(120s)
  tab = roll_under_the_swell()
  wait(6s)
  tab.click("Cut")
  wait(2s)
  tab.click("Pause")
  expect tab.texts(css(".verdict h2")) == ["Spoiled"]
  expect tab.texts(css(".dips button")) == ["Shadow 0:01"]
  for (tick, alarm) in [(30, false), (170, true), (330, false)] {
    tab.type("Playback position", "{tick}")
    expected: List<Text> = if alarm { ["Shadow in shot"] } else { [] }
    expect alarm_for(tab, numbers(tab, ".picture", "viewBox")) == expected
    expect tab.texts(css(".alarm-tag")) == expected
  }
}

// The wall is 510/400 as far from the lamp as the boom is. The camera, whose lens is in front of
// (370, 170), sees it at 600/710 of its size.
fn on_the_wall(lamp: Point, at: Point) -> Point {
  (lamp + (at - lamp) * 1.275 - point(370.0, 170.0)) * (600.0 / 710.0) + point(370.0, 170.0)
}

test "every piece of the drawn boom casts its shadow from the drawn lamp" {
  set_time_limit(120s)
  tab = open_game()
  tab.click(scene_tab(each(Title.all).label))
  tab.click("Rehearse")
  helpers.point(tab, 480.0, 90.0)
  wait(3s)
  (lamp, boom, shadows) =
    (numbers(tab, ".lamp > g", "transform"), drawn_boom(tab), drawn(tab, ".boom-shadow"))
  expect boom.size == 11 and shadows.size == 11
  expect tab.is_visible(css(".boom-shadow")) and numbers(tab, ".boom-shadow", "opacity")[0] >= 0.3
  for i, piece in boom {
    expect (shadows[i].from - on_the_wall(point(lamp[0], lamp[1]), piece.from)).length() < 0.05
    expect (shadows[i].to - on_the_wall(point(lamp[0], lamp[1]), piece.to)).length() < 0.05
    expect shadows[i].radius.is_near(piece.radius * 1.275 * 600.0 / 710.0, 0.01)
  }
}

test "playback's picture has the frame's shape in any window, so it shows nothing outside it" {
  tab = roll_under_the_swell()
  wait(1s)
  tab.click("Cut")
  wait(2s)
  for (width, height) in [(1280, 800), (2560, 700), (360, 740), (740, 360)] {
    tab.resize(width, height)
    (box, frame) = (tab.bounding_box(css(".picture")), numbers(tab, ".picture", "viewBox"))
    expect box.height.is_near(box.width * frame[3] / frame[2], 0.1)
  }
}

test "the distance on the meter is the one between the drawn microphone and the drawn mouth" {
  tab = open_game()
  tab.click("Rehearse")
  helpers.point(tab, 450.0, 90.0)
  wait(15s)

  // The nose is 19 along the microphone from its mount.
  (mount, head) =
    (numbers(tab, ".microphone", "transform"), numbers(tab, ".gown .head", "transform"))
  lips = numbers(tab, ".gown .mouth", "transform")
  turn = mount[2].to_radians()
  (dx, dy) = (
    head[0] + lips[0] - mount[0] + 19.0 * turn.sin(),
    head[1] + lips[1] - mount[1] - 19.0 * turn.cos(),
  )
  (number, rest) = tab.texts(css(".meter small"))[0].cut(' ')
  expect rest == "cm from Vera" and (number.to_float() else 0.0).is_near(dx.hypot(dy), 1.0)
}

test "only the actor who is speaking moves their mouth" {
  tab = open_game(frames_a_second: 20)
  shut = ["tuxedo", "gown"].map(who => tab.attribute(css(".{who} .mouth path"), "d"))
  tab.click("Rehearse")
  wait(2800ms)
  expect tab.attribute(css(".tuxedo .mouth path"), "d") != shut[0]
  expect tab.attribute(css(".gown .mouth path"), "d") == shut[1]
}

test "the dashed frame is where the camera will be in a second and a half" {
  tab = open_game()
  tab.click("Rehearse")
  wait(8s)
  expect tab.attribute(css(".coming"), "d") == "M255 140H475V263.75H255Z"
  expect numbers(tab, ".frame", "width")[0] > 222.0
}

test "while the camera moves, the white frame is the one that the take is judged by" {
  tab = open_game()
  tab.click("Roll take 1")
  wait(9s)

  // The camera pushes in from tick 240 to tick 480.
  tick = playhead(tab)
  expect 340 < tick < 380
  frame = Title.terrace.scene().frame_at(tick)
  for (name, judged) in [
    ("x", frame.left()),
    ("y", frame.top),
    ("width", frame.width),
    ("height", frame.height()),
  ] {
    expect numbers(tab, ".frame", name)[0].is_near(judged, 0.01)
  }
}
