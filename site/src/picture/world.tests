import test_tabs { BrowserTab, css, wait }

import ../helpers { numbers, open_game }

with test_tabs

// How far the drawn windshield, or its shadow, hangs below the top of the drawn frame.
fn depth_in_frame(tab: BrowserTab, line: Str) -> F64 {
  lowest = numbers(tab, line, "y2")[0] + numbers(tab, line, "stroke-width")[0] / 2.0
  lowest - numbers(tab, ".frame", "y")[0]
}

test "the alarm follows the shadow and the pole as they're drawn" {
  tab = open_game()
  tab.click(css("[role=tab]", showing: "The Last Train"))
  var alarms = List<Text>()
  for y in [140.0, 152.0, 156.0, 159.5, 163.0] {
    helpers.point(tab, 360.0, y)
    wait(3s)
    expected = if depth_in_frame(tab, ".windshield line") > 0.0 {
      "Boom in shot"
    } else if depth_in_frame(tab, ".boom-shadow line:last-child") > 0.0 {
      "Shadow in shot"
    } else {
      "Camera frame"
    }

    expect tab.texts(css(".viewfinder text")) == [expected]
    if alarms.last() != expected { alarms.push(expected) }
  }

  expect alarms == ["Camera frame", "Shadow in shot", "Boom in shot"]
}

test "the distance on the meter is the one between the drawn microphone and the drawn mouth" {
  tab = open_game()
  tab.click("Rehearse")
  helpers.point(tab, 450.0, 90.0)
  wait(15s)

  // The nose is 19 along the microphone from its mount.
  (mount, head) =
    (numbers(tab, ".microphone", "transform"), numbers(tab, ".gown .head", "transform"))
  lips = numbers(tab, ".gown .mouth", "transform")
  turn = mount[2].to_radians()
  (dx, dy) = (
    head[0] + lips[0] - mount[0] + 19.0 * turn.sin(),
    head[1] + lips[1] - mount[1] - 19.0 * turn.cos(),
  )
  (number, rest) = tab.texts(css(".meter small"))[0].cut(' ')
  expect rest == "cm from Vera" and (number.to_float() else 0.0).is_near(dx.hypot(dy), 1.0)
}

test "only the actor who is speaking moves their mouth" {
  tab = open_game(frames_a_second: 20)
  shut = ["tuxedo", "gown"].map(who => tab.attribute(css(".{who} .mouth path"), "d"))
  tab.click("Rehearse")
  wait(2800ms)
  expect tab.attribute(css(".tuxedo .mouth path"), "d") != shut[0]
  expect tab.attribute(css(".gown .mouth path"), "d") == shut[1]
}

test "the dashed frame is where the camera will be in a second and a half" {
  tab = open_game()
  tab.click("Rehearse")
  wait(8s)
  expect tab.attribute(css(".coming"), "d") == "M255 140H475V263.75H255Z"
  expect numbers(tab, ".frame", "width")[0] > 222.0
}
