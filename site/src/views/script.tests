import test_tabs { css, wait }

import ../helpers { open_game, scene_tab }
import ../scenes/program { Title }

with test_tabs

test "each line is graded once it has been spoken, and not in a rehearsal" {
  tab = open_game()
  tab.click("Rehearse")
  wait(8s)
  expect tab.count(css(".grade")) == 0
  expect tab.texts(css("li[aria-current=true] p")) == ["Let them ask. I came out to see the moon."]
  tab.click("Roll take 1")
  wait(6s)
  expect tab.count(css(".grade")) == 0
  wait(2s)
  expect tab.count(css(".grade")) == 1
}

test "a boom that's left where it starts spoils nothing, and loses the far lines" {
  tab = open_game()
  tab.click("Roll take 1")
  wait(40s)
  expect tab.texts(css(".verdict h2")) == ["Clean, but unusable"]
  expect tab.name_of(css(".verdict .stars")) == "0 of 3 stars"
  for row in 1..=8 { expect tab.count(css("li:nth-child({row}) .grade")) == 1 }

  // For his third line, Anton's mouth is at about (339, 177). That's 103 cm from the nose, for a
  // level of 54. It's 58 degrees off aim and 118 off his face, for a tone of 50. So the score
  // is 27.
  expect tab.texts(css("li:nth-child(3) :is(.fault, .grade)")) == ["off mic", "Lost 27"]
  expect tab.count(css("li:nth-child(3) .word.lost")) == 7

  scores = tab.texts(css(".grade")).map(text => (text.cut(' ').1 else "").to_int() else -999)
  average = scores.sum() / 8
  expect tab.texts(css(".score")) == ["Take 1 · sound {average} out of 100 · best {average}"]
}

test "a first take goes as README.md says" {
  set_time_limit(120s)
  tab = open_game()
  tab.press("r")
  wait(40s)
  expect tab.texts(css(".verdict h2, .score"))
    == ["Clean, but unusable", "Take 1 · sound 13 out of 100 · best 13"]
  expect tab.texts(css(".grade"))[0] == "Muddy 45" and tab.count(css(".grade.lost")) == 7
  expect tab.is_visible("Pause")
}

test "a take that's cut early still has one grade for each line, and the next starts afresh" {
  tab = open_game()
  tab.click("Roll take 1")
  wait(8s)
  tab.click("Cut")
  expect tab.texts(css(".verdict h2")) == ["Cut short"] and tab.count(css(".grade")) == 8
  expect tab.count(css(".fault", text: "cut before its end")) == 7
  tab.click("Roll take 2")
  expect tab.count(css(".verdict")) == 0 and tab.count(css(".grade")) == 0
}

test "the grades that are stamped during a take are those of its report" {
  tab = open_game()
  tab.click("Roll take 1")
  wait(16s)
  stamped = tab.texts(css(".grade"))
  expect stamped.size == 3 and Set.of(stamped).size == 3
  tab.click("Cut")
  expect tab.texts(css(".grade"))[..3] == stamped
}

test "every line of every scene is listed, with exactly one grade" {
  set_time_limit(120s)
  (title, count) = each((Title.terrace, 8), (Title.station, 9), (Title.ferry, 10))
  tab = open_game()
  tab.click(scene_tab(title.label))
  expect tab.texts(css(".script p")) == title.scene().lines.map(line => line.text)
  tab.click("Roll take 1")
  wait(4s)
  tab.click("Cut")
  expect tab.count(css(".grade")) == count
  for row in 1..=count { expect tab.count(css("li:nth-child({row}) .grade")) == 1 }
}
