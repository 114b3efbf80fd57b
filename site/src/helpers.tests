import test_tabs { BrowserTab, becomes_true, css, open_blank_tab, wait }

// The game catches up on the ticks between frames, so a few frames a second make a test quicker.
pub fn open_game(frames_a_second: Int = 5) -> BrowserTab {
  tab = open_blank_tab()
  tab.set_frame_rate(frames_a_second)
  tab.visit("/")
  tab
}

pub fn open_phone(width: Int, height: Int) -> BrowserTab {
  tab = open_blank_tab()
  tab.add_touch_screen()
  tab.resize(width, height)
  tab.set_frame_rate(5)
  tab.visit("/")
  tab
}

pub fn is_on_screen(tab: BrowserTab, target: Str, width: Int, height: Int) -> Bool {
  box = tab.bounding_box(target)
  0.0 <= box.x <= F64(width) - box.width and 0.0 <= box.y <= F64(height) - box.height
}

// Points at a place on the stage, in its own centimeters.
pub fn point(tab: BrowserTab, x: F64, y: F64) {
  scale = tab.bounding_box(css("#stage")).width / 640.0
  tab.point_at(css("#stage"), x * scale, y * scale)
}

// Rolls from a line, and rests the boom at a place from the start of the countdown.
pub fn roll_at(tab: BrowserTab, line: Int, x: F64, y: F64, flips: Bool = false) {
  tab.click("Roll from line {line}")
  point(tab, x, y)
  if flips { tab.press("f") }
}

pub fn scene_tab(label: Str) -> Text { css("[role=tab]", showing: label) }

pub fn choose_edit(tab: BrowserTab) { tab.click(css(".takes button", showing: "The edit")) }

// The numbers in an attribute such as "translate(1 2) rotate(3)".
pub fn numbers(tab: BrowserTab, selector: Str, attribute: Str) -> List<F64> {
  text = tab.attribute(css(selector), attribute) else panic("{selector} has no {attribute}")
  text.replace("(", " ").replace(")", " ").split(' ').list().filter_map(word => word.to_float())
}

// Where the microphone is drawn, and how many degrees it points to the right, all rounded.
pub fn microphone(tab: BrowserTab) -> (Int, Int, Int) {
  drawn = numbers(tab, ".microphone", "transform").map(it => it.round().to_int_clamped())
  (drawn[0], drawn[1], -drawn[2])
}

// The tick that the tape shows.
pub fn playhead(tab: BrowserTab) -> Int {
  path = tab.attribute(css(".playhead"), "d") else panic("the tape has no playhead")
  path[1..].cut('-').0.to_int() else panic("{path} has no tick")
}

// It may overshoot by a frame.
pub fn wait_for_tick(tab: BrowserTab, tick: Int) {
  wait(1s * (tick - playhead(tab)) / 60)
  expect becomes_true(4s, () => playhead(tab) >= tick)
}
