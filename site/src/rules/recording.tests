import ../scenes/program { Title }
import ../scenes/terrace
import ./geometry { point }
import ./track { Track }

// The terrace's first frame has its top at 138, and the microphone hangs 19 below its mount.
const safe = Pose { mount: point(345.0, 110.0) }
const too_low = Pose { mount: point(345.0, 125.0) }

fn take_of(scene: Scene, poses: [Pose]) -> Take {
  var it = Take(scene)
  for pose in poses { it.record(pose, 100) }
  it
}

test "the worst rumble doesn't spoil a take, and one tick in the frame does" {
  expect not take_of(terrace.scene(), [safe, safe, safe]).is_spoiled()
  expect take_of(terrace.scene(), [safe, too_low, safe]).is_spoiled()
}

test "each dip is listed once, with its ticks" {
  it = take_of(terrace.scene(), [too_low, too_low, safe, safe, too_low])
  expect it.dips()
    == [Dip { intruder: :pole, start: 0, end: 2 }, Dip { intruder: :pole, start: 4, end: 5 }]
}

fn lit_from_above() -> Scene {
  Scene { ..terrace.scene(), lamp: Track { start: point(370.0, 30.0) } }
}

test "a high lamp throws the shadow of a safe pole into the frame" {
  expect take_of(lit_from_above(), [safe, too_low]).samples.map(it => it.intruder)
    == [:shadow, :pole]
}

test "a stay in the frame is one dip, which is the boom's if the pole was in at any moment" {
  high = Pose { mount: point(160.0, 30.0) }
  it = take_of(lit_from_above(), [safe, too_low, safe, high, safe, safe, high, too_low, safe])
  expect it.dips() == [
    Dip { intruder: :pole, start: 0, end: 3 },
    Dip { intruder: :shadow, start: 4, end: 6 },
    Dip { intruder: :pole, start: 7, end: 9 },
  ]
}

test "nothing is recorded after the scene ends" {
  it = take_of(Scene { ..terrace.scene(), ticks: 2 }, [safe, safe, too_low])
  expect it.is_complete() and not it.is_spoiled()
}

test "a pickup knows the line that it was rolled from" (title: Title) {
  scene = title.scene()
  expect Take(scene).pickup_line() is none
  for line in 1..scene.lines.size {
    expect Take(scene, start: scene.passage_start(line)).pickup_line() == line
  }
}
