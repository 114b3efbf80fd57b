import ../scenes/terrace
import ./geometry { point }
import ./track { Track }

// The terrace's first frame has its top at 138, and the microphone hangs 19 below its mount.
const safe = Pose { mount: point(345.0, 110.0) }
const too_low = Pose { mount: point(345.0, 125.0) }

fn take_of(scene: Scene, poses: [Pose]) -> Take {
  var it = Take(scene)
  for pose in poses { it.record(pose, 100) }
  it
}

test "the worst rumble doesn't spoil a take, and one tick in the frame does" {
  expect not take_of(terrace.scene(), [safe, safe, safe]).is_spoiled()
  expect take_of(terrace.scene(), [safe, too_low, safe]).is_spoiled()
}

test "each dip is listed once, with its ticks" {
  it = take_of(terrace.scene(), [too_low, too_low, safe, safe, too_low])
  expect it.dips()
    == [Dip { intruder: :pole, start: 0, end: 2 }, Dip { intruder: :pole, start: 4, end: 5 }]
}

test "a high lamp throws the shadow of a safe pole into the frame" {
  lit_from_above = Scene { ..terrace.scene(), lamp: Track { start: point(370.0, 30.0) } }
  expect take_of(lit_from_above, [safe, too_low]).dips()
    == [Dip { intruder: :shadow, start: 0, end: 1 }, Dip { intruder: :pole, start: 1, end: 2 }]
}

test "nothing is recorded after the scene ends" {
  it = take_of(Scene { ..terrace.scene(), ticks: 2 }, [safe, safe, too_low])
  expect it.is_complete() and not it.is_spoiled()
}
