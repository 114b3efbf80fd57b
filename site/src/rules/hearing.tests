import ./geometry { point }

const pointing_down = Microphone { nose: point(100.0, 100.0), axis: point(0.0, 1.0) }

test "distance and direction are measured from the microphone's nose to the mouth" {
  // The mouth is at the far corner of a 3-4-5 triangle, whose small angle is 37 degrees.
  at = point(130.0, 140.0)
  expect placement(pointing_down, Mouth { at, facing: -1.0 })
    == Placement { distance: 50, off_axis: 37, off_face: 53 }
  expect placement(pointing_down, Mouth { at, facing: 1.0 }).off_face == 127
  expect placement(pointing_down, Mouth { at, facing: 0.0 }).off_face == 90

  aimed = Microphone { ..pointing_down, axis: point(0.6, 0.8) }
  turned_away = Microphone { ..pointing_down, axis: point(-0.6, 0.8) }
  expect placement(aimed, Mouth { at, facing: -1.0 }).off_axis == 0
  expect placement(turned_away, Mouth { at, facing: -1.0 }).off_axis == 74
}

test "a microphone that touches the mouth hears it at full level" {
  touching = placement(pointing_down, Mouth { at: pointing_down.nose, facing: 1.0 })
  expect touching.clarity(:whisper, 0) == 100
}

test "distance, aim and rumble each take their share" {
  far = Placement { distance: 112, off_axis: 0, off_face: 90 }
  expect (far.level(:whisper), far.level(:murmur), far.level(:call)) == (39, 50, 71)
  expect Placement { ..far, off_axis: 45 }.brightness() == 68
  expect Placement { ..far, off_face: 170 }.brightness() == 70
  expect Placement { ..far, off_axis: 45 }.clarity(:murmur, 0) == 34
  expect far.clarity(:murmur, 80) == 20
}
