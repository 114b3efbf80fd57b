// The shape of the boom at one instant.
import ./geometry { Point, Stroke, point }
import ./hearing { Microphone }

const pole_pieces = 8
const hanger_length = 8.0

// `mount` is the pivot that the microphone hangs from. The pole's tip has bent `flex` centimeters
// below a straight line, and the microphone points `tilt` degrees to the right of straight down.
pub data Pose { mount: Point, flex: F64 = 0.0, tilt: F64 = 0.0 }

// Where the operator's front hand is. They lean after the microphone a little.
pub fn Pose.grip(self) -> Point {
  point(58.0 + @mount.x * 0.05, (52.0 + (@mount.y - @flex) * 0.58).clamp(114.0, 220.0))
}

// A point on the pole, from 0 at the grip to 1 at the tip. The butt is a little below 0.
pub fn Pose.along_pole(self, part: F64) -> Point {
  straight_tip = @mount - point(0.0, hanger_length + @flex)
  bend = if part > 0.0 { @flex * part * part } else { 0.0 }
  @grip() + (straight_tip - @grip()) * part + point(0.0, bend)
}

// A point on the pole, some centimeters behind the grip.
pub fn Pose.behind_grip(self, length: F64) -> Point {
  @along_pole(-length / (@along_pole(-1.0) - @grip()).length())
}

fn Pose.axis(self) -> Point { point(0.0, 1.0).rotated(-@tilt) }

pub fn Pose.microphone(self) -> Microphone {
  Microphone { nose: @mount + @axis() * 19.0, axis: @axis() }
}

// The furry cover that the microphone sits in.
pub fn Pose.windshield(self) -> Stroke {
  Stroke { from: @mount - @axis() * 5.0, to: @mount + @axis() * 14.0, radius: 5.0 }
}

// The pole from its butt to its tip, and then the hanger.
pub fn Pose.pole(self) -> List<Stroke> {
  var strokes: List<Stroke> = [Stroke { from: @behind_grip(110.0), to: @grip(), radius: 2.2 }]
  for piece in 0..pole_pieces {
    strokes.push(Stroke {
      from: @along_pole(F64(piece) / F64(pole_pieces)),
      to: @along_pole(F64(piece + 1) / F64(pole_pieces)),
      radius: 2.1 - F64(piece / 2) * 0.25,
    })
  }

  strokes.push(Stroke { from: @along_pole(1.0), to: @mount, radius: 1.0 })
  strokes
}

// Everything that has to stay out of the picture.
pub fn Pose.silhouette(self) -> List<Stroke> {
  var strokes = @pole()
  strokes.push(@windshield())
  strokes
}
