// What the tests of the rules and the sound set up in the same way.
import ../scenes/terrace
import ./boom { Controls, Twist }
import ./geometry { point }
import ./pose { Pose }
import ./recording { Take }

// The twist is in notches to the right of straight down. The game starts with it at -2.
pub fn aimed_at(x: F64, y: F64, twist: Twist = -2) -> Controls {
  var controls = Controls()
  controls.aim_at(point(x, y))
  controls.twist_by(i8(twist - controls.twist))
  controls
}

// A take of The Terrace in which the boom never moves.
pub fn parked_take(pose: Pose, from: Size = 0, until: Size = 2100) -> Take {
  var it = Take(terrace.scene(), start: from)
  while it.end() < until { it.record(pose, 0) }
  it
}

// What's played of each of The Terrace's lines when the waits are skipped, as its first tick and
// the one after its last.
pub const every_line: List<(Int, Int)> = [
  (81, 269),
  (333, 525),
  (585, 742),
  (801, 988),
  (1065, 1240),
  (1317, 1496),
  (1557, 1688),
  (1761, 1912),
]
