// Where an actor is at each moment of a scene.
import ./geometry { Point, floor_y, point }
import ./hearing { Mouth }
import ./track { Track, ease }

pub const left = -1.0
pub const right = 1.0

// `lean` is in degrees forward. `sit`, `kneel` and `reach`, which holds out a hand, go from 0 to 1.
pub data Stance {
  x: F64,
  facing: F64,
  lean: F64 = 0.0,
  sit: F64 = 0.0,
  kneel: F64 = 0.0,
  reach: F64 = 0.0,
}

pub Stance is vector

pub type Costume = gown | tuxedo | red_coat | trench_coat | sundress | sailor | crew

// `pitch` is in hertz, and `throat` scales the resonances of the voice.
pub data Actor {
  name: Text,
  costume: Costume,
  height: F64,
  pitch: F64,
  throat: F64,
  blocking: Track<Stance>,
}

const turning_seconds = 0.55

pub fn Actor.stance(self, time: F64) -> Stance {
  now = @blocking.at(time)
  var stance = now.from + (now.to - now.from) * now.progress()

  // People turn first and then walk, and they sway even when they're standing still.
  turn = ease(now.elapsed / min(turning_seconds, now.length))
  stance.facing = now.from.facing + (now.to.facing - now.from.facing) * turn
  stance.lean += 1.3 * (time * 1.1 + @pitch).sin() + 0.6 * (time * 2.3 + @height).sin()
  stance
}

// How large the actor is, next to someone of 172 centimeters.
pub fn Actor.build(self) -> F64 { @height / 172.0 }

// `tilt` is how many degrees clockwise the spine leans on the screen.
pub data Spine { hip: Point, shoulder: Point, head: Point, tilt: F64 }

pub fn Actor.spine(self, stance: Stance) -> Spine {
  hip = point(stance.x, floor_y - (88.0 - 38.0 * stance.sit - 41.0 * stance.kneel) * @build())
  tilt = stance.lean * stance.facing
  up = point(0.0, -1.0).rotated(tilt)
  shoulder = hip + up * 50.0 * @build()
  Spine { hip, shoulder, head: shoulder + up * 20.0, tilt }
}

// Where the mouth is on a head that's upright, from its center.
pub fn mouth_on_head(facing: F64) -> Point { point(facing * 7.0, 7.0) }

pub fn Actor.mouth(self, time: F64) -> Mouth {
  stance = @stance(time)
  spine = @spine(stance)
  Mouth { at: spine.head + mouth_on_head(stance.facing).rotated(spine.tilt), facing: stance.facing }
}
