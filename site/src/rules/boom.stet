// How the boom moves. It's three springs: the operator's arms, the flex of the pole, and the mount
// that the microphone swings in.
import ./clock { tick_seconds }
import ./geometry { Point, point }
import ./hearing { Percent }
import ./pose { Pose }

// The pole is twisted in notches, to point the microphone left or right of straight down.
pub type Twist = Int where -6 <= it <= 6
pub const notch_degrees = 15

// What the player is asking for. The boom takes a while to get there.
pub type Controls { pub readonly aim: Point, pub readonly twist: Twist }

pub fn Controls.new() -> Controls { Controls { aim: point(300.0, 70.0), twist: -2 } }

pub fn Controls.aim_at(edit self, target: Point) {
  if not (target.x.is_finite() and target.y.is_finite()) { return }
  @aim = point(target.x.clamp(150.0, 610.0), target.y.clamp(30.0, 295.0))
}

pub fn Controls.twist_by(edit self, notches: i8) { @twist = (@twist + notches).clamp(-6, 6) }

// Points the microphone as far to the other side. From straight down, it turns to the right.
pub fn Controls.flip(edit self) {
  @twist = if @twist == 0 { 2 } else { -@twist }
}

pub fn Controls.tilt(self) -> F64 { F64(@twist * notch_degrees) }

// The hardest that the arms can push, in centimeters a second squared. They have this much for a
// swing and as much for a lift, so that lifting the pole never leaves too little to stop it.
const strength = 1000.0

// Any faster than this, and they couldn't stop the pole before the edge of the stage.
const top_speed = 320.0

// The pole can keep up with someone walking, at this many centimeters a second, without a sound.
const quiet_speed = 75.0

data Spring { at: F64 = 0.0, speed: F64 = 0.0 }

fn Spring.advance(edit self, rest: F64, stiffness: F64, damping: F64, push: F64) {
  @speed += (stiffness * (rest - @at) - damping * @speed + push) * tick_seconds
  @at += @speed * tick_seconds
}

pub type Boom {
  position: Point,
  velocity: Point = Point {},
  bounce: Spring = Spring {},
  tilt: Spring,
  shake: F64 = 0.0,
}

// A boom that's at rest where the controls ask for it.
pub fn Boom.new(controls: Controls) -> Boom {
  Boom { position: controls.aim, tilt: Spring { at: controls.tilt() } }
}

pub fn Boom.advance(edit self, controls: Controls) {
  wanted = ((controls.aim - @position) * 2.9).limited_to(top_speed)
  effort = (wanted - @velocity) * 9.0
  push = point(effort.x.clamp(-strength, strength), effort.y.clamp(-strength, strength))
  @velocity += push * tick_seconds
  @position += @velocity * tick_seconds

  // The tip is left behind by a lift or a drop, and a swing sets it nodding too.
  whip = (push.x.abs() * 0.22 - push.y * 0.7) * @extension()
  @bounce.advance(0.0, 70.0, 2.4, whip)
  @tilt.advance(controls.tilt(), 110.0, 14.0, -push.x * 1.2)

  // A rumble starts at once, and takes a moment to die away.
  @shake += (@haste() - @shake) * if @haste() > @shake { 0.35 } else { 0.07 }
}

// How far out the pole is, which is about 1 in the middle of the stage.
fn Boom.extension(self) -> F64 { @position.x / 380.0 }

fn Boom.haste(self) -> F64 {
  swinging = max(0.0, @velocity.length() - quiet_speed) / 130.0
  bouncing = max(0.0, @bounce.speed.abs() - 25.0) / 120.0
  twisting = max(0.0, @tilt.speed.abs() - 150.0) / 600.0
  min(1.0, swinging + bouncing + twisting)
}

pub fn Boom.rumble(self) -> Percent { (@shake * 100.0).to_int_clamped(0, 100) }

// The pole sags further the longer it is, which the operator allows for by aiming high.
pub fn Boom.pose(self) -> Pose {
  sag = 20.0 * @extension() * @extension()
  Pose { mount: @position + point(0.0, @bounce.at), flex: sag + @bounce.at, tilt: @tilt.at }
}
