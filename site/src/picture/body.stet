// Fleshes out an actor's stance into limbs and a face, for drawing. None of this changes what's
// heard.
import math { pi }

import ../rules/actor { Actor, Spine, Stance }
import ../rules/clock { seconds_at }
import ../rules/geometry { Point, Stroke, floor_y, point }
import ../rules/scene { Role, Scene }
import ../rules/speech { Vowel }
import ../rules/track { ease }

pub data Limb { root: Point, joint: Point, end: Point }

// `jaw` goes from 0 when the mouth is shut to 1, and `eyes` from 0 when they're shut to 1.
pub data Face { jaw: F64 = 0.0, eyes: F64 = 1.0 }

pub data Body {
  spine: Spine,
  facing: F64,
  build: F64,
  near_arm: Limb,
  far_arm: Limb,
  near_leg: Limb,
  far_leg: Limb,
  face: Face,
}

// Two equal bones from `root` to `end`. A `bend` of 1 puts a hanging limb's joint to the right.
pub fn limb(root: Point, end: Point, bone: F64, bend: F64) -> Limb {
  span = end - root
  length = max(span.length(), 1.0)
  bulge = max(0.0, bone * bone - length * length / 4.0).sqrt()
  Limb { root, joint: root + span / 2.0 + point(span.y, -span.x) * (bend * bulge / length), end }
}

pub fn body_of(scene: Scene, role: Role, tick: Int) -> Body {
  (actor, time) = (scene.actor(role), seconds_at(tick))
  stance = actor.stance(time)
  pace = ((actor.stance(time + 0.05).x - actor.stance(time - 0.05).x) / 2.0).clamp(-1.0, 1.0)
  gesture = gesture_at(scene, role, tick)
  Body {
    spine: actor.spine(stance),
    facing: stance.facing,
    build: actor.build(),
    near_arm: arm(actor, stance, pace, 1.0, stance.reach),
    far_arm: arm(actor, stance, pace, -1.0, max(gesture, stance.reach * 0.9)),
    near_leg: leg(actor, stance, pace, 1.0),
    far_leg: leg(actor, stance, pace, -1.0),
    face: Face { jaw: jaw_at(scene, role, tick), eyes: eyes_at(time + actor.height, stance) },
  }
}

// A foot swings this far either way. Its timing goes by distance, so that it doesn't slide.
const half_stride = 16.0

// `side` is 1 for the limb that's nearer the camera, and -1 for the other.
fn leg(actor: Actor, stance: Stance, pace: F64, side: F64) -> Limb {
  phase = stance.x / half_stride
  swing = side * phase.sin() * half_stride * pace.abs()
  lift = max(0.0, side * phase.cos() * pace) * 5.0
  forward = stance.sit * 40.0 - stance.kneel * side * 39.0 - side * 4.0
  foot = point(stance.x + swing + forward * stance.facing, floor_y - 4.0 - lift)
  hip = actor.spine(stance).hip - point(side * stance.facing * 3.0, 0.0)
  limb(hip, foot, (88.0 * actor.build() - 3.6) / 2.0, stance.facing)
}

fn arm(actor: Actor, stance: Stance, pace: F64, side: F64, reach: F64) -> Limb {
  shoulder = actor.spine(stance).shoulder + point(-side * stance.facing * 7.0, 5.0)
  swing = -side * (stance.x / half_stride).sin() * 9.0 * pace.abs()
  hanging = point(swing + stance.facing * (3.0 + 20.0 * stance.sit), 48.0 - 8.0 * stance.sit)
  held_out = point(stance.facing * (30.0 + side * 7.0), 22.0 + side * 4.0)
  hand = shoulder + (hanging + (held_out - hanging) * reach) * actor.build()
  limb(shoulder, hand, 24.6 * actor.build(), -stance.facing)
}

// Actors talk with one hand.
fn gesture_at(scene: Scene, role: Role, tick: Int) -> F64 {
  line = scene.lines.first_where(it => it.role == role and it.is_spoken_at(tick)) else return 0.0
  raised = ease(F64(min(tick - line.start, line.end - tick)) / 36.0)
  raised * (0.6 + 0.12 * (F64(tick) / 11.0).sin())
}

table openness(vowel: Vowel) -> F64 {
  :ah        => 1.0
  :eh or :oh => 0.75
  else       => 0.5
}

fn jaw_at(scene: Scene, role: Role, tick: Int) -> F64 {
  syllable = scene.syllable_at(role, tick) else return 0.0
  openness(syllable.vowel) * (pi * syllable.progress(seconds_at(tick))).sin()
}

// Eyes blink every few seconds, and close for a kiss.
fn eyes_at(time: F64, stance: Stance) -> F64 {
  if time.floor_mod(3.7) < 0.12 { 0.0 } else { 1.0 - ease((stance.reach - 0.9) * 10.0) }
}

// Rough enough for a shadow.
pub fn Body.silhouette(self) -> List<Stroke> {
  var strokes: List<Stroke> = [
    Stroke { from: @spine.head, to: @spine.head + point(0.0, 1.0), radius: 13.0 },
    Stroke { from: @spine.head, to: @spine.shoulder, radius: 4.5 },
    Stroke { from: @spine.shoulder + point(0.0, 8.0), to: @spine.hip, radius: 13.0 },
  ]

  for leg in [@near_leg, @far_leg] {
    strokes.push(Stroke { from: leg.root, to: leg.joint, radius: 8.0 })
    strokes.push(Stroke { from: leg.joint, to: leg.end, radius: 6.0 })
  }

  strokes
}

test "a limb's bones keep their length, and bend the way that's asked" {
  bent = limb(point(0.0, 0.0), point(0.0, 60.0), 50.0, 1.0)
  expect (bent.joint - point(40.0, 30.0)).length() < 1e-9
}
