// Turns the pointer, fingers and keys into the boom's controls.
import ./rules/boom { Controls }
import ./rules/clock { tick_seconds }
import ./rules/geometry { Point, point, stage_width }

pub var controls = Controls()

var held_arrows = Set<Text>()
var wheel_travel = 0.0

// The finger that's dragging the boom, and where it last was.
var finger: (Int, Point)? = none

pub fn flip() { @controls.flip() }
pub fn twist(notches: i8) { @controls.twist_by(notches) }

fn on_stage(event: PointerEvent) -> Point { point(event.x, event.y) * (stage_width / event.width) }

// A click flips the microphone, and so does a second finger.
pub fn press(event: PointerEvent) {
  if event.touch and @finger is none {
    @finger = (event.id, on_stage(event))
  } else if event.button == 0 {
    flip()
  }
}

// The boom goes to a mouse. A finger would hide it there, so a finger drags it from anywhere.
pub fn move(event: PointerEvent) {
  if not event.touch {
    @controls.aim_at(on_stage(event))
  } else if @finger is some((id, last)) and id == event.id {
    @controls.aim_at(@controls.aim + on_stage(event) - last)
    @finger = (id, on_stage(event))
  }
}

pub fn lift(event: PointerEvent) {
  if @finger is some((id, _)) and id == event.id { @finger = none }
}

// A trackpad sends many small turns where a mouse sends one large one.
const wheel_notch = 50.0

pub fn turn_wheel(event: PointerEvent) {
  @wheel_travel += event.dy
  if @wheel_travel.abs() < wheel_notch { return }
  twist(if @wheel_travel > 0.0 { 1 } else { -1 })
  @wheel_travel = 0.0
}

pub fn hold(arrow: Str) { @held_arrows.add(arrow) }
pub fn release(arrow: Str) { @held_arrows.swap_remove(arrow) }

// A key that's let go once the focus has left is never reported.
pub fn release_all() { @held_arrows = Set<Text>() }

// In centimeters a second. This is just slow enough to be silent.
const arrow_speed = 70.0

pub fn advance() {
  if @held_arrows.is_empty() { return }
  heading = point(axis("ArrowLeft", "ArrowRight"), axis("ArrowUp", "ArrowDown")).limited_to(1.0)
  @controls.aim_at(@controls.aim + heading * (arrow_speed * tick_seconds))
}

fn axis(backward: Str, forward: Str) -> F64 {
  (if @held_arrows.has(forward) { 1.0 } else { 0.0 })
    - if @held_arrows.has(backward) { 1.0 } else { 0.0 }
}
