// Checks the scenes' difficulty, by having a simple robot play each of them.
import ../rules/boom { Boom, Controls }
import ../rules/clock { seconds_at }
import ../rules/geometry { Point, point }
import ../rules/grading { Report }
import ../rules/recording
import ../rules/scene { Scene }
import ../rules/session { Session }
import ./program { Title }

// Plays a take with the controls set ten times a second, as quickly as a person might.
fn shoot(scene: Scene, take controls: Controls, play: fn(edit Controls, Int)) -> Report {
  var session = Session(scene, controls)
  session.roll()
  while not session.has_finished_take() {
    if session.tick() % 6 == 0 { play(edit controls, session.tick()) }
    session.advance(controls)
  }

  grading.report(session.recording)
}

// The lowest that the boom can be at `x` for the next second, with some room to spare.
fn safe_height(scene: Scene, tick: Int, controls: Controls, x: F64) -> F64 {
  var probe = controls, y = scene.frame_at(tick).top
  loop {
    probe.aim_at(point(x, y + spare_room))
    pose = Boom(probe).pose()
    if [0, 30, 60].all(wait => recording.sample(scene, tick + wait, pose, 0).intruder is none) {
      return y
    }

    y -= 2.0
  }
}

const spare_room = 3.0

// Heads for a spot in front of whoever speaks next, a notch off vertical, and hurries only between
// lines.
fn follow_the_speaker(scene: Scene, edit controls: Controls, tick: Int) {
  line = scene.lines[scene.cue_at(tick) else (scene.lines.size - 1)]
  mouth = scene.actor(line.role).mouth(seconds_at(max(tick + 24, line.start)))
  side = mouth.facing.sign()
  controls.twist_by(i8((if side > 0.0 { -1 } else { 1 }) - controls.twist))
  x = mouth.at.x + side * 18.0
  step: Point = point(x, safe_height(scene, tick, controls, x)) - controls.aim
  controls.aim_at(controls.aim + step.limited_to(if tick < line.start { 14.0 } else { 8.0 }))
}

test "every scene can be played perfectly" (title: Title) {
  scene = title.scene()
  report = shoot(
    scene,
    Controls(),
    (edit controls, tick) => follow_the_speaker(scene, edit controls, tick),
  )
  expect (report.verdict, report.line_grades.filter(each => each.grade != :crisp))
    == (:clean(3), [])
}

test "no scene is spoiled, or earns a star, if the boom is left where it starts" (title: Title) {
  expect shoot(title.scene(), Controls(), (edit _, _) => {}).verdict == :clean(0)
}
