import ../rules/clock { seconds_at, tick_at }
import ../rules/geometry
import ../rules/scene { Role }
import ../rules/track { Move }

fn are_in_order<T: Owned>(moves: [Move<T>]) -> Bool {
  var time = 0.0
  for move in moves {
    if not (time <= move.from < move.until) { return false }
    time = move.until
  }

  true
}

test "every scene's moves and lines are in order, and the lines end before it does" (title: Title) {
  scene = title.scene()
  expect are_in_order(scene.camera.moves) and are_in_order(scene.lamp.moves)
  for actor in scene.cast { expect are_in_order(actor.blocking.moves) }
  for i in 1..scene.lines.size { expect scene.lines[i - 1].end < scene.lines[i].start }
  expect scene.lines.all(line => line.end < scene.ticks)
}

test "the camera, the lamp and the actors arrive where each move sends them" (title: Title) {
  scene = title.scene()
  for move in scene.camera.moves {
    frame = scene.frame_at(tick_at(move.until))
    expect frame.center_x.is_near(move.to.center_x, 0.01) and frame.top.is_near(move.to.top, 0.01)
    expect frame.width.is_near(move.to.width, 0.01)
  }

  for move in scene.lamp.moves {
    expect (scene.lamp_at(tick_at(move.until)) - move.to).length() < 0.01
  }

  for actor in scene.cast {
    for move in actor.blocking.moves { expect actor.stance(move.until).x.is_near(move.to.x, 0.01) }
  }
}

test "the camera keeps both faces in view, and the lamp out of it" (title: Title) {
  scene = title.scene()
  for tick in 0..scene.ticks by 10 {
    (frame, lamp) = (scene.frame_at(tick), scene.lamp_at(tick))
    for actor in scene.cast {
      head = actor.spine(actor.stance(seconds_at(tick))).head
      expect frame.left() + 14.0 < head.x < frame.right() - 14.0
      expect frame.top + 16.0 < head.y < frame.bottom() - 16.0
    }

    expect lamp.x - 20.0 > frame.right() or lamp.y + 20.0 < frame.top
  }
}

test "the camera never sees past the edges of the set" (title: Title) {
  scene = title.scene()
  for tick in 0..scene.ticks by 10 {
    frame = scene.frame_at(tick)
    expect geometry.set_left <= frame.left() and frame.right() <= geometry.set_right
    expect geometry.set_top <= frame.top and frame.bottom() <= geometry.set_bottom
  }
}

test "the actors never stay still" (title: Title, role: Role) {
  scene = title.scene()
  for second in 0..scene.ticks / 60 {
    places = [0.0, 0.5, 1.0].map(part => scene.actor(role).mouth(F64(second) + part).at)
    expect places.any(place => (place - places[0]).length() > 0.02)
  }
}

test "the mouth that's heard follows the blocking" {
  // Anton is 176 tall, which puts the center of his head 161 above the floor, and his mouth 154.
  scene = Title.terrace.scene()
  mouth = scene.actor(:first).mouth(22.0)
  expect mouth.at.x.is_near(436.0 + 7.0, 2.5) and mouth.at.y.is_near(330.0 - 154.2, 0.5)
  expect scene.actor(:second).mouth(4.0).facing == 1.0
  expect scene.actor(:second).mouth(6.0).facing == -1.0
}
