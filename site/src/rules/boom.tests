// Moves the aim steadily from `from` to `to`, holds it there for four seconds, and gives every
// tick.
fn swing(from: Point, to: Point, ticks: Int) -> List<Boom> {
  var controls = Controls()
  controls.aim_at(from)
  var boom = Boom(controls), history = List<Boom>()
  for tick in 1..=ticks + 240 {
    controls.aim_at(from + (to - from) * (F64(min(tick, ticks)) / F64(ticks)))
    boom.advance(controls)
    history.push(boom)
  }

  history
}

fn loudest(history: [Boom]) -> Int { history.map(boom => boom.rumble()).max() else 0 }

test "the boom is heavy, but gets there and falls quiet" {
  history = swing(point(250.0, 100.0), point(450.0, 100.0), 1)
  expect history[10].pose().mount.x < 270.0
  expect (history[240].pose().mount - point(450.0, 100.0)).length() < 0.5
  expect history[240].rumble() == 0
}

test "a hurried move rumbles, and the same move at a walk doesn't" {
  expect loudest(swing(point(250.0, 100.0), point(450.0, 100.0), 1)) > 80
  expect loudest(swing(point(250.0, 100.0), point(450.0, 100.0), 200)) == 0
}

test "a wide flip rumbles, and a single notch doesn't" {
  loudest_after = [1, 8].map(notches => {
    var controls = Controls(), boom = Boom(Controls()), history = List<Boom>()
    controls.twist_by(i8(notches))
    for _ in 0..60 {
      boom.advance(controls)
      history.push(boom)
    }

    loudest(history)
  })

  expect loudest_after[0] == 0 and loudest_after[1] > 30
}

test "a sudden drop makes the tip dip past its aim, and a gentle one hardly does" {
  sudden = swing(point(450.0, 50.0), point(450.0, 110.0), 1)
  gentle = swing(point(450.0, 50.0), point(450.0, 110.0), 90)
  expect sudden.any(boom => boom.pose().mount.y > 113.0)
  expect gentle.all(boom => boom.pose().mount.y < 111.5)
}

test "a flip points the microphone as far to the other side" {
  var controls = Controls(), boom = Boom(Controls())
  expect boom.pose().microphone().axis.x.is_near(-0.5, 0.001)
  controls.flip()
  for _ in 0..120 { boom.advance(controls) }
  expect boom.pose().microphone().axis.x.is_near(0.5, 0.001)

  controls.twist_by(-2)
  controls.flip()
  expect controls.twist == 2
  controls.twist_by(100)
  expect controls.tilt() == 90.0
}

test "the pole is unbroken from its butt to the microphone" {
  pose = Pose { mount: point(420.0, 90.0), flex: 30.0, tilt: 45.0 }
  pole = pose.pole()
  for i in 1..pole.size { expect (pole[i].from - pole[i - 1].to).length() < 1e-9 }
  expect pole.last()?.to == pose.mount
  expect pose.silhouette() == pole + [pose.windshield()]
}

test "a swing across the whole stage stops in time" {
  expect swing(point(0.0, 0.0), point(999.0, 499.0), 1).all(boom => boom.pose().mount.x < 620.0)
}

test "a swing stops in time even while the pole is being lifted and dropped" {
  var controls = Controls(), boom = Boom(Controls())
  for (x, y, ticks) in [
    (379.0, 0.0, 7),
    (0.0, 164.0, 38),
    (0.0, 0.0, 17),
    (0.0, 238.0, 15),
    (0.0, 0.0, 5),
  ] {
    controls.aim_at(point(x, y))
    for _ in 0..ticks {
      boom.advance(controls)
      expect boom.pose().mount.x > 130.0
    }
  }
}

test "however the pole is lifted and dropped, a swing stops within a centimeter of its aim" (
  is_leftward: Bool,
  heights: List<(u8, u8)>,
) {
  (from, to) = if is_leftward { (610.0, 150.0) } else { (150.0, 610.0) }
  var controls = Controls()
  controls.aim_at(point(from, 160.0))
  var boom = Boom(controls)
  for (height, ticks) in heights {
    controls.aim_at(point(to, 30.0 + F64(height)))
    for _ in 0..ticks % 40 {
      boom.advance(controls)
      expect 149.0 < boom.pose().mount.x < 611.0
    }
  }
}

test "no pointer can throw the boom off the stage" (aims: List<(F64, F64, i8, u8)>) {
  var controls = Controls(), boom = Boom(Controls())
  for (x, y, notches, ticks) in aims {
    controls.aim_at(point(x, y))
    controls.twist_by(notches)
    for _ in 0..ticks {
      boom.advance(controls)
      mount = boom.pose().mount
      expect 130.0 < mount.x < 630.0 and -20.0 < mount.y < 345.0
    }
  }
}
