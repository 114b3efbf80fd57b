import ./geometry { Point, point }

// This spans 200 to 360 across, and 100 to 190 down.
const frame = Frame { center_x: 280.0, top: 100.0, width: 160.0 }

fn stroke(from: Point, to: Point) -> Stroke { Stroke { from, to, radius: 2.0 } }

test "a pole just above the frame is safe, and one that grazes it is seen" {
  expect intruder(frame, [stroke(point(0.0, 98.0), point(300.0, 98.0))], []) is none
  expect intruder(frame, [stroke(point(0.0, 98.6), point(300.0, 98.6))], []) == :pole
}

test "a pole that cuts a corner is seen, though both of its ends are outside" {
  expect intruder(frame, [stroke(point(150.0, 160.0), point(260.0, 50.0))], []) == :pole
  expect intruder(frame, [stroke(point(140.0, 150.0), point(240.0, 50.0))], []) is none
}

test "a shadow is enough, but the pole is blamed first" {
  (outside, inside) =
    (stroke(point(0.0, 0.0), point(9.0, 9.0)), stroke(point(0.0, 0.0), point(250.0, 150.0)))
  expect intruder(frame, [outside], [outside, inside]) == :shadow
  expect intruder(frame, [inside], [inside]) == :pole
  expect intruder(frame, [], []) is none
}

// How far the stroke's edge is from the frame, found by walking along it in floats.
fn gap(line: Stroke) -> F64 {
  var least = F64.infinity()
  for step in 0..=4000 {
    at = line.from + (line.to - line.from) * (F64(step) / 4000.0)
    nearest = point(at.x.clamp(200.0, 360.0), at.y.clamp(100.0, 190.0))
    least = min(least, (at - nearest).length() - line.radius)
  }

  least
}

fn near_frame(x: u16, y: u16) -> Point {
  point(150.0 + F64(x % 9973) / 39.0, 60.0 + F64(y % 9973) / 59.0)
}

test "millimeters never accuse a pole that's outside, or miss one that's well in" (
  x1: u16,
  y1: u16,
  x2: u16,
  y2: u16,
) {
  line = stroke(near_frame(x1, y1), near_frame(x2, y2))
  if gap(line) > 0.0 { expect intruder(frame, [line], []) is none }
  if gap(line) < -0.8 { expect intruder(frame, [line], []) == :pole }
}

test "the same holds as a slanted pole creeps past a corner" {
  for step in 0..400 {
    drop = F64(step) * 0.013
    line = stroke(point(20.04, 161.37 + drop), point(333.33, 47.71 + drop))
    if gap(line) > 0.0 { expect intruder(frame, [line], []) is none }
    if gap(line) < -0.8 { expect intruder(frame, [line], []) == :pole }
  }
}

test "each of the frame's four edges is where it's drawn" {
  // The middle of an edge, and the way out from it.
  (edge, out) = each(
    (point(280.0, 100.0), point(0.0, -1.0)),
    (point(280.0, 190.0), point(0.0, 1.0)),
    (point(200.0, 145.0), point(-1.0, 0.0)),
    (point(360.0, 145.0), point(1.0, 0.0)),
  )

  (clear, grazing) =
    (stroke(edge + out * 50.0, edge + out * 2.0), stroke(edge + out * 50.0, edge + out * 1.4))
  expect intruder(frame, [clear], [clear]) is none
  expect intruder(frame, [grazing], []) == :pole and intruder(frame, [], [grazing]) == :shadow
}
