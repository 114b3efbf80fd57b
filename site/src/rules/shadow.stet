// Where a shadow falls. The lamp stands in front of the actors and a painted wall behind them, and
// the wall is seen from where the camera stands.
import ./geometry { Point, Stroke }

// These are distances from the actors' plane.
const lamp_distance = 400.0
const camera_distance = 600.0
const wall_distance = 110.0

const lens = Point { x: 370.0, y: 170.0 }

const spread = (lamp_distance + wall_distance) / lamp_distance
const perspective = camera_distance / (camera_distance + wall_distance)

// Follows a ray from the lamp past a point to the wall, and gives where that is in the picture.
pub fn cast_point(lamp: Point, at: Point) -> Point {
  on_wall = lamp + (at - lamp) * spread
  lens + (on_wall - lens) * perspective
}

pub fn cast(lamp: Point, strokes: [Stroke]) -> List<Stroke> {
  strokes.map(stroke => Stroke {
    from: cast_point(lamp, stroke.from),
    to: cast_point(lamp, stroke.to),
    radius: stroke.radius * spread * perspective,
  })
}

test "a shadow falls away from the lamp" {
  // On the wall it's 110/400 of the lamp's offset away, and the wall looks 600/710 of its size.
  shadow = cast_point(lens + Point { x: 200.0, y: -100.0 }, lens)
  expect (shadow - lens - Point { x: -46.48, y: 23.24 }).length() < 0.01
}
