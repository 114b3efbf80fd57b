// The stage is measured in centimeters, with y pointing down. The actors and the boom share one
// upright plane, so a distance in the picture is the real one.
import math { pi }

pub const stage_width = 640.0
pub const stage_height = 360.0
pub const floor_y = 330.0

// The painted wall and the floor in front of it, which are all that the camera may see.
pub const set_left = 136.0
pub const set_right = 592.0
pub const set_top = 46.0
pub const set_bottom = 346.0

pub data Point { x: F64 = 0.0, y: F64 = 0.0 }
pub Point is vector

pub fn point(x: F64, y: F64) -> Point { Point { x, y } }

pub fn Point.length(self) -> F64 { (@x * @x + @y * @y).sqrt() }

pub fn Point.limited_to(self, length: F64) -> Point { self * (length / max(@length(), length)) }

// The angle between two directions, from 0 to 180 degrees.
pub fn Point.degrees_from(self, other: Point) -> F64 {
  across = @x * other.y - @y * other.x
  along = @x * other.x + @y * other.y
  across.abs().atan2(along) * 180.0 / pi
}

// Turns clockwise on the screen, as SVG's rotate does.
pub fn Point.rotated(self, degrees: F64) -> Point {
  (sin, cos) = (degrees.to_radians().sin(), degrees.to_radians().cos())
  point(@x * cos - @y * sin, @x * sin + @y * cos)
}

// A thick line with round ends. The boom and its shadow are both drawn and judged as these.
pub data Stroke { from: Point, to: Point, radius: F64 }

// The part of the stage that the camera sees, which is always 16 by 9.
pub data Frame { center_x: F64, top: F64, width: F64 }
pub Frame is vector

pub fn Frame.height(self) -> F64 { @width * 9.0 / 16.0 }
pub fn Frame.left(self) -> F64 { @center_x - @width / 2.0 }
pub fn Frame.right(self) -> F64 { @center_x + @width / 2.0 }
pub fn Frame.bottom(self) -> F64 { @top + @height() }

expect point(1.0, 0.0).degrees_from(point(0.0, -5.0)).is_near(90.0, 1e-9)
expect point(2.0, 2.0).degrees_from(point(-1.0, -1.0)).is_near(180.0, 1e-9)
expect (point(1.0, 0.0).rotated(90.0) - point(0.0, 1.0)).length() < 1e-9
