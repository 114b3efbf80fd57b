// Small pieces that the drawings share.
import ../rules/geometry { Point, Stroke }

// A point as SVG's paths and transforms take it.
pub fn xy(at: Point) -> Text { "{at.x.round_to(2)} {at.y.round_to(2)}" }

// A number from 0 to 1 that looks random, and is the same each time, for scattering stars and
// leaves.
pub fn scatter(index: Int, salt: Int) -> F64 {
  ((F64(index) * 12.9898 + F64(salt) * 78.233).sin() * 43758.5453).floor_mod(1.0)
}

pub view Strokes(strokes: List<Stroke>) {
  for i, stroke in strokes key i {
    <line
      x1={stroke.from.x}
      y1={stroke.from.y}
      x2={stroke.to.x}
      y2={stroke.to.y}
      stroke-width={stroke.radius * 2.0}
      stroke-linecap="round"
    />
  }
}
