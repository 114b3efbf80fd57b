// Decides whether the camera can see the boom or its shadow. The work is done in whole millimeters,
// where the answer is exact and can be proved.
import ./geometry { Frame, Stroke }

pub table Intruder | label: Str {
  pole             | "Boom"
  shadow           | "Shadow"
}

// What the camera can see that it shouldn't. If it can see both, the pole gets the blame.
pub fn intruder(frame: Frame, pole: [Stroke], shadow: [Stroke]) -> Intruder? {
  claim (result == :pole) == is_seen(frame, pole)
  claim (result == :shadow) == (is_seen(frame, shadow) and not is_seen(frame, pole))
  claim (result is none) == not (is_seen(frame, pole) or is_seen(frame, shadow))

  if shows_any(frame, pole) { return :pole }
  if shows_any(frame, shadow) { return :shadow }
  none
}

// Some point inside the frame is covered by one of the strokes.
pub spec fn is_seen(frame: Frame, strokes: [Stroke]) -> Bool {
  any stroke in strokes { rod_is_seen(opening_of(frame), rod_of(stroke)) }
}

spec fn rod_is_seen(opening: Opening, rod: Rod) -> Bool {
  any step in 0..=rod.steps() { disc_is_seen(opening, rod.disc(step)) }
}

spec fn disc_is_seen(opening: Opening, disc: Disc) -> Bool {
  any x in opening.left..=opening.right {
    any y in opening.top..=opening.bottom { covers(disc, x, y) }
  }
}

spec fn covers(disc: Disc, x: Int, y: Int) -> Bool {
  (x - disc.x) * (x - disc.x) + (y - disc.y) * (y - disc.y) < disc.radius * disc.radius
}

// A hundred meters either way is far beyond the walls of the studio.
const farthest = 100_000

type Millimeters = Int where -farthest <= it <= farthest

data Opening { left: Millimeters, top: Millimeters, right: Millimeters, bottom: Millimeters }
  where left <= right and top <= bottom

data Disc { x: Int, y: Int, radius: Int }

// A stroke, as a row of overlapping discs whose centers are at most a centimeter apart.
data Rod { x: Millimeters, y: Millimeters, dx: Millimeters, dy: Millimeters, radius: Millimeters }

fn Rod.steps(self) -> u16 { u16((@dx.abs() + @dy.abs()) / 10 + 1) }

fn Rod.disc(self, step: u16) -> Disc {
  Disc { x: @x + @dx * step / @steps(), y: @y + @dy * step / @steps(), radius: @radius }
}

// Nothing of a rod is left unmeasured: its discs run from one end to the other, without a gap.
pub proof fn discs_line_the_rod(rod: Rod, step: u16) {
  require step < rod.steps()
  claim rod.disc(0) == Disc { x: rod.x, y: rod.y, radius: rod.radius }
  claim rod.disc(rod.steps()) == Disc { x: rod.x + rod.dx, y: rod.y + rod.dy, radius: rod.radius }
  claim (rod.disc(step + 1).x - rod.disc(step).x).abs() <= 10
  claim (rod.disc(step + 1).y - rod.disc(step).y).abs() <= 10
}

fn millimeters(centimeters: F64) -> Millimeters {
  (centimeters * 10.0).round().to_int_clamped(-farthest, farthest)
}

fn opening_of(frame: Frame) -> Opening {
  (left, top) = (millimeters(frame.left()), millimeters(frame.top))
  Opening {
    left,
    top,
    right: max(left, millimeters(frame.right())),
    bottom: max(top, millimeters(frame.bottom())),
  }
}

// Rounding can move a disc toward the frame, so each is made this much thinner than it's drawn.
// The player gets the benefit of the doubt.
const doubt = 0.4

fn rod_of(stroke: Stroke) -> Rod {
  Rod {
    x: millimeters(stroke.from.x),
    y: millimeters(stroke.from.y),
    dx: millimeters(stroke.to.x - stroke.from.x),
    dy: millimeters(stroke.to.y - stroke.from.y),
    radius: max(0, millimeters(stroke.radius - doubt)),
  }
}

fn shows_any(frame: Frame, strokes: [Stroke]) -> Bool {
  claim result == is_seen(frame, strokes)

  opening = opening_of(frame)
  strokes.any(stroke => opening.shows_rod(rod_of(stroke)))
}

fn Opening.shows_rod(self, rod: Rod) -> Bool {
  claim result == rod_is_seen(self, rod)

  for step in 0..=rod.steps() {
    if @shows_disc(rod.disc(step)) { return true }
  }

  false
}

// Only the point of the opening that's nearest to the disc's center has to be tried.
fn Opening.shows_disc(self, disc: Disc) -> Bool {
  claim result == disc_is_seen(self, disc)

  (x, y) = (disc.x.clamp(@left, @right), disc.y.clamp(@top, @bottom))
  is_covered = (x - disc.x) * (x - disc.x) + (y - disc.y) * (y - disc.y) < disc.radius * disc.radius
  prove is_covered == covers(disc, x, y)
  is_covered
}
