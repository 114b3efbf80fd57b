// What a microphone makes of a voice. The grades, the meters and the synthesizer all use these
// same figures.
import ./geometry { Point }

pub type Percent = Int where 0 <= it <= 100
pub type Degrees = Int where 0 <= it <= 180
pub type Centimeters = Int where 1 <= it <= 10_000

// `reach` is how many centimeters away a voice can be and still be at full level.
pub table Delivery | reach: Int | direction: Str {
  whisper          | 44         | "whispering"
  murmur           | 56         | ""
  call             | 80         | "calling out"
}

// The reaches are those that README.md gives.
claim [Delivery.whisper.reach, Delivery.murmur.reach, Delivery.call.reach] == [44, 56, 80]

// `axis` is the way that it points.
pub data Microphone { nose: Point, axis: Point }

// `facing` runs from -1, which is left, through 0, which is toward the camera, to 1.
pub data Mouth { at: Point, facing: F64 }

// Where a microphone is, from a speaker. `off_axis` is how far it points away from their mouth, and
// `off_face` is how far they're turned away from it.
pub data Placement { distance: Centimeters, off_axis: Degrees, off_face: Degrees }

pub fn placement(microphone: Microphone, mouth: Mouth) -> Placement {
  to_mouth = mouth.at - microphone.nose
  distance = max(to_mouth.length(), 1.0)
  toward_microphone = (-mouth.facing * to_mouth.x / distance).clamp(-1.0, 1.0)
  Placement {
    distance: distance.round().to_int_clamped(1, 10_000),
    off_axis: microphone.axis.degrees_from(to_mouth).round().to_int_clamped(0, 180),
    off_face: toward_microphone.acos().to_degrees().round().to_int_clamped(0, 180),
  }
}

// How much of a voice's level arrives. Beyond its reach, that halves as the distance doubles.
pub fn Placement.level(self, delivery: Delivery) -> Percent {
  claim (result == 100) == (@distance <= delivery.reach)
  claim if @distance >= 2 * delivery.reach { result <= 50 }

  // It fades no faster than that, and is only rounded down.
  claim if @distance > delivery.reach { 0 <= 100 * delivery.reach - result * @distance < @distance }

  min(100, 100 * delivery.reach / @distance)
}

// The microphone is at its best up to this far off its axis.
pub const sweet_spot_degrees = 15

// How much of a voice's treble arrives. A microphone is dull to its sides, and so is a voice behind
// its speaker's head.
pub fn Placement.brightness(self) -> Percent {
  claim if @off_axis <= 15 and @off_face <= 100 { result == 100 }
  claim if @off_axis >= 90 { result <= 20 }

  // Any turn out of the sweet spot is heard, but a voice is never silenced by its direction.
  claim if @off_axis > 15 { result < 100 }
  claim result > 0

  // A well-aimed microphone loses some treble from behind the head, but never most of it.
  claim if @off_axis <= 15 and @off_face >= 110 { 70 <= result < 100 }

  aim = 100 - (@off_axis - sweet_spot_degrees).clamp(0, 75) * 80 / 75
  face = 100 - (@off_face - 100).clamp(0, 60) / 2
  aim * face / 100
}

// How much of a voice can still be made out over the noise of handling the pole.
pub fn steadiness(rumble: Percent) -> Percent {
  claim if rumble > 1 { result < 100 }

  // A slight rumble does slight harm, and the worst doesn't drown a voice altogether.
  claim result >= 100 - rumble and result > 0

  100 - rumble * 3 / 4
}

// How well a voice is caught, all told.
pub fn Placement.clarity(self, delivery: Delivery, rumble: Percent) -> Percent {
  claim result <= @level(delivery) and result <= @brightness() and result <= steadiness(rumble)
  claim if @distance <= delivery.reach and @brightness() == 100 and rumble == 0 { result == 100 }

  // Each of the three takes its share and no more, but for rounding.
  claim 0 <= @level(delivery) * @brightness() * steadiness(rumble) - 10_000 * result < 20_000

  share(share(@level(delivery), @brightness()), steadiness(rumble))
}

fn share(whole: Percent, part: Percent) -> Percent { whole * part / 100 }

// A player is never marked down for coming closer, aiming better or holding steadier.
pub proof fn better_work_never_sounds_worse(
  better: Placement,
  worse: Placement,
  delivery: Delivery,
  less_rumble: Percent,
  more_rumble: Percent,
) {
  require better.distance <= worse.distance and less_rumble <= more_rumble
  require better.off_axis <= worse.off_axis and better.off_face <= worse.off_face
  claim better.level(delivery) >= worse.level(delivery)
  claim better.brightness() >= worse.brightness()
  claim better.clarity(delivery, less_rumble) >= worse.clarity(delivery, more_rumble)

  // Each share grows with what it's taken from. Without these steps the search is slow.
  prove better.level(delivery) >= worse.level(delivery)
    and better.brightness() >= worse.brightness()

  share_grows(
    better.level(delivery),
    better.brightness(),
    worse.level(delivery),
    worse.brightness(),
  )
  share_grows(
    share(better.level(delivery), better.brightness()),
    steadiness(less_rumble),
    share(worse.level(delivery), worse.brightness()),
    steadiness(more_rumble),
  )
}

proof fn share_grows(whole: Percent, part: Percent, smaller_whole: Percent, smaller_part: Percent) {
  require whole >= smaller_whole and part >= smaller_part
  claim share(whole, part) >= share(smaller_whole, smaller_part)
}
