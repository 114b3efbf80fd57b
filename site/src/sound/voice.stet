// An actor's voice. A buzz for the vocal cords and some breath go through three resonances, which
// slide from vowel to vowel.
import ../rules/hearing { Delivery }
import ../rules/scene { Role, Scene }
import ../rules/speech { Syllable }
import ./filters { Filter, Noise, glide }

data Note { syllable: Syllable, delivery: Delivery }

// What the throat and the mouth are doing. `low` and `high` are the vowel's resonances.
data Shape { buzz: F64, breath: F64, hiss: F64, semitones: F64, low: F64, high: F64 }

pub type Voice {
  notes: List<Note>,
  pitch: F64,
  throat: F64,
  rate: F64,
  shape: Shape = Shape {
    buzz: 0.0,
    breath: 0.0,
    hiss: 0.0,
    semitones: 0.0,
    low: 500.0,
    high: 1500.0,
  },
  phase: F64 = 0.0,
  phase_step: F64 = 0.0,
  noise: Noise = Noise(1),
  first: Filter = Filter(),
  second: Filter = Filter(),
  third: Filter = Filter(),
  teeth: Filter = Filter(),
}

pub fn Voice.new(scene: Scene, role: Role, rate: F64) -> Voice {
  notes = scene.lines.filter(line => line.role == role).flat_map(line => {
    line.speech.syllables.map(syllable => Note { syllable, delivery: line.delivery })
  })

  Voice { notes, pitch: scene.actor(role).pitch, throat: scene.actor(role).throat, rate }
}

// How much buzz and breath there is, and how many semitones the voice is raised.
table manner(delivery: Delivery) -> (F64, F64, F64) {
  :whisper => (0.4, 0.6, -2.0)
  :murmur  => (1.0, 0.1, 0.0)
  :call    => (1.2, 0.06, 4.0)
}

const consonant_seconds = 0.06

fn Note.shape_at(self, time: F64) -> Shape {
  (it, (buzz, breath, raised)) = (@syllable, manner(@delivery))
  progress = it.progress(time)
  force = it.force * ((1.0 - progress) * 4.0).clamp(0.2, 1.0)
  vowel = Shape {
    buzz: buzz * force,
    breath: breath * force,
    hiss: 0.0,
    semitones: raised + it.pitch + it.glide * progress * progress,
    low: it.vowel.low,
    high: it.vowel.high,
  }

  into_consonant = (time - it.start) / consonant_seconds
  if into_consonant >= 1.0 { return vowel }
  match it.onset {
    :open => vowel
    :hum => Shape { ..vowel, buzz: vowel.buzz * 0.35, low: 260.0, high: 1100.0 }
    :tap => Shape {
      ..vowel,
      buzz: 0.0,
      breath: 0.0,
      hiss: if into_consonant > 0.7 { 1.3 } else { 0.0 },
    }
    :hiss => Shape { ..vowel, buzz: 0.0, hiss: 0.8 }
  }
}

// Sets the voice for the next few samples, which last `seconds` from the scene's `time`.
pub fn Voice.steer(edit self, time: F64, seconds: F64) {
  next = @notes.partition_point(note => note.syllable.progress(time) >= 1.0)
  target = match @notes.get(next) {
    some(note) if note.syllable.start <= time => note.shape_at(time)
    else => Shape { ..@shape, buzz: 0.0, breath: 0.0, hiss: 0.0 }
  }

  glide(edit @shape.buzz, target.buzz, 0.014, seconds)
  glide(edit @shape.breath, target.breath, 0.014, seconds)
  glide(edit @shape.hiss, target.hiss, 0.008, seconds)
  glide(edit @shape.semitones, target.semitones, 0.04, seconds)
  glide(edit @shape.low, target.low, 0.022, seconds)
  glide(edit @shape.high, target.high, 0.028, seconds)

  // A voice that doesn't waver sounds like a machine.
  waver = 0.16 * (time * 34.0).sin() + 0.1 * (time * 81.0).sin()
  @phase_step = @pitch * ((@shape.semitones + waver) / 12.0).exp2() / @rate
  @first.tune(@shape.low * @throat, 4.5, @rate)
  @second.tune(@shape.high * @throat, 9.0, @rate)
  @third.tune(2750.0 * @throat, 8.0, @rate)
  @teeth.tune(5200.0 * @throat, 1.8, @rate)
}

pub fn Voice.next(edit self) -> F64 {
  air = @noise.next()
  source = @cords() * @shape.buzz + air * @shape.breath
  @first.low_pass(source) * 0.26
    - @second.band_pass(source) * 1.1
    + @third.band_pass(source) * 0.9
    + @teeth.band_pass(air) * @shape.hiss * 0.3
}

// A sawtooth, with the corners of its drop rounded off so that it doesn't alias.
fn Voice.cords(edit self) -> F64 {
  @phase += @phase_step
  if @phase >= 1.0 { @phase -= 1.0 }
  after_drop = max(0.0, 1.0 - @phase / @phase_step)
  before_drop = max(0.0, 1.0 - (1.0 - @phase) / @phase_step)
  2.0 * @phase - 1.0 + after_drop * after_drop - before_drop * before_drop
}
