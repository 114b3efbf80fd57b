// Makes what's in the headphones, sample by sample: both voices as the microphone hears them, the
// room, the rumble of the pole and the slate.
import math { tau }

import ../rules/clock { seconds_at }
import ../rules/scene { Role, Scene }
import ./filters { Filter, Noise, Room, glide }
import ./mix { Channel, Mix }
import ./voice { Voice }

// A voice and its path to the microphone.
type Strip { voice: Voice, gain: F64 = 0.0, brightness: F64 = 1.0, tone: Filter = Filter() }

fn Strip.steer(edit self, channel: Channel, time: F64, seconds: F64, rate: F64) {
  @voice.steer(time, seconds)
  glide(edit @brightness, F64(channel.brightness) / 100.0, 0.03, seconds)

  // A microphone that points away loses some level, as well as most of the treble.
  glide(edit @gain, F64(channel.level) / 100.0 * (0.5 + 0.5 * @brightness), 0.03, seconds)
  @tone.tune(200.0 * (@brightness * 5.6).exp2(), 0.65, rate)
}

// The voice as bright or as dull as it's caught. All that's heard of it comes from this.
fn Strip.next(edit self) -> F64 { @tone.low_pass(@voice.next()) }

pub type Mixer {
  rate: F64,
  first: Strip,
  second: Strip,
  room: Room,
  mix: Mix = Mix {},

  // The scene's clock, and how long it has run since the page last confirmed it.
  time: F64 = 0.0,
  unattended: F64 = 0.0,
  volume: F64 = 0.0,
  rumble: F64 = 0.0,
  noise: Noise = Noise(2),
  thud: Filter = Filter(),
  creak: Filter = Filter(),
}

pub fn Mixer.new(scene: Scene, rate: F64) -> Mixer {
  Mixer {
    rate,
    first: Strip { voice: Voice(scene, Role.first, rate) },
    second: Strip { voice: Voice(scene, Role.second, rate) },
    room: Room(rate),
  }
}

// The sound keeps its own time between frames. It drifts toward the picture's, or jumps after a
// seek, a skipped wait or a silence.
pub fn Mixer.follow(edit self, mix: Mix) {
  behind = seconds_at(mix.tick) - @time
  has_skipped = mix.jumps != @mix.jumps
  @time += if has_skipped or behind.abs() > 0.15 or not @is_audible() {
    behind
  } else {
    behind * 0.05
  }

  // The last line's echo died away during the wait.
  if has_skipped { @room = Room(@rate) }
  @mix = mix
  @unattended = 0.0
}

// When the frames stop, as they do in a hidden tab, the sound stops too after this many seconds.
const patience = 0.3

fn Mixer.is_audible(self) -> Bool { @mix.is_audible and @unattended < patience }

// The voices and the filters are retuned once in this many samples.
const steering_samples = 32

pub fn Mixer.fill(edit self, edit block: [F32]) {
  for at in 0..block.size {
    if at % steering_samples == 0 { @steer(F64(min(steering_samples, block.size - at)) / @rate) }
    block[at] = F32(@next())
  }
}

fn Mixer.steer(edit self, seconds: F64) {
  @unattended += seconds
  glide(edit @volume, if @is_audible() { 1.0 } else { 0.0 }, 0.015, seconds)
  glide(edit @rumble, F64(@mix.rumble) / 100.0, 0.02, seconds)
  @first.steer(@mix.first, @time, seconds, @rate)
  @second.steer(@mix.second, @time, seconds, @rate)
  @thud.tune(75.0, 1.6, @rate)
  @creak.tune(210.0 + 60.0 * (@time * 23.0).sin(), 3.0, @rate)
}

fn Mixer.next(edit self) -> F64 {
  @time += 1.0 / @rate
  (first, second, air) = (@first.next(), @second.next(), @noise.next())
  direct = first * @first.gain + second * @second.gain

  // The echo is as loud at any distance, which is why a far voice sounds hollow.
  echo = @room.next(first + second) * 0.1

  // The creak is there for small loudspeakers, which can't play the thud.
  handling = (@thud.low_pass(air) * 4.0 + @creak.low_pass(air) * 0.9) * @rumble
  slate = if @mix.has_slate { slate_sound(@time - seconds_at(@mix.action_tick), air) } else { 0.0 }
  (direct + echo + handling + slate + air * 0.0012).tanh() * 0.8 * @volume
}

// A pip for each second of the countdown, and then the clap. `time` is 0 at "Action!".
fn slate_sound(time: F64, air: F64) -> F64 {
  (since_pip, since_clap) = (time.floor_mod(1.0), time + clap_lead)
  if since_clap >= 0.0 { return air * (-since_clap * 55.0).exp() }
  0.14 * (tau * 880.0 * since_pip).sin() * (1.0 - since_pip / 0.14).clamp(0.0, 1.0)
}

// The sticks meet this many seconds before "Action!".
pub const clap_lead = 0.14
