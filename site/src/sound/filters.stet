// The small parts that the synthesizer is built from. Rates and frequencies are in hertz.
import math { pi }

pub type Noise { state: u32 }

pub fn Noise.new(seed: u32) -> Noise { Noise { state: seed } }

// White noise from -1 to 1.
pub fn Noise.next(edit self) -> F64 {
  @state = @state *% 1_664_525 +% 1_013_904_223
  F64(@state) / 2_147_483_648.0 - 1.0
}

// A state-variable filter, which stays stable while its tuning is swept.
pub type Filter { gain: F64 = 0.0, damping: F64 = 1.0, band: F64 = 0.0, low: F64 = 0.0 }

pub fn Filter.new() -> Filter { Filter {} }

// A higher `sharpness` rings more. About 0.7 doesn't ring at all.
pub fn Filter.tune(edit self, frequency: F64, sharpness: F64, rate: F64) {
  @gain = (pi * min(frequency / rate, 0.45)).tan()
  @damping = 1.0 / sharpness
}

// Takes in a sample, and gives what lies below the filter's frequency.
pub fn Filter.low_pass(edit self, input: F64) -> F64 {
  low_before = @low
  _ = @band_pass(input)
  (low_before + @low) / 2.0
}

// Takes in a sample, and gives what lies near the filter's frequency.
pub fn Filter.band_pass(edit self, input: F64) -> F64 {
  band = (@band + @gain * (input - @low)) / (1.0 + @gain * (@gain + @damping))
  @band = 2.0 * band - @band
  @low += 2.0 * @gain * band
  band * @damping
}

// Moves a value toward its target, most of the way in `lag` seconds, so that nothing clicks.
pub fn glide(edit value: F64, target: F64, lag: F64, seconds: F64) {
  value += (target - value) * min(1.0, seconds / lag)
}

type Echo { line: List<F64>, at: Int = 0, muffled: F64 = 0.0 }

fn Echo.next(edit self, input: F64) -> F64 {
  output = @line[@at]
  @muffled += (output - @muffled) * 0.3
  @line[@at] = input + @muffled * 0.7
  @at = (@at + 1) % @line.size
  @muffled
}

// The echo of a large, padded studio.
pub type Room { echoes: List<Echo> }

pub fn Room.new(rate: F64) -> Room {
  delays = [0.0297, 0.0371, 0.0411, 0.0437, 0.0533]
  Room {
    echoes: delays.map(delay => Echo {
      line: List.filled((delay * rate).to_int_clamped(1, 99_999), 0.0),
    }),
  }
}

pub fn Room.next(edit self, input: F64) -> F64 {
  var sum = 0.0
  for edit echo in @echoes { sum += echo.next(input) }
  sum / F64(@echoes.size)
}
