// Measures sound for the tests, without any of the synthesizer's own filters.
import math { tau }

pub const rate = 24_000.0

pub fn loudness(samples: [F64]) -> F64 { (samples.sum(it => it * it) / F64(samples.size)).sqrt() }

// The strength of the sound between two frequencies, from a plain Fourier transform of each tenth
// of a second.
pub fn strength(samples: [F64], low: Int, high: Int) -> F64 {
  var power = 0.0
  for piece in samples.chunks(2400) {
    for frequency in low..high by max(10, (high - low) / 30) { power += power_at(piece, frequency) }
  }

  power.sqrt()
}

fn power_at(piece: [F64], frequency: Int) -> F64 {
  var real = 0.0, imaginary = 0.0
  for at, sample in piece {
    faded = sample * (1.0 - (tau * F64(at) / F64(piece.size)).cos())
    angle = tau * F64(frequency * at) / rate
    real += faded * angle.cos()
    imaginary += faded * angle.sin()
  }

  real * real + imaginary * imaginary
}
