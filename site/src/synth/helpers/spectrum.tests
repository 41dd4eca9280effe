// How a short stretch of stereo sound is spread over the frequencies.
import math { tau }

// `powers` has the mean square in each bin, of both ears together.
pub type Spectrum { bin_hertz: F64, powers: List<F64> }

// Each ear's size has to be a power of two.
pub fn Spectrum.new(left: [F64], right: [F64], rate: F64) -> Spectrum {
  size = left.size

  // The ears are the two halves of one complex wave, which is seen through a Hann window.
  var real = List<F64>(), imaginary = List<F64>()
  for i in 0..size {
    weight = (1.0 - (tau * F64(i) / F64(size)).cos()) / (F64(size) * 1.5.sqrt())
    real.push(weight * left[i])
    imaginary.push(weight * right[i])
  }

  fourier_transform(edit real, edit imaginary)
  var powers = List.filled(size / 2 + 1, 0.0)
  for i in 0..size {
    powers[min(i, size - i)] += real[i] * real[i] + imaginary[i] * imaginary[i]
  }

  Spectrum { bin_hertz: rate / F64(size), powers }
}

// The root mean square of the part of the sound that's between two frequencies.
pub fn Spectrum.between(self, low: F64, high: F64) -> F64 {
  from = (low / @bin_hertz).ceil().to_int_clamped(0, @powers.size)
  to = (high / @bin_hertz).ceil().to_int_clamped(from, @powers.size)
  @powers[from..to].sum().sqrt()
}

pub fn Spectrum.above(self, hertz: F64) -> F64 { @between(hertz, 1e6) }

// A quarter tone each way takes in a voice's wavering.
pub fn Spectrum.around(self, hertz: F64) -> F64 { @between(hertz / 1.03, hertz * 1.03) }

fn fourier_transform(edit real: [F64], edit imaginary: [F64]) {
  var mirrored = 0
  for i in 1..real.size {
    var bit = real.size / 2
    while mirrored >= bit {
      mirrored -= bit
      bit /= 2
    }

    mirrored += bit
    if i < mirrored {
      real.swap(i, mirrored)
      imaginary.swap(i, mirrored)
    }
  }

  var half = 1
  while half < real.size {
    for offset in 0..half {
      angle = -tau * F64(offset) / F64(2 * half)
      (cosine, sine) = (angle.cos(), angle.sin())
      for group in 0..real.size / (2 * half) {
        even = 2 * half * group + offset
        odd = even + half
        x = real[odd] * cosine - imaginary[odd] * sine
        y = real[odd] * sine + imaginary[odd] * cosine
        real[odd] = real[even] - x
        imaginary[odd] = imaginary[even] - y
        real[even] += x
        imaginary[even] += y
      }
    }

    half *= 2
  }
}

fn sine_wave(amplitude: F64, hertz: F64) -> List<F64> {
  List.filled_by(16_384, i => amplitude * (tau * hertz * F64(i) / 44_100.0).sin())
}

test "a spectrum finds each ear's tone at its own strength, and nothing else" {
  spectrum = Spectrum(sine_wave(0.4, 294.0), sine_wave(0.1, 784.0), 44_100.0)
  expect (spectrum.around(294.0) - 0.2828).abs() < 0.001
  expect (spectrum.around(784.0) - 0.0707).abs() < 0.001
  expect spectrum.around(326.7) < 0.001 and spectrum.above(4_000.0) < 1e-6
}

test "a spectrum hears the buzz of a tone that has lost a twentieth of its height" {
  clipped = sine_wave(0.4, 294.0).map(sample => sample.clamp(-0.38, 0.38))
  expect Spectrum(clipped, clipped, 44_100.0).above(4_000.0) > 2e-4
}
