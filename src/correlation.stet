// How well two series line up at every shift, by the fast Fourier transform.
import math { pi }

type Complex { re: F64, im: F64 }

fn Complex.plus(self, other: Complex) -> Complex {
  Complex { re: @re + other.re, im: @im + other.im }
}

fn Complex.minus(self, other: Complex) -> Complex {
  Complex { re: @re - other.re, im: @im - other.im }
}

fn Complex.conjugate(self) -> Complex { Complex { re: @re, im: -@im } }

fn Complex.times(self, other: Complex) -> Complex {
  Complex { re: @re * other.re - @im * other.im, im: @re * other.im + @im * other.re }
}

// For each shift within `ys`, returns the sum of every `xs[i] * ys[i + shift]`.
pub fn correlate(xs: [F64], ys: [F64]) -> List<F64> {
  // With this much room, no shift wraps around.
  var size: Size = 2
  while size < xs.size + ys.size { size *= 2 }
  turns = List.filled_by(size / 2, k => {
    angle = -2.0 * pi * F64(k) / F64(size)
    Complex { re: angle.cos(), im: angle.sin() }
  })

  var product = spectrum(ys, turns)
  for k, wave in spectrum(xs, turns) { product[k] = product[k].times(wave.conjugate()) }
  undo_spectrum(edit product, turns)
  product[..ys.size].map(total => total.re / F64(size))
}

// The series is padded with zeros. The frequencies come out shuffled, as `undo_spectrum` expects.
fn spectrum(series: [F64], turns: [Complex]) -> List<Complex> {
  var waves = List.filled_by(2 * turns.size, k => Complex { re: series.get(k) else 0.0, im: 0.0 })
  var half = turns.size
  while half > 0 {
    stride = turns.size / half
    for first in 0..waves.size by 2 * half {
      for k in 0..half {
        (a, b) = (waves[first + k], waves[first + half + k])
        waves[first + k] = a.plus(b)
        waves[first + half + k] = a.minus(b).times(turns[k * stride])
      }
    }

    half /= 2
  }

  waves
}

// Leaves the series multiplied by its size.
fn undo_spectrum(edit waves: [Complex], turns: [Complex]) {
  var half = 1
  while half <= turns.size {
    stride = turns.size / half
    for first in 0..waves.size by 2 * half {
      for k in 0..half {
        a = waves[first + k]
        b = waves[first + half + k].times(turns[k * stride].conjugate())
        (waves[first + k], waves[first + half + k]) = (a.plus(b), a.minus(b))
      }
    }

    half *= 2
  }
}

test "every shift has the plain sum of products" (a: List<i8>, b: List<i8>) {
  (xs, ys) = (a.map(x => F64(x)), b.map(y => F64(y)))
  sums = correlate(xs, ys)
  expect sums.size == ys.size
  for shift, sum in sums {
    plain = List.filled_by(min(xs.size, ys.size - shift), i => xs[i] * ys[i + shift]).sum()
    expect sum.is_near(plain, 1e-6)
  }
}
