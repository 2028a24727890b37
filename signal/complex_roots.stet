// Finds the roots of one filter as complex numbers, in 64-bit floats, by the Durand-Kerner method.
// That's far slower than the lanes' search, but real roots can't get it stuck.
import math { tau }
import ./predictor { order }
import ./roots { Factorization, no_factorization }

const max_sweeps = 200

// The roots have settled when the squares of one sweep's corrections add up to less than this.
const tolerance = 1e-14

// A root that's nearer than this to the real axis is real, apart from rounding.
const least_imaginary = 1e-6

type Complex { re: F64, im: F64 }

// Takes the coefficients after the leading 1, and returns a factor for each pair of complex roots,
// and then for each pair of real ones.
pub fn factorize(filter: [F64; order]) -> Factorization? {
  claim terminates

  var factors = no_factorization
  var found = try find(filter)
  found.sort_with((a, b) => a.im > b.im)
  pair_count = found.count(root => root.im > least_imaginary)

  // Rounding can scatter many equal real roots, so that more than half are above the axis.
  if pair_count > factors.size { return none }

  for i in 0..pair_count { factors[i] = (F32(-2.0 * found[i].re), F32(found[i].norm())) }

  // The real roots come between those above the axis and their mirror images.
  for i in pair_count..factors.size {
    (a, b) = (found[2 * i - pair_count].re, found[2 * i - pair_count + 1].re)
    factors[i] = (F32(-a - b), F32(a * b))
  }

  factors
}

fn find(filter: [F64; order]) -> [Complex; order]? {
  // No guess is real or the mirror image of another, since it would stay that way.
  var found = [Complex { re: 0.0, im: 0.0 }; order]
  for i, edit root in found {
    angle = tau * (F64(i) + 0.25) / F64(order)
    root = Complex { re: 0.85 * angle.cos(), im: 0.85 * angle.sin() }
  }

  for _ in 0..max_sweeps {
    var moved = 0.0
    for i in 0..order {
      step = correction(filter, found, i)
      found[i] = found[i].minus(step)
      moved += step.norm()
    }

    if moved < tolerance { return found }
  }

  none
}

// The polynomial's value at root i, divided by that root's gaps from the others.
fn correction(filter: [F64; order], found: [Complex; order], i: Size) -> Complex {
  require i < order

  var value = Complex { re: 1.0, im: 0.0 }, gaps = value
  for j in 0..order {
    value = value.times(found[i])
    value.re += filter[j]
    if j != i { gaps = gaps.times(found[i].minus(found[j])) }
  }

  value.times(Complex { re: gaps.re / gaps.norm(), im: -gaps.im / gaps.norm() })
}

// The square of its size.
fn Complex.norm(self) -> F64 { @re * @re + @im * @im }

fn Complex.minus(self, z: Complex) -> Complex { Complex { re: @re - z.re, im: @im - z.im } }

fn Complex.times(self, z: Complex) -> Complex {
  Complex { re: @re * z.re - @im * z.im, im: @re * z.im + @im * z.re }
}
