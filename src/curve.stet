// Arithmetic on quantities that vary along a line, which keeps a bound on all their values.
//
// A curve's sag shrinks with the square of the line's length, so halving a line quickly gives a
// tight bound. The rules below all use one fact: a function whose second derivative is at most m,
// from 0 to 1, strays at most m / 8 from the straight line between its ends.

// It's never further than `sag` from a value that changes steadily between `from` and `to`.
pub data Curve { from: F64, to: F64, sag: F64 }

pub fn Curve.low(self) -> F64 { min(@from, @to) - @sag }
pub fn Curve.high(self) -> F64 { max(@from, @to) + @sag }
pub fn Curve.change(self) -> F64 { @to - @from }
pub fn Curve.most_magnitude(self) -> F64 { max(@from.abs(), @to.abs()) + @sag }

pub fn Curve.shifted(self, amount: F64) -> Curve {
  Curve { from: @from + amount, to: @to + amount, sag: @sag }
}

pub fn Curve.scaled(self, factor: F64) -> Curve {
  Curve { from: @from * factor, to: @to * factor, sag: @sag * factor.abs() }
}

pub fn Curve.plus(self, other: Curve) -> Curve {
  Curve { from: @from + other.from, to: @to + other.to, sag: @sag + other.sag }
}

pub fn Curve.times(self, other: Curve) -> Curve {
  sag = @sag * other.most_magnitude()
    + other.sag * @most_magnitude()
    + (@change() * other.change()).abs() / 4.0
  Curve { from: @from * other.from, to: @to * other.to, sag }
}

// Returns none unless the divisor is surely positive.
pub fn Curve.over(self, divisor: Curve) -> Curve? {
  low = divisor.low()
  if not (low > 0.0) { return none }
  sag = (divisor.sag + divisor.change().powi(2) / (4.0 * low)) / low.powi(2)
  @times(Curve { from: 1.0 / divisor.from, to: 1.0 / divisor.to, sag })
}

// How far the point (x, y) is from the origin, and at how many degrees from the x axis, where x is
// positive. Returns none if the point moves so far that it might pass through the origin.
pub fn polar(x: Curve, y: Curve) -> (Curve, Curve)? {
  (from, to) = (y.from.hypot(x.from), y.to.hypot(x.to))
  travel = x.change().hypot(y.change())
  stray = x.sag + y.sag
  nearest = (from + to - travel) / 2.0 - stray
  if not (nearest > 0.0) { return none }

  // This is 0 on a line that points at the origin, where neither the range nor the angle bends.
  cross = (x.from * y.change() - y.from * x.change()).abs()
  range = Curve { from, to, sag: stray + cross.powi(2) / (8.0 * nearest.powi(3)) }
  angle = Curve {
    from: y.from.atan2(x.from).to_degrees(),
    to: y.to.atan2(x.to).to_degrees(),
    sag: (stray / nearest + cross * travel / (4.0 * nearest.powi(3))).to_degrees(),
  }

  (range, angle)
}

// The sag of a wave in the complex plane, given its amplitude and its phase in radians.
pub fn wave_sag(amplitude: Curve, phase: Curve) -> F64 {
  amplitude.sag
    + (phase.sag + phase.change().powi(2) / 8.0) * amplitude.most_magnitude()
    + (amplitude.change() * phase.change()).abs() / 4.0
}
