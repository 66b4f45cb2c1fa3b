import random { Rng }
import ./samples { one_of }

// Its ends may be close or far apart, and it may have no sag, so that each term of a rule matters.
fn random_curve(middle: F64, edit rng: Rng) -> Curve {
  change = one_of([0.0, 0.1, 2.0], edit rng) * (rng.float() - 0.5)
  sag = one_of([0.0, 0.0, 0.1], edit rng) * rng.float()
  Curve { from: middle - change, to: middle + change, sag }
}

fn Curve.steady_at(self, part: F64) -> F64 { @from + part * (@to - @from) }

// One of the furthest values that the curve allows, at that part of the way along.
fn Curve.stray_at(self, part: F64, edit rng: Rng) -> F64 {
  @steady_at(part) + if rng.chance(0.5) { @sag } else { -@sag }
}

fn Curve.allows(self, part: F64, value: F64) -> Bool {
  rounding = max(1e-12, 1e-15 * value.abs())
  value.is_near(@steady_at(part), @sag + rounding)
    and @low() - rounding <= value <= @high() + rounding
    and value.abs() <= @most_magnitude() + rounding
}

test "each rule allows every value that its operands do" (seed: u16) {
  var rng = random.new(seed)
  for _ in 0..200 {
    a = random_curve(1.2 + rng.float(), edit rng)
    b = random_curve(4.0 * rng.float() - 2.0, edit rng)
    part = rng.float()
    (x, y) = (a.stray_at(part, edit rng), b.stray_at(part, edit rng))
    expect a.plus(b).allows(part, x + y) and a.times(b).allows(part, x * y)
    expect b.scaled(-3.0).shifted(2.0).allows(part, 2.0 - 3.0 * y)
    if a.over(b) is some(ratio) { expect ratio.allows(part, x / y) }
    if polar(a, b) is some((range, angle)) {
      expect range.allows(part, (x * x + y * y).sqrt())
      expect angle.allows(part, (y / x).atan().to_degrees())
    }

    re = Curve { from: a.from * b.from.cos(), to: a.to * b.to.cos(), sag: 0.0 }
    im = Curve { from: a.from * b.from.sin(), to: a.to * b.to.sin(), sag: 0.0 }
    off_line = (x * y.cos() - re.steady_at(part)).hypot(x * y.sin() - im.steady_at(part))
    expect off_line <= wave_sag(a, b) + 1e-12
  }
}

test "nothing is divided by a curve that may reach 0, or measured from a point that it may cross" {
  one = Curve { from: 1.0, to: 1.0, sag: 0.0 }
  expect one.over(Curve { from: 1.0, to: 2.0, sag: 1.0 }) is none
  expect polar(one, Curve { from: -9.0, to: 9.0, sag: 1.0 }) is none
}
