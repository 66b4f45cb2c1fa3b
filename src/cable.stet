// How long a cable is cut, and what it does to a signal.
import ./site { Cable, Length, Meters }
import ./wave { light_m_per_ns, power_ratio }

// The shortest cable that reaches, with `spare_steps` more cutting steps added to it.
pub fn cut(reach: Length, step: Length, spare_steps: Size) -> Meters {
  claim result >= reach
  claim result.units % step.units == 0

  // No more is used than was asked for.
  claim result.units - reach.units < (spare_steps + 1) * step.units

  Meters.units((reach.units.ceil_div(step.units) + spare_steps) * step.units)
}

pub fn delay_ns(cable: Cable, length: Meters) -> F64 {
  to_float(length) / (cable.velocity_factor * light_m_per_ns)
}

// The part of the power that gets through.
pub fn efficiency(cable: Cable, length: Meters) -> F64 {
  power_ratio(-cable.loss_db_per_100m * to_float(length) / 100.0)
}

fn to_float(length: Meters) -> F64 { F64(length.units) / 1_000_000.0 }

test "a cable is rounded up to a whole step, and no further" {
  expect cut(2.05, 0.1, 0) == 2.1
  expect cut(2.05, 0.1, 3) == 2.4
  expect cut(0.07, 0.01, 0) == 0.07  // With floats, 0.07 / 0.01 is just over 7.
  expect cut(0.070001, 0.01, 0) == 0.08
  expect cut(1.0, 0.0254, 0) == 1.016
  expect cut(0.3, 5.0, 0) == 5.0
}
