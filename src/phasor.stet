// A wave's amplitude and phase at one frequency, as a point in the complex plane.
import math { tau }

pub data Phasor { re: F64, im: F64 }

pub fn Phasor.delayed(mhz: F64, amplitude: F64, delay_ns: F64) -> Phasor {
  phase = -tau * mhz * delay_ns / 1000.0
  Phasor { re: amplitude * phase.cos(), im: amplitude * phase.sin() }
}

pub fn Phasor.plus(self, other: Phasor) -> Phasor {
  Phasor { re: @re + other.re, im: @im + other.im }
}

pub fn Phasor.sum(phasors: [Phasor]) -> Phasor {
  var total = Phasor { re: 0.0, im: 0.0 }
  for phasor in phasors { total = total.plus(phasor) }
  total
}

pub fn Phasor.power(self) -> F64 { @re * @re + @im * @im }
pub fn Phasor.level_db(self) -> F64 { 10.0 * @power().log10() }
pub fn Phasor.amplitude(self) -> F64 { @power().sqrt() }

// How far it reaches in the direction of another, or 0 if that has no direction.
pub fn Phasor.along(self, other: Phasor) -> F64 {
  length = other.amplitude()
  if length == 0.0 { 0.0 } else { (@re * other.re + @im * other.im) / length }
}

// The nearest to 0 that a phasor comes as it changes steadily, and what part of the way that is.
pub data Nearest { phasor: Phasor, part: F64 }

pub fn Phasor.nearest_toward(self, other: Phasor) -> Nearest {
  change = Phasor { re: other.re - @re, im: other.im - @im }
  if change.power() == 0.0 { return Nearest { phasor: self, part: 0.0 } }
  part = ((-@re * change.re - @im * change.im) / change.power()).clamp(0.0, 1.0)
  Nearest { phasor: Phasor { re: @re + part * change.re, im: @im + part * change.im }, part }
}
