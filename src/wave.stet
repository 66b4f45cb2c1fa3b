// A wave's amplitude and phase at the channel's lower edge, center and upper edge.
import math { tau }
import ./site { Channel }

pub const light_m_per_ns = 0.299792458

pub data Phasor { re: F64, im: F64 }

pub fn Phasor.delayed(mhz: F64, amplitude: F64, delay_ns: F64) -> Phasor {
  phase = -tau * mhz * delay_ns / 1000.0
  Phasor { re: amplitude * phase.cos(), im: amplitude * phase.sin() }
}

pub fn Phasor.plus(self, other: Phasor) -> Phasor {
  Phasor { re: @re + other.re, im: @im + other.im }
}

pub fn Phasor.sum(phasors: [Phasor]) -> Phasor {
  var total = Phasor { re: 0.0, im: 0.0 }
  for phasor in phasors { total = total.plus(phasor) }
  total
}

pub fn Phasor.power(self) -> F64 { @re * @re + @im * @im }
fn Phasor.level_db(self) -> F64 { 10.0 * @power().log10() }
pub fn Phasor.amplitude(self) -> F64 { @power().sqrt() }

// How far it reaches in the direction of another, or 0 if that has no direction.
pub fn Phasor.along(self, other: Phasor) -> F64 {
  length = other.amplitude()
  if length == 0.0 { 0.0 } else { (@re * other.re + @im * other.im) / length }
}

// The nearest to 0 that a phasor comes as it changes steadily, and what part of the way that is.
pub data Nearest { phasor: Phasor, part: F64 }

pub fn Phasor.nearest_toward(self, other: Phasor) -> Nearest {
  change = Phasor { re: other.re - @re, im: other.im - @im }
  if change.power() == 0.0 { return Nearest { phasor: self, part: 0.0 } }
  part = ((-@re * change.re - @im * change.im) / change.power()).clamp(0.0, 1.0)
  Nearest { phasor: Phasor { re: @re + part * change.re, im: @im + part * change.im }, part }
}

// Every frequency from one to the other. The two may be the same.
pub data Band { low_mhz: F64, high_mhz: F64 }

pub fn Band.only(mhz: F64) -> Band { Band { low_mhz: mhz, high_mhz: mhz } }

pub fn Band.whole(channel: Channel) -> Band {
  claim result.low_mhz == frequencies_mhz(channel)[0]
  claim result.high_mhz == frequencies_mhz(channel)[2]

  [low_mhz, _, high_mhz] = frequencies_mhz(channel)
  Band { low_mhz, high_mhz }
}

pub fn Band.has_inside(self, mhz: F64) -> Bool { @low_mhz < mhz < @high_mhz }

// A Wave also stands for what a cable or a path through the air does to a wave of 1.
pub type Wave { phasors: [Phasor; 3] }

pub fn frequencies_mhz(channel: Channel) -> [F64; 3] {
  // The edges are the channel's whole width apart, however wide it is, with the center halfway.
  claim result[1] == channel.center_mhz
  claim (result[2] - result[0] - channel.width_mhz).abs() <= 1e-8
  claim (result[0] + result[2] - 2.0 * channel.center_mhz).abs() <= 1e-8

  half_width = channel.width_mhz / 2.0
  [channel.center_mhz - half_width, channel.center_mhz, channel.center_mhz + half_width]
}

pub fn frequency_labels(channel: Channel) -> List<Text> {
  frequencies_mhz(channel).map(mhz => "{mhz.round_to(6)} MHz")
}

pub fn Wave.zero() -> Wave { Wave { phasors: [Phasor { re: 0.0, im: 0.0 }; 3] } }

pub fn Wave.delayed(channel: Channel, amplitude: F64, delay_ns: F64) -> Wave {
  var delayed = Wave.zero()
  for i, mhz in frequencies_mhz(channel) {
    delayed.phasors[i] = Phasor.delayed(mhz, amplitude, delay_ns)
  }

  delayed
}

// A wave that has come by one route, so that its delay gives its phase at every other frequency.
pub type Ray { pub readonly amplitude: F64, pub readonly delay_ns: F64, pub readonly wave: Wave }

pub fn Ray.new(channel: Channel, amplitude: F64, delay_ns: F64) -> Ray {
  Ray { amplitude, delay_ns, wave: Wave.delayed(channel, amplitude, delay_ns) }
}

pub fn Ray.zero() -> Ray { Ray { amplitude: 0.0, delay_ns: 0.0, wave: Wave.zero() } }

pub fn Wave.minus(self, other: Wave) -> Wave {
  var difference = self
  for i in 0..3 {
    difference.phasors[i].re -= other.phasors[i].re
    difference.phasors[i].im -= other.phasors[i].im
  }

  difference
}

// Adds what's left of `source` at the end of `path`.
pub fn Wave.add_through(edit self, source: Wave, path: Wave) {
  for i in 0..3 {
    (a, b) = (source.phasors[i], path.phasors[i])
    @phasors[i].re += a.re * b.re - a.im * b.im
    @phasors[i].im += a.re * b.im + a.im * b.re
  }
}

pub fn Wave.weakest_power(self) -> F64 {
  [low, center, high] = @phasors
  min(min(low.power(), center.power()), high.power())
}

// Where there's no wave at all, its level is minus infinity.
pub fn Wave.levels_db(self) -> [F64; 3] {
  [low, center, high] = @phasors
  [low.level_db(), center.level_db(), high.level_db()]
}

pub fn power_ratio(db: F64) -> F64 { F64(10).pow(db / 10.0) }
