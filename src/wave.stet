// Waves across the channel. A Wave is known at just the center and the two edges, which makes it
// quick to add up. A Ray also keeps its delay, so it's known at every frequency between them.
import ./band { frequencies_mhz }
import ./phasor { Phasor }
import ./site { Channel }

pub const light_m_per_ns = 0.299792458

// At the channel's lower edge, center and upper edge. It also stands for what a cable or a path
// through the air does to a wave of 1.
pub type Wave { phasors: [Phasor; 3] }

pub fn Wave.zero() -> Wave { Wave { phasors: [Phasor { re: 0.0, im: 0.0 }; 3] } }

pub fn Wave.delayed(channel: Channel, amplitude: F64, delay_ns: F64) -> Wave {
  var delayed = Wave.zero()
  for i, mhz in frequencies_mhz(channel) {
    delayed.phasors[i] = Phasor.delayed(mhz, amplitude, delay_ns)
  }

  delayed
}

// A wave that has come by one route, so that its delay gives its phase at every other frequency.
pub type Ray { pub readonly amplitude: F64, pub readonly delay_ns: F64, pub readonly wave: Wave }

pub fn Ray.new(channel: Channel, amplitude: F64, delay_ns: F64) -> Ray {
  Ray { amplitude, delay_ns, wave: Wave.delayed(channel, amplitude, delay_ns) }
}

pub fn Ray.zero() -> Ray { Ray { amplitude: 0.0, delay_ns: 0.0, wave: Wave.zero() } }

pub fn Wave.minus(self, other: Wave) -> Wave {
  var difference = self
  for i in 0..3 {
    difference.phasors[i].re -= other.phasors[i].re
    difference.phasors[i].im -= other.phasors[i].im
  }

  difference
}

// Adds what's left of `source` at the end of `path`.
pub fn Wave.add_through(edit self, source: Wave, path: Wave) {
  for i in 0..3 {
    (a, b) = (source.phasors[i], path.phasors[i])
    @phasors[i].re += a.re * b.re - a.im * b.im
    @phasors[i].im += a.re * b.im + a.im * b.re
  }
}

pub fn Wave.weakest_power(self) -> F64 {
  [low, center, high] = @phasors
  min(min(low.power(), center.power()), high.power())
}

// Where there's no wave at all, its level is minus infinity.
pub fn Wave.levels_db(self) -> [F64; 3] {
  [low, center, high] = @phasors
  [low.level_db(), center.level_db(), high.level_db()]
}

pub fn power_ratio(db: F64) -> F64 { F64(10).pow(db / 10.0) }
