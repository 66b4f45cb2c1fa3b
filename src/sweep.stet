// Finds the frequency at which a sum of waves is weakest, by halving a band into slices until their
// bounds settle the question.
//
// Across a slice, each wave turns along an arc that stays near its chord in the complex plane, so
// their sum stays near its own. No trough can hide from that, as one can between samples.
import math { tau }
import ./band { Band }
import ./phasor { Phasor }

// Slack that's this small a part of all the panels' fields is lost in the rounding of their sum.
pub const finest_slack = 1e-13

// One panel's wave, where it's received.
pub data Arrival { amplitude: F64, delay_ns: F64 }

// The field is nowhere weaker than `amplitude`. It's weakest at `mhz`, and that part of the way
// along.
pub data Trough { amplitude: F64, mhz: F64, part: F64 }

pub fn Trough.level_db(self) -> F64 { 20.0 * @amplitude.log10() }

// At each frequency, the field changes steadily from the sum of `first` to the sum of `last`, as it
// nearly does along a piece of a stretch. At a single place, the two are the same.
pub type Sweep {
  first: List<Arrival>,
  last: List<Arrival>,
  middle_ns: F64,  // A delay that all the waves share changes no amplitude, so this is left out.
  bend: F64,       // no less than either sum's second derivative, by megahertz
  tolerance: F64,
}

// A slice is halved until its field is within `slack` of its chords, or floats can't do better.
pub fn Sweep.new(take first: List<Arrival>, take last: List<Arrival>, slack: F64) -> Sweep {
  in_phase = first.sum(one => one.amplitude) + last.sum(one => one.amplitude)
  moment =
    first.sum(one => one.amplitude * one.delay_ns) + last.sum(one => one.amplitude * one.delay_ns)
  middle_ns = if in_phase > 0.0 { moment / in_phase } else { 0.0 }
  bend = max(bend_of(first, middle_ns), bend_of(last, middle_ns))
  Sweep { first, last, middle_ns, bend, tolerance: max(slack, finest_slack * in_phase) }
}

fn bend_of(arrivals: [Arrival], middle_ns: F64) -> F64 {
  arrivals.sum(one => one.amplitude * (tau * (one.delay_ns - middle_ns) / 1000.0).powi(2))
}

// `slices_tried` is for a caller that has to budget its time.
pub data Swept { trough: Trough, slices_tried: Int }

pub fn Sweep.weakest(self, band: Band) -> Swept {
  // No part of the band is passed over unless its bound shows that it's at least this strong.
  claim every depth: Size { @stays_above(@whole(band), result.trough.amplitude, depth) }

  var swept = Swept {
    trough: Trough { amplitude: F64.infinity(), mhz: band.low_mhz, part: 0.0 },
    slices_tried: 0,
  }

  swept.look_in(self, @whole(band))
  swept
}

fn Swept.look_in(edit self, sweep: Sweep, slice: Slice) {
  proved require @trough.amplitude >= 0.0, slice.trough.amplitude >= 0.0

  claim 0.0 <= @trough.amplitude <= old @trough.amplitude
  claim every depth: Size { sweep.stays_above(slice, @trough.amplitude, depth) }

  @slices_tried += 1
  if slice.trough.amplitude >= @trough.amplitude { return }
  (lower, upper) = sweep.halves(slice) else {
    @trough = slice.trough
    return
  }

  // The sooner the lowest is found, the more slices it rules out.
  (sooner, later) = if lower.nearest <= upper.nearest { (lower, upper) } else { (upper, lower) }
  @look_in(sweep, sooner)
  spec between = @trough.amplitude
  @look_in(sweep, later)
  prove every depth: Size { sweep.stays_above(sooner, @trough.amplitude, depth) } by {
    stays_above_less(sweep, sooner, between, @trough.amplitude, depth)
  }
}

// The slice's bound is at least `field`, or else it has halves that both stay above it, as far down
// as `depth` more halvings.
spec fn Sweep.stays_above(self, slice: Slice, field: F64, depth: Int) -> Bool {
  if slice.trough.amplitude >= field { return true }
  (lower, upper) = @halves(slice) else return false
  depth <= 0 or (@stays_above(lower, field, depth - 1) and @stays_above(upper, field, depth - 1))
}

proof fn stays_above_less(sweep: Sweep, slice: Slice, field: F64, less: F64, depth: Size) {
  require less <= field, sweep.stays_above(slice, field, depth)

  claim sweep.stays_above(slice, less, depth)

  if slice.trough.amplitude >= field or depth == 0 { return }
  (lower, upper) = sweep.halves(slice) else return
  stays_above_less(sweep, lower, field, less, depth - 1)
  stays_above_less(sweep, upper, field, less, depth - 1)
}

// The stronger of the two ends' fields at one frequency.
pub fn Sweep.most_at(self, mhz: F64) -> F64 {
  reading = @read(mhz)
  max(reading.first.amplitude(), reading.last.amplitude())
}

data Reading { mhz: F64, first: Phasor, last: Phasor }

fn Sweep.read(self, mhz: F64) -> Reading {
  first = @sum_at(@first, mhz)
  Reading { mhz, first, last: if @last == @first { first } else { @sum_at(@last, mhz) } }
}

fn Sweep.sum_at(self, arrivals: [Arrival], mhz: F64) -> Phasor {
  var total = Phasor { re: 0.0, im: 0.0 }
  for one in arrivals {
    total = total.plus(Phasor.delayed(mhz, one.amplitude, one.delay_ns - @middle_ns))
  }

  total
}

// The frequencies between two readings. The field there is never further than `sag` from the shape
// that has the readings' four phasors as its corners, whose edges come as near to 0 as `nearest`.
data Slice { low: Reading, high: Reading, sag: F64, nearest: F64, trough: Trough }

fn Sweep.whole(self, band: Band) -> Slice {
  claim result.low.mhz == band.low_mhz or band.low_mhz.is_nan()
  claim result.high.mhz == band.high_mhz or band.high_mhz.is_nan()

  low = @read(band.low_mhz)
  @slice(low, if band.high_mhz == band.low_mhz { low } else { @read(band.high_mhz) })
}

// Returns none if the slice is thin enough.
fn Sweep.halves(self, slice: Slice) -> (Slice, Slice)? {
  // The halves leave no gap, and each is bounded afresh.
  claim if result is some((lower, upper)) {
    identical(lower, @slice(slice.low, lower.high))
      and identical(upper, @slice(lower.high, slice.high))
      and identical(lower.high, @read(lower.high.mhz))
  }

  mhz = (slice.low.mhz + slice.high.mhz) / 2.0
  if slice.sag <= @tolerance or not (slice.low.mhz < mhz < slice.high.mhz) { return none }
  middle = @read(mhz)
  (@slice(slice.low, middle), @slice(middle, slice.high))
}

fn Sweep.slice(self, low: Reading, high: Reading) -> Slice {
  claim identical(result.low, low) and identical(result.high, high)
  claim result.trough.amplitude >= 0.0

  (at_low, at_high) = (low.first.nearest_toward(low.last), high.first.nearest_toward(high.last))
  (at_first, at_last) = (low.first.nearest_toward(high.first), low.last.nearest_toward(high.last))
  edges = [
    (at_low.phasor, 0.0, at_low.part),
    (at_high.phasor, 1.0, at_high.part),
    (at_first.phasor, at_first.part, 0.0),
    (at_last.phasor, at_last.part, 1.0),
  ]
  (nearest, upward, part) = edges.min_by(edge => edge.0.power()) else panic("there are four")

  // Whatever the direction, nothing between the corners is less far along it than all of them are.
  reaches = [low.first, low.last, high.first, high.last].map(corner => corner.along(nearest))
  sag = @bend * (high.mhz - low.mhz).powi(2) / 8.0
  floor = (reaches.min() else panic("there are four")) - sag
  mhz = (1.0 - upward) * low.mhz + upward * high.mhz
  Slice {
    low,
    high,
    sag,
    nearest: nearest.amplitude(),
    trough: Trough { amplitude: if floor > 0.0 { floor } else { 0.0 }, mhz, part },
  }
}
