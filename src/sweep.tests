import random
import ./samples { one_of }

const channel = Band { low_mhz: 566.0, high_mhz: 572.0 }

fn weakest_of(arrivals: List<Arrival>) -> Swept {
  Sweep.new(arrivals, arrivals, 0.0).weakest(channel)
}

test "two waves are weakest where they're half a cycle apart" {
  // 100.5 cycles at 570.4 MHz
  late = Arrival { amplitude: 0.3, delay_ns: 100_500.0 / 570.4 }
  trough = weakest_of([Arrival { amplitude: 1.0, delay_ns: 0.0 }, late]).trough
  expect 0.7 - 1e-12 < trough.amplitude <= 0.7
  expect trough.mhz.is_near(570.4, 0.00001)
}

test "with no null inside the channel, the weakest is exactly at an edge, and is soon found" {
  (cycles, mhz) = each((1.2, 572.0), (0.8, 566.0))
  late = Arrival { amplitude: 0.3, delay_ns: 1000.0 * cycles / 569.0 }
  swept = weakest_of([Arrival { amplitude: 1.0, delay_ns: 0.0 }, late])
  expect swept.trough.mhz == mhz and swept.slices_tried < 40
}

test "waves that cancel, or have no amplitude, leave nothing" {
  amplitude = each(0.0, 1.0)
  arrivals = [0.0, 400.0].map(delay_ns => Arrival { amplitude, delay_ns })
  expect weakest_of(arrivals).trough.amplitude == 0.0
}

fn field(first: [Arrival], last: [Arrival], part: F64, mhz: F64) -> F64 {
  var re = 0.0, im = 0.0
  for at in 0..first.size {
    for (one, weight) in [(first[at], 1.0 - part), (last[at], part)] {
      re += weight * one.amplitude * (tau * mhz * one.delay_ns / 1000.0).cos()
      im += weight * one.amplitude * (tau * mhz * one.delay_ns / 1000.0).sin()
    }
  }

  re.hypot(im)
}

test "no frequency is weaker than the trough, which is as weak as it says" (seed: u16) {
  var rng = random.new(seed)
  spread_ns = one_of([3.0, 100.0, 3000.0], edit rng)
  change = one_of([0.0, 0.01, 0.5], edit rng)
  slack = one_of([0.0, 0.1], edit rng)
  first = List.filled_by(rng.between(1, 6), _ => Arrival {
    amplitude: rng.float(),
    delay_ns: spread_ns * rng.float(),
  })

  last = first.map(one => Arrival {
    amplitude: one.amplitude * (1.0 - change * rng.float()),
    delay_ns: one.delay_ns + change * rng.float(),
  })

  trough = Sweep.new(first, last, slack).weakest(channel).trough
  for step in 0..=600 {
    for part in [0.0, rng.float(), 1.0] {
      expect field(first, last, part, 566.0 + F64(step) / 100.0) >= trough.amplitude - 1e-10
    }
  }

  expect 566.0 - 1e-9 <= trough.mhz <= 572.0 + 1e-9
  if slack == 0.0 {
    expect field(first, last, trough.part, trough.mhz)
      .is_near(trough.amplitude, if change == 0.0 { 1e-10 } else { 1e-5 })
  }
}
