// The random changes that the search tries.
import math { tau }
import random { Rng }
import ./draft { Draft }
import ./harness { Signal, output_signals }
import ./problem { Problem }
import ./site { Site }
import ./trees { swapped }
import ./wiring { Wiring }

// Each turn picks a panel, and then one of these. The percentages are rules of thumb, which give
// the most turns to the moves that are small and cheap to try. Changing them, or their order,
// changes the design that each seed gives.
table Move        | percent: Int {
  // Nulls are filled by small changes of phase, and these update only one or two panels' waves.
  nudge_one       | 35
  nudge_two       | 25  // One panel's change may only pay if another's makes up for it.

  // These are larger jumps, for getting out of a rut that nudges can't leave.
  nudge_run       | 6  // Neighboring panels keep their phases with each other.
  jump_wavelength | 8  // This keeps the phase at the center, and changes it at the channel's edges.
  recut_anywhere  | 6

  // This saves only a little loss, and each start ends with it anyway.
  trim            | 1

  // Only these change the split of power, but they work out every output again. A new tree costs
  // the most, and disturbs the most.
  swap_outputs    | 12
  vary_tree       | 7
}

// A kept cable can't be recut, so its turn goes to one of these.
table KeptMove     | percent: Int {
  // Moving all the new cables together does for the kept one what a nudge would.
  shift_new_cables | 40

  // With few new cables, the wiring is most of what's left to choose, so it gets the larger part.
  swap_outputs     | 35
  vary_tree        | 25
}

// Each move is listed once for each percent.
const moves: List<Move> = Move.all.flat_map(move => List.filled(move.percent, move))
const kept_moves: List<KeptMove> = KeptMove.all.flat_map(move => List.filled(move.percent, move))

expect moves.size == 100 and kept_moves.size == 100

// This rounds to one step, so it's the least that changes a cable.
const least_steps = 0.7

pub fn neighbor(problem: Problem, take draft: Draft, edit rng: Rng) -> Draft {
  panel = rng.below(problem.site.panel_count())
  other = rng.below(problem.site.panel_count())
  if problem.site.kept_length(panel) is not none {
    return around_kept_cable(problem, draft, panel, other, edit rng)
  }

  match moves[rng.below(moves.size)] {
    :nudge_one => draft.lengthen(problem, panel, nudge(problem, edit rng))
    :nudge_two => {
      draft.lengthen(problem, panel, nudge(problem, edit rng))
      draft.lengthen(problem, other, nudge(problem, edit rng))
    }
    :nudge_run => {
      steps = nudge(problem, edit rng)
      for between in min(panel, other)..=max(panel, other) {
        draft.lengthen(problem, between, steps)
      }
    }
    :jump_wavelength =>
      draft.lengthen(problem, panel, sign(edit rng) * problem.steps_per_wavelength)
    :recut_anywhere =>
      draft.recut(problem, panel, rng.between(0, draft.max_spare_steps(problem, panel)))
    :trim => draft.trim(problem)
    :swap_outputs => draft.rewire(problem, swapped(draft.wiring, panel, other))
    :vary_tree => draft.rewire(problem, varied(problem.site, draft.wiring, edit rng))
  }

  draft
}

fn around_kept_cable(
  problem: Problem,
  take draft: Draft,
  kept: Int,
  other: Int,
  edit rng: Rng,
) -> Draft {
  site = problem.site
  match kept_moves[rng.below(kept_moves.size)] {
    :shift_new_cables => {
      most = F64(draft.max_spare_steps(problem, other))
      steps = sign(edit rng) * log_uniform(least_steps, most, edit rng)
      for panel in 0..site.panel_count() {
        if site.kept_length(panel) is none { draft.lengthen(problem, panel, steps) }
      }
    }
    :swap_outputs => draft.rewire(problem, swapped(draft.wiring, kept, other), following: kept)
    :vary_tree => draft.rewire(problem, varied(site, draft.wiring, edit rng), following: kept)
  }

  draft
}

fn varied(site: Site, wiring: Wiring, edit rng: Rng) -> Wiring {
  ordered = ordered_like(site, trees.vary(site, wiring, edit rng), wiring)
  if site.keeps_a_cable() { phased_like(site, ordered, wiring) } else { ordered }
}

// From one step to about a quarter of a wavelength, either way.
fn nudge(problem: Problem, edit rng: Rng) -> F64 {
  sign(edit rng) * log_uniform(least_steps, max(problem.steps_per_wavelength / 4.0, 3.0), edit rng)
}

fn sign(edit rng: Rng) -> F64 {
  if rng.chance(0.5) { 1.0 } else { -1.0 }
}

pub fn log_uniform(low: F64, high: F64, edit rng: Rng) -> F64 {
  low * (high / low).pow(rng.float())
}

// Gives the strongest output to the panel that was strongest in `model`, and so on down, so that a
// new tree disturbs the pattern as little as it can.
fn ordered_like(site: Site, take wiring: Wiring, model: Wiring) -> Wiring {
  outputs = weakest_first(site, wiring).map(panel => wiring.panels[panel])
  for place, panel in weakest_first(site, model) {
    wiring.swap_panels(panel, wiring.panels.find(outputs[place]) else panic("swaps lose no output"))
  }

  wiring
}

fn weakest_first(site: Site, wiring: Wiring) -> List<Int> {
  signals = output_signals(site, wiring)
  List.filled_by(signals.size, panel => Int(panel)).sorted_by(panel => signals[panel].power)
}

// A kept cable can't make up for another output's delay, so its panel trades outputs with any other
// if that leaves the two of them more like they were in `model`.
fn phased_like(site: Site, take wiring: Wiring, model: Wiring) -> Wiring {
  before = output_signals(site, model)
  var after = output_signals(site, wiring)
  for kept in 0..after.size {
    if site.kept_length(kept) is none or after[kept] == before[kept] { continue }
    for other in 0..after.size {
      if after[other] == after[kept] { continue }
      gain = likeness(site, kept, before[kept], after[other])
        - likeness(site, kept, before[kept], after[kept])
      loss = likeness(site, other, before[other], after[other])
        - likeness(site, other, before[other], after[kept])
      if gain > loss {
        after.swap(kept, other)
        wiring.swap_panels(kept, other)
      }
    }
  }

  wiring
}

// The product of a panel's waves from two outputs. A new cable would be recut to keep its phase.
fn likeness(site: Site, panel: Int, before: Signal, after: Signal) -> F64 {
  in_phase = (before.power * after.power).sqrt()
  if site.kept_length(panel) is none { return in_phase }
  in_phase * (tau * site.channel.center_mhz * (after.delay_ns - before.delay_ns) / 1000.0).cos()
}
