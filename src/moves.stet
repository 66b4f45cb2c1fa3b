// The random changes that the search tries.
import random { Rng }
import ./draft { Draft, Problem }
import ./harness { output_signals }
import ./site { Site }
import ./trees
import ./wiring { Wiring }

pub fn neighbor(problem: Problem, take draft: Draft, edit rng: Rng) -> Draft {
  panel = rng.below(problem.site.panel_count())
  other = rng.below(problem.site.panel_count())
  match rng.below(100) {
    0..=34 => draft.lengthen(problem, panel, nudge(problem, edit rng))
    35..=59 => {
      draft.lengthen(problem, panel, nudge(problem, edit rng))
      draft.lengthen(problem, other, nudge(problem, edit rng))
    }
    60..=65 => {
      steps = nudge(problem, edit rng)
      for between in min(panel, other)..=max(panel, other) {
        draft.lengthen(problem, between, steps)
      }
    }
    // A whole wavelength keeps the phase at the center, and changes it at the channel's edges.
    66..=73 => draft.lengthen(problem, panel, sign(edit rng) * problem.steps_per_wavelength)
    74..=79 => draft.recut(problem, panel, rng.between(0, draft.max_spare_steps(problem, panel)))
    80 => draft.trim(problem)
    81..=92 => {
      var swapped = draft.wiring
      swapped.swap_panels(panel, other)
      draft.rewire(problem, swapped)
    }
    else => {
      varied = trees.vary(problem.site, draft.wiring, edit rng)
      draft.rewire(problem, ordered_like(problem.site, varied, draft.wiring))
    }
  }

  draft
}

// From one step to about a quarter of a wavelength, either way.
fn nudge(problem: Problem, edit rng: Rng) -> F64 {
  sign(edit rng) * log_uniform(0.7, max(problem.steps_per_wavelength / 4.0, 3.0), edit rng)
}

fn sign(edit rng: Rng) -> F64 {
  if rng.chance(0.5) { 1.0 } else { -1.0 }
}

pub fn log_uniform(low: F64, high: F64, edit rng: Rng) -> F64 {
  low * (high / low).pow(rng.float())
}

// Gives the strongest output to the panel that was strongest in `model`, and so on down, so that a
// new tree disturbs the pattern as little as it can.
fn ordered_like(site: Site, take wiring: Wiring, model: Wiring) -> Wiring {
  outputs = weakest_first(site, wiring).map(panel => wiring.panels[panel])
  for place, panel in weakest_first(site, model) {
    wiring.swap_panels(panel, wiring.panels.find(outputs[place]) else panic("swaps lose no output"))
  }

  wiring
}

fn weakest_first(site: Site, wiring: Wiring) -> List<Int> {
  signals = output_signals(site, wiring)
  List.filled_by(signals.size, panel => Int(panel)).sorted_by(panel => signals[panel].power)
}
