// A design that the search is still changing. It keeps running sums of the panels' waves, so that
// trying another length for one cable doesn't add up all the others again.
import ./cable
import ./harness { Harness, Signal, output_signals }
import ./probe { horizon_degrees, lag_ns }
import ./problem { Problem, whole }
import ./site { Site, kept_cables_fit }
import ./wave { Ray, Wave }
import ./wiring { Wiring }

pub type Draft {
  pub readonly wiring: Wiring,
  pub readonly spare_steps: List<Size>,
  outputs: List<Signal>,
  slowest_ns: F64,  // the longest delay among the outputs
  pub readonly drives: List<Ray>,
  pub readonly at_horizon: Wave,
  pub readonly at_points: List<Wave>,
}

// Starts with cables that put all the panels in phase at the horizon.
pub fn Draft.new(problem: Problem, wiring: Wiring) -> Draft {
  site = problem.site
  outputs = output_signals(site, wiring)
  arrivals_ns = List.filled_by(outputs.size, panel => {
    at_panel(site, outputs[panel], panel, 0).delay_ns + lag_ns(site, panel, horizon_degrees(site))
  })

  var draft = Draft {
    wiring,
    spare_steps: List.filled(outputs.size, 0),
    outputs,
    slowest_ns: longest_delay_ns(outputs),
    drives: List.filled(outputs.size, Ray.zero()),
    at_horizon: Wave.zero(),
    at_points: List.filled(problem.points.size, Wave.zero()),
  }

  latest_ns = arrivals_ns.max() else panic("a site has panels")
  for panel, arrival_ns in arrivals_ns {
    draft.lengthen(problem, panel, (latest_ns - arrival_ns) / problem.step_ns)
  }

  draft
}

fn longest_delay_ns(outputs: [Signal]) -> F64 {
  outputs.map(output => output.delay_ns).max() else panic("a site has panels")
}

// A cable needs room to make up the whole time by which its output leads the slowest. Making up
// only the phase would leave the panels out of step at the channel's edges.
pub fn Draft.max_spare_steps(self, problem: Problem, panel: Int) -> Int {
  problem.max_spare_steps[panel] + whole((@slowest_ns - @outputs[panel].delay_ns) / problem.step_ns)
}

fn at_panel(site: Site, output: Signal, panel: Int, spare_steps: Size) -> Signal {
  output.through_cable(site, cable.cut(site.antenna.reach_m[panel], site.cable.step_m, spare_steps))
}

// Every change of length comes through here, and a kept cable ignores it.
pub fn Draft.recut(edit self, problem: Problem, panel: Int, wanted_spare_steps: Size) {
  spare_steps = problem.kept_spare_steps[panel] else wanted_spare_steps
  drive = at_panel(problem.site, @outputs[panel], panel, spare_steps).ray(problem.site.channel)
  change = drive.wave.minus(@drives[panel].wave)
  @at_horizon.add_through(change, problem.horizon.paths[panel].wave)
  for at, point in problem.points { @at_points[at].add_through(change, point.paths[panel].wave) }
  @drives[panel] = drive
  @spare_steps[panel] = spare_steps
}

// Adds about this many steps, which may be negative. If that would make the cable too short or too
// long, it takes the nearest length that has the same phase.
pub fn Draft.lengthen(edit self, problem: Problem, panel: Int, steps: F64) {
  most = F64(@max_spare_steps(problem, panel))
  var wanted = F64(@spare_steps[panel]) + steps
  if wanted.round() < 0.0 {
    wanted = wanted.floor_mod(problem.steps_per_wavelength)
  } else if wanted.round() > most {
    wanted = most - (most - wanted).floor_mod(problem.steps_per_wavelength)
  }

  @recut(problem, panel, whole(wanted))
}

// Changes the dividers, and recuts the new cables so that each of their panels keeps about the same
// phase. A kept cable's phase changes with its output, so they can be told to follow that panel.
pub fn Draft.rewire(edit self, problem: Problem, take wiring: Wiring, following: Int? = none) {
  outputs = output_signals(problem.site, wiring)
  @slowest_ns = longest_delay_ns(outputs)
  shift_ns = following.map(panel => outputs[panel].delay_ns - @outputs[panel].delay_ns) else 0.0
  for panel, output in outputs {
    before = replace(edit @outputs[panel], output)
    is_changed = before != output or shift_ns != 0.0
    if is_changed or @spare_steps[panel] > @max_spare_steps(problem, panel) {
      @lengthen(problem, panel, (before.delay_ns + shift_ns - output.delay_ns) / problem.step_ns)
    }
  }

  @wiring = wiring
}

// Takes off any spare length that all the cables have, since it only loses power. If one is kept,
// shortening just the others would change the pattern.
pub fn Draft.trim(edit self, problem: Problem) {
  common = @spare_steps.min() else panic("a site has panels")
  if common == 0 or problem.site.keeps_a_cable() { return }
  for panel in 0..@spare_steps.size { @recut(problem, panel, @spare_steps[panel] - common) }
}

pub fn Draft.finish(self, site: Site) -> Harness {
  proved require kept_cables_fit(site)

  Harness.new(site, @wiring, @spare_steps)
}
