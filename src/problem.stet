// What the search works out once for a site: how long its cables may be, and the paths to the
// horizon and to each point.
import ./cable
import ./probe { Probe }
import ./site { Site }

// How far a new cable may go past the longest reach or kept cable, once it has made up for the
// dividers' delays. Two wavelengths give every phase, with room to tilt the beam, but a coarse
// cutting step needs `min_length_choices` to offer a choice of phases.
const spare_wavelengths = 2.0
pub const min_length_choices = 16

pub type Problem {
  pub readonly site: Site,
  pub readonly steps_per_wavelength: F64,
  pub readonly max_spare_steps: List<Int>,  // for a panel that's on the slowest output
  pub readonly kept_spare_steps: List<Size?>,
  pub readonly step_ns: F64,
  pub readonly horizon: Probe,
  pub readonly points: List<Probe>,
}

pub fn Problem.new(site: Site) -> Problem {
  step = site.cable.step_m
  step_ns = cable.delay_ns(site.cable, step)
  steps_per_wavelength = 1000.0 / site.channel.center_mhz / step_ns
  shortest = site.antenna.reach_m.map(reach => cable.cut(reach, step, 0).units / step.units)
  kept = List.filled_by(shortest.size, panel => {
    site.kept_length(panel).map(length => length.units / step.units)
  })

  longest = ((shortest + kept.filter_map(steps => steps)).max() else panic("a site has panels"))
    + max(whole(spare_wavelengths * steps_per_wavelength), min_length_choices)

  max_spare_steps = shortest.map(steps => longest - steps)
  kept_spare_steps =
    List.filled_by(kept.size, panel => { kept[panel].map(steps => Size(steps - shortest[panel])) })

  Problem {
    site,
    steps_per_wavelength,
    max_spare_steps,
    kept_spare_steps,
    step_ns,
    horizon: Probe.horizon(site),
    points: site.points().map(point => Probe.at(site, point, point.places[0])),
  }
}

pub fn whole(steps: F64) -> Int {
  steps.round().to_int() else panic("a site's ranges keep this small")
}
