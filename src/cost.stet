// What a site costs to check, and the limits past which it's refused.
import ./cable
import ./probe { wavelengths_tall }
import ./problem { min_length_choices }
import ./site { Site }
import ./wave { light_m_per_ns }

// The work of checking a stretch grows with the number of lobes that it can cross. Real stacks are
// about a hundredth of this at most.
pub const max_wavelengths_tall = 10_000.0

// The work of checking the whole channel grows with the number of times that the panels' waves can
// go in and out of step across it. A real station's do that a few times at most.
pub const max_ripples = 1000.0

pub fn is_too_tall_for_stretches(site: Site) -> Bool {
  wavelengths_tall(site) > max_wavelengths_tall
}

pub fn has_too_many_ripples(site: Site) -> Bool { ripples(site) > max_ripples }

// The channel's width times the most that one panel's wave might lag another's.
pub fn ripples(site: Site) -> F64 {
  kept = (site.antenna.keep_m else []).filter_map(entry => entry)
  longest = (kept + site.antenna.reach_m).max() else panic("a site has panels")
  cable_ns = cable.delay_ns(site.cable, longest)
    + F64(min_length_choices) * cable.delay_ns(site.cable, site.cable.step_m)
  in_stock = site.dividers.filter(divider => divider.count > 0)
  divider_ns = in_stock.map(divider => divider.assumed_delay_ns()).max() else 0.0
  stack_ns = F64(site.panel_count() - 1) * (divider_ns + site.antenna.spacing_m / light_m_per_ns)
  site.channel.width_mhz * (cable_ns + stack_ns) / 1000.0
}
