// Sites that the tests of several modules share.
import random { Rng }
import ./harness { Harness }
import ./site { Divider, Meters, Site }
import ./trees
import ./wiring { Wiring }

pub const ridge_json: Str = embed "../examples/ridge.json"

pub fn ridge() -> Site {
  Site.parse(ridge_json) catch e { panic("the example is invalid: {e}") }
}

// The example's 70/30 divider, with a 4-way on each output. The top four panels get the 70.
pub fn ridge_wiring() -> Wiring {
  var wiring = Wiring.new(1, 2)
  wiring.split(0, 2, 4)
  wiring.split(0, 2, 4)
  wiring
}

// Small enough to search quickly. Some meet their targets, and some can't.
pub fn random_site(seed: Int) -> Site {
  var rng = random.new(seed), site = ridge()
  site.channel.center_mhz = F64(rng.between(57, 700))
  site.channel.width_mhz = [6.0, 7.0, 8.0, F64(rng.between(1, 200)) / 4.0][rng.below(4)]
  site.power_kw = 0.1 + 4.0 * rng.float()

  site.antenna.height_m = F64(rng.between(40, 600))
  site.antenna.spacing_m = (0.5 + 2.0 * rng.float()) * 300.0 / site.channel.center_mhz
  site.antenna.panel_gain_dbd = 12.0 * rng.float()
  site.antenna.reach_m.truncate(rng.between(2, 5))
  for edit reach in site.antenna.reach_m { reach = Meters.units(rng.between(1, 20_000_000)) }
  if rng.chance(0.5) {
    site.antenna.panel_pattern = [(-90.0, 0.01), (-8.0, 0.4), (3.0, 1.0), (25.0, 0.5), (90.0, 0.1)]
  }

  site.dividers += [random_divider("3-way", 3, edit rng), random_divider("odd 2-way", 2, edit rng)]
  site.cable.velocity_factor = 0.6 + 0.4 * rng.float()
  site.cable.loss_db_per_100m = 5.0 * rng.float()
  site.cable.step_m = Meters.units([1, 6350, 10_000, 250_000, 10_000_000][rng.below(5)])

  if rng.chance(0.7) { site.horizon.degrees_below = 1.5 * rng.float() - 0.5 }
  site.horizon.max_loss_db = 3.0 * rng.float()
  site.target_dbu = F64(rng.between(75, 100))
  for edit place in site.neighborhoods {
    place.distance_m = F64(rng.between(50, 9000))
    place.height_m = F64(rng.between(-100, 300))
    place.target_dbu = if rng.chance(0.7) { F64(rng.between(75, 100)) } else { none }
  }

  site
}

fn random_divider(name: Str, ways: Size, edit rng: Rng) -> Divider {
  Divider {
    name,
    shares: List.filled_by(ways, _ => F64(rng.between(1, 9))),
    count: rng.below(3),
    loss_db: 0.3 * rng.float(),
    delay_ns: 3.0 * rng.float(),
  }
}

pub fn random_harness(site: Site, seed: Int) -> Harness {
  var rng = random.stream(seed, 1)
  var wiring = trees.draw(site, edit rng) else panic("the stock is enough")
  for panel in 0..site.panel_count() { wiring.swap_panels(panel, rng.between(0, panel)) }
  Harness.new(site, wiring, List.filled_by(site.panel_count(), _ => Size(rng.below(17))))
}
