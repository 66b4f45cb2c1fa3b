// Sites that the tests of several modules share.
import random { Rng }
import ./harness { Harness }
import ./probe { wavelengths_tall }
import ./site { Antenna, Channel, Divider, Length, Meters, Neighborhood, Place, Site }
import ./site_file
import ./trees
import ./wiring { Wiring }

pub const ridge_json: Str = embed "../examples/ridge.json"

pub fn ridge() -> Site {
  site_file.parse(ridge_json) catch e { panic("the example is invalid: {e}") }
}

pub fn ridge_json_keeping(keep_m: Str) -> Text {
  ridge_json.replace(`"reach_m"`, `"keep_m": ` + keep_m + `, "reach_m"`)
}

pub fn ridge_keeping(keep_m: Str) -> Site {
  site_file.parse(ridge_json_keeping(keep_m)) catch e { panic("the cables can't be kept: {e}") }
}

// Returns the complaint about the example, once a piece of it has been replaced.
pub fn complaint(piece: Str, replacement: Str) -> Text {
  _ = site_file.parse(ridge_json.replace(piece, replacement)) catch e {
    return "{e.path}: {e.reason}"
  }

  "accepted"
}

// One pair of a distance and a height makes a point.
pub fn neighborhood_at(name: Str, pairs: [(F64, F64)]) -> Neighborhood {
  Neighborhood {
    name,
    places: pairs.map(((distance_m, height_m)) => Place { distance_m, height_m }),
  }
}

// The example's 70/30 divider, with a 4-way on each output. The top four panels get the 70.
pub fn ridge_wiring() -> Wiring {
  var wiring = Wiring.new(1, 2)
  wiring.split(0, 2, 4)
  wiring.split(0, 2, 4)
  wiring
}

// Three panels, with a neighborhood in each of their first two nulls.
pub fn small_site(target_dbu: F64) -> Site {
  var site = Site { ..ridge(), target_dbu }
  site.antenna.reach_m = [2.0, 2.0, 2.0]
  site.cable.step_m = 0.05
  site.dividers = [
    Divider { name: "even", shares: [1.0, 1.0, 1.0] },
    Divider { name: "uneven", shares: [2.0, 1.0, 1.0] },
  ]
  site.neighborhoods = [
    neighborhood_at("first null", [(1300.0, 0.0)]),
    neighborhood_at("second null", [(620.0, 0.0)]),
  ]

  site
}

// Small enough to search quickly. Some meet their targets, and some can't.
pub fn random_site(seed: Int) -> Site {
  var rng = random.new(seed), site = ridge()
  site.channel.center_mhz = F64(rng.between(57, 700))
  site.channel.width_mhz = one_of([6.0, 7.0, 8.0, F64(rng.between(1, 200)) / 4.0], edit rng)
  site.power_kw = 0.1 + 4.0 * rng.float()

  site.antenna.height_m = F64(rng.between(40, 600))
  site.antenna.spacing_m = (0.5 + 2.0 * rng.float()) * 300.0 / site.channel.center_mhz
  site.antenna.panel_gain_dbd = 12.0 * rng.float()
  site.antenna.reach_m.truncate(rng.between(2, 5))
  for edit reach in site.antenna.reach_m { reach = Meters.units(rng.between(1, 20_000_000)) }
  if rng.chance(0.5) {
    site.antenna.panel_pattern = [(-90.0, 0.01), (-8.0, 0.4), (3.0, 1.0), (25.0, 0.5), (90.0, 0.1)]
  }

  site.dividers += [random_divider("3-way", 3, edit rng), random_divider("odd 2-way", 2, edit rng)]
  site.cable.velocity_factor = 0.6 + 0.4 * rng.float()
  site.cable.loss_db_per_100m = 5.0 * rng.float()
  site.cable.step_m = Meters.units(one_of([1, 6350, 10_000, 250_000, 10_000_000], edit rng))

  if rng.chance(0.7) { site.horizon.degrees_below = 1.5 * rng.float() - 0.5 }
  site.horizon.max_loss_db = 3.0 * rng.float()
  site.target_dbu = F64(rng.between(75, 100))
  for edit neighborhood in site.neighborhoods {
    neighborhood.places = [random_place(edit rng)]
    neighborhood.target_dbu = if rng.chance(0.7) { F64(rng.between(75, 100)) } else { none }
  }

  site
}

pub fn random_place(edit rng: Rng) -> Place {
  Place { distance_m: F64(rng.between(50, 9000)), height_m: F64(rng.between(-100, 300)) }
}

// Two to four places, which may repeat, or be straight above one another.
pub fn random_stretch(edit rng: Rng) -> List<Place> {
  var places: List<Place> = [random_place(edit rng)]
  for at in 0..rng.between(1, 3) {
    var next = random_place(edit rng)
    if rng.chance(0.3) { next.distance_m = places[at].distance_m }
    if rng.chance(0.3) { next.height_m = places[at].height_m }
    places.push(next)
  }

  places
}

// The site's panels get three notches, from a degree wide to a billionth of one.
pub fn with_notches(take site: Site, edit rng: Rng) -> Site {
  var points: List<(F64, F64)> = [(if rng.chance(0.5) { 0.0 } else { -90.0 }, 0.9)]
  for from in [1.0, 5.0, 9.0] {
    (angle, half_width) = (from + 2.0 * rng.float(), 0.5 * F64(10).powi(-rng.below(10)))
    points += [(angle - half_width, 0.9), (angle, 0.5 * rng.float()), (angle + half_width, 0.8)]
  }

  points.push((90.0, 0.05))
  site.antenna.panel_pattern = points.map(((angle, field)) => (angle, field))
  site
}

// Three of its five neighborhoods are stretches, and its panels' pattern may have notches.
pub fn random_site_with_stretches(seed: Int) -> Site {
  var rng = random.stream(seed, 3), site = random_site(seed)
  for at in [0, 2, 3] { site.neighborhoods[at].places = random_stretch(edit rng) }
  if rng.chance(0.3) { with_notches(site, edit rng) } else { site }
}

// Keeps from one cable to all of them, each from as short as it can be to about 30 m more.
pub fn with_kept_cables(take site: Site, seed: Int) -> Site {
  var rng = random.stream(seed, 4), entries = List<Length?>()
  (surely_kept, share) = (rng.below(site.panel_count()), one_of([0.0, 0.5, 1.0], edit rng))
  step = site.cable.step_m.units
  for panel, reach in site.antenna.reach_m {
    spare = rng.between(0, one_of([0, 1_000_000, 30_000_000], edit rng))
    length = Length.of(Meters.units((reach.units + spare).round_up(step)))
    entries.push(if panel == surely_kept or rng.chance(share) { length } else { none })
  }

  site.antenna.keep_m = entries
  site
}

// Keeps every cable, with few enough dividers that every wiring can be tried in a test.
pub fn random_kept_site(seed: Int) -> Site {
  var rng = random.stream(seed, 6), site = random_site(seed)
  panels = rng.between(2, 5)
  if panels <= 3 and rng.chance(0.5) { site = random_site_with_stretches(seed) }
  site.cable.step_m = 0.01
  site.antenna.reach_m = List.filled(panels, 2)
  spread = one_of([200, 3000], edit rng)
  site.antenna.keep_m =
    List.filled_by(panels, _ => Length.of(Meters.units(10_000 * rng.between(200, 200 + spread))))
  site.horizon.max_loss_db = 6.0 * rng.float()
  site.dividers = [
    Divider {
      ..random_divider("small", 2, edit rng),
      count: if panels == 5 { 1 } else { rng.between(1, 2) },
    },
    Divider { ..random_divider("large", max(panels - 1, 2), edit rng), count: 1 },
  ]

  site
}

fn random_divider(name: Str, ways: Size, edit rng: Rng) -> Divider {
  Divider {
    name,
    shares: List.filled_by(ways, _ => F64(rng.between(1, 9))),
    count: rng.below(3),
    loss_db: 0.3 * rng.float(),
    delay_ns: 3.0 * rng.float(),
  }
}

pub fn random_harness(site: Site, seed: Int) -> Harness {
  var rng = random.stream(seed, 1)
  var wiring = trees.draw(site, edit rng) else panic("the stock is enough")
  for panel in 0..site.panel_count() { wiring.swap_panels(panel, rng.between(0, panel)) }
  Harness.new(site, wiring, List.filled_by(site.panel_count(), _ => Size(rng.below(17))))
}

pub fn one_of<T: Copy>(choices: [T], edit rng: Rng) -> T { choices[rng.below(choices.size)] }

// Each number is at one end of its range, or else ordinary.
pub fn extreme_site(seed: Int) -> Site {
  var rng = random.new(seed), site = ridge()
  center_mhz = one_of([0.000002, 569.0, 1e6], edit rng)
  site.channel = Channel { center_mhz, width_mhz: max(center_mhz * 0.999 * rng.float(), 0.000001) }
  site.power_kw = one_of([0.000001, 1.0, 1e6], edit rng)
  site.target_dbu = one_of([-300.0, 98.0, 300.0], edit rng)

  lengths: List<Length> = [0.000001, 2.05, 10_000]
  height_m = one_of([0.000002, 220.0, 1e6], edit rng)
  site.antenna = Antenna {
    height_m,
    spacing_m: max(height_m * one_of([0.0, 0.005, 0.999], edit rng), 0.000001),
    panel_gain_dbd: one_of([-300.0, 8.0, 300.0], edit rng),
    panel_pattern: [(0.0, F64(rng.below(2))), (90.0, F64(rng.below(2)))],
    reach_m: List.filled_by(rng.between(2, 3), _ => one_of(lengths, edit rng)),
  }

  for edit divider in site.dividers {
    divider.shares[0] = one_of([0.000001, 1.0, 1e6], edit rng)
    divider.loss_db = one_of([0.0, 0.05, 300.0], edit rng)
    divider.delay_ns = one_of([0.0, 0.9, 1e6], edit rng)
  }

  site.cable.velocity_factor = one_of([0.01, 0.88, 1.0], edit rng)
  site.cable.loss_db_per_100m = one_of([0.0, 2.9, 300.0], edit rng)
  site.cable.step_m = one_of(lengths, edit rng)
  site.horizon.max_loss_db = one_of([0.0, 1.5, 300.0], edit rng)
  if rng.chance(0.7) {
    site.horizon.degrees_below = one_of([-90.0, 0.0, 90.0], edit rng)
  }

  for edit neighborhood in site.neighborhoods { neighborhood.places = [extreme_place(edit rng)] }

  site
}

// A stack that's too tall for a stretch would be refused, so it's shrunk to 100 wavelengths, and
// test/tall.sh tries the limit itself.
pub fn extreme_site_with_stretches(seed: Int) -> Site {
  var rng = random.stream(seed, 3), site = extreme_site(seed)
  if wavelengths_tall(site) > 10_000.0 { site.antenna.spacing_m *= 100.0 / wavelengths_tall(site) }

  for at in 0..2 {
    site.neighborhoods[at].places += List.filled_by(at + 1, _ => extreme_place(edit rng))
  }

  site
}

fn extreme_place(edit rng: Rng) -> Place {
  Place {
    distance_m: one_of([0.000001, 1000.0, 1e6], edit rng),
    height_m: one_of([-100_000.0, 0.0, 100_000.0], edit rng),
  }
}
