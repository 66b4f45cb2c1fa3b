import ./cable
import ./coverage { Coverage, is_covered }
import ./harness { is_in_stock, output_signals }
import ./probe { horizon_degrees, lag_ns }
import ./samples {
  neighborhood_at, random_harness, random_kept_site, random_site, random_site_with_stretches, ridge,
  with_kept_cables,
}
import ./site { Divider, Length, Meters }
import ./wiring { Wiring }

fn found_coverage(site: Site, starts: Int) -> Coverage {
  harness = best_harness(site, starts, 1) else panic("the stock is enough")
  Coverage.of(site, harness.drives(site))
}

fn one_start(site: Site, seed: Int, start: Int) -> Assessed {
  problem = Problem.new(site)
  search_once(problem, Lookout.new(problem), seed, start) else panic("the stock is enough")
}

fn worst_loss_db(coverage: Coverage) -> F64 { coverage.horizon_loss.worst_db }

test "the example's nulls are filled, for much less loss than is allowed" {
  coverage = found_coverage(ridge(), 4)
  expect coverage.is_good(ridge())
  expect worst_loss_db(coverage) < 0.7
}

test "a neighborhood that can't be reached doesn't cost the others, or the horizon" {
  var site = ridge()
  site.neighborhoods[1].target_dbu = 150.0
  coverage = found_coverage(site, 4)
  expect coverage.margins.map(is_covered) == [true, false, true, true, true]
  expect coverage.keeps_horizon(site)
}

test "with nothing to fill, the cables are short and the stack is aimed at the horizon" {
  var site = ridge()
  site.neighborhoods = []
  site.cable.loss_db_per_100m = 0.0
  harness = best_harness(site, 4, 1) else panic("the stock is enough")
  expect List.filled_by(8, panel => harness.lengths[panel] == site.antenna.reach_m[panel]).has(true)

  // All that's lost is in one even 2-way and one 4-way.
  expect worst_loss_db(Coverage.of(site, harness.drives(site))).is_near(0.13, 0.01)
}

// Three panels, with a neighborhood in each of their first two nulls.
fn small_site(target_dbu: F64) -> Site {
  var site = Site { ..ridge(), target_dbu }
  site.antenna.reach_m = [2.0, 2.0, 2.0]
  site.cable.step_m = 0.05
  site.dividers = [
    Divider { name: "even", shares: [1.0, 1.0, 1.0] },
    Divider { name: "uneven", shares: [2.0, 1.0, 1.0] },
  ]
  site.neighborhoods = [
    neighborhood_at("first null", [(1300.0, 0.0)]),
    neighborhood_at("second null", [(620.0, 0.0)]),
  ]

  site
}

// Two panels, so that every design's stretches can be surveyed. The notch is between the posts.
fn two_panel_site(target_dbu: F64) -> Site {
  var site = small_site(target_dbu)
  site.antenna.reach_m = [2.0, 2.0]
  site.antenna.spacing_m = 2.1
  site.antenna.panel_pattern = [(0.0, 1.0), (3.0, 0.9), (3.001, 0.1), (3.002, 0.9), (90.0, 0.1)]
  site.horizon.max_loss_db = 1.0
  site.dividers = [
    Divider { name: "55/45", shares: [55.0, 45.0] },
    Divider { name: "80/20", shares: [80.0, 20.0] },
  ]
  site.neighborhoods = [
    neighborhood_at("across the null", [(1200.0, 10.0), (2000.0, 10.0)]),
    neighborhood_at("point", [(2500.0, 0.0)]),
    neighborhood_at("across the notch", [(3000.0, 10.0), (6000.0, 10.0)]),
  ]

  site
}

test "on a site with stretches, the search does as well as trying every design" {
  set_time_limit(120s)
  site = two_panel_site(each(80.0, 96.0, 100.0, 102.0, 110.0))
  var allowed = List<Coverage>()
  for choice in 0..4 {
    var wiring = Wiring.new(choice / 2, 2)
    wiring.swap_panels(0, choice % 2)
    for longer in -19..=19 {
      harness = Harness.new(site, wiring, [max(longer, 0), max(-longer, 0)])
      design = Coverage.of(site, harness.drives(site))
      if design.keeps_horizon(site) { allowed.push(design) }
    }
  }

  best = allowed.min_by(one => (-one.covered_count(), missing_field(one), worst_loss_db(one)))
    else panic("an even feed keeps the horizon")
  found = found_coverage(site, 8)
  expect found.covered_count() == best.covered_count()
  expect missing_field(found).is_near(missing_field(best), 1e-9)
  expect worst_loss_db(found).is_near(worst_loss_db(best), 1e-9)
}

test "on the example's tower, a long stretch is filled for under 0.7 dB" {
  var site = ridge()
  site.neighborhoods = [neighborhood_at("plain", [(700.0, 10.0), (7000.0, 10.0)])]
  coverage = found_coverage(site, 4)
  expect coverage.is_good(site) and worst_loss_db(coverage) < 0.7
}

test "each start is ranked by the weakest places that the report will show" (seed: u16) {
  set_time_limit(120s)
  site = random_site_with_stretches(seed)
  found = one_start(site, seed, 0)
  coverage = Coverage.of(site, found.draft.finish(site).drives(site))
  ranked = Rank.of(site, found.powers)
  expect ranked.uncovered == F64(site.neighborhoods.size - coverage.covered_count())

  // The search's rough survey may put each of the three stretches a millionth lower.
  expect -1e-8 < ranked.shortfall - missing_field(coverage) < 3.01e-6
}

test "with kept cables, each start is ranked by the design that it makes" (seed: u16) {
  set_time_limit(120s)
  site = with_kept_cables(random_site(seed), seed)
  found = one_start(site, seed, 0)
  expect found.draft.drives == found.draft.finish(site).drives(site)
}

// Both dividers, each way around, with cables from 2 m to two wavelengths more.
fn every_design(site: Site) -> List<Coverage> {
  var designs = List<Coverage>()
  for (kind, strong_panel) in [(0, 0), (1, 0), (1, 1), (1, 2)] {
    var wiring = Wiring.new(kind, 3)
    wiring.swap_panels(0, strong_panel)
    for lengths in 0..8000 {
      harness = Harness.new(site, wiring, [lengths % 20, lengths / 20 % 20, lengths / 400])
      designs.push(Coverage.of(site, harness.drives(site)))
    }
  }

  designs
}

test "on a small stack, the search does as well as trying every design" {
  site = small_site(each(90.0, 98.0, 102.0, 105.0, 108.0))
  allowed = every_design(site).filter(design => design.keeps_horizon(site))
  best = allowed.min_by(design => (-design.covered_count(), worst_loss_db(design)))
    else panic("an even feed keeps the horizon")

  found = found_coverage(site, 8)
  expect found.keeps_horizon(site)
  expect found.covered_count() == best.covered_count()
  if best.is_good(site) {
    expect worst_loss_db(found).is_near(worst_loss_db(best), 1e-9)
  }
}

// Adds up the part of its target field that each neighborhood lacks.
fn missing_field(coverage: Coverage) -> F64 {
  coverage.margins.sum(margins => max(1.0 - F64(10).pow(margins.worst_db / 20.0), 0.0))
}

test "neighborhoods that can't be covered are brought as close as the horizon's limit allows" {
  site = small_site(each(108.0, 115.0))
  allowed = every_design(site).filter(design => design.keeps_horizon(site))
  best = allowed.min_by(design => (-design.covered_count(), missing_field(design)))
    else panic("an even feed keeps the horizon")

  found = found_coverage(site, 8)
  expect found.keeps_horizon(site) and not found.is_good(site)
  expect missing_field(found).is_near(missing_field(best), 1e-9)
}

test "if no design is within the horizon's limit, the one that loses least is chosen" {
  var site = small_site(102.0)
  site.horizon.max_loss_db = 0.01
  least_db = every_design(site).map(worst_loss_db).sorted()[0]
  expect least_db > 0.01
  expect worst_loss_db(found_coverage(site, 8)).is_near(least_db, 1e-9)
}

// Two unlike 2-ways, so that the three panels' outputs differ in both power and delay.
fn chained_site(target_dbu: F64, keep_m: List<Length?>) -> Site {
  var site = small_site(target_dbu)
  site.antenna.keep_m = keep_m
  site.dividers = [
    Divider { name: "2:1", shares: [2.0, 1.0], delay_ns: 0.7 },
    Divider { name: "3:2", shares: [3.0, 2.0], delay_ns: 2.3 },
  ]

  site
}

fn every_chain() -> List<Wiring> {
  List.filled_by(24, choice => {
    var wiring = Wiring.new(choice % 2, 2)
    wiring.split(choice / 2 % 2, 1 - choice % 2, 2)
    wiring.swap_panels(1, choice / 4 % 2)
    wiring.swap_panels(2, choice / 8)
    wiring
  })
}

// New cables run 19 steps, which is two wavelengths, past the longest kept one.
fn every_chained_design(site: Site, longest_spare_steps: Int) -> List<Coverage> {
  var designs = List<Coverage>()
  step_ns = cable.delay_ns(site.cable, site.cable.step_m)
  for wiring in every_chain() {
    delays_ns = output_signals(site, wiring).map(output => output.delay_ns)
    choices = List.filled_by(3, panel => {
      lead =
        ((delays_ns.sorted()[2] - delays_ns[panel]) / step_ns).round().to_int() else panic("finite")
      if site.kept_length(panel) is none { longest_spare_steps + 19 + lead + 1 } else { 1 }
    })

    for at in 0..choices[0] * choices[1] * choices[2] {
      spare_steps: [Size; 3] = [
        at % choices[0],
        at / choices[0] % choices[1],
        at / choices[0] / choices[1],
      ]
      designs.push(Coverage.of(site, Harness.new(site, wiring, spare_steps).drives(site)))
    }
  }

  designs
}

test "around kept cables, the search does as well as trying every design" {
  set_time_limit(120s)
  cases: List<(List<Length?>, Int)> = [
    ([none, 2, none], 0),
    ([none, none, 3.5], 30),
    ([9, none, 8.1], 140),
    ([20, 12, none], 360),
    ([45, 2, none], 860),
    ([2.2, 2, 2.65], 13),
  ]
  (keep_m, longest_spare_steps) = cases[each(0..6)]
  site = chained_site(each(98.0, 105.0, 115.0), keep_m)
  best = every_chained_design(site, longest_spare_steps).min_by(one => {
    over_db = max(worst_loss_db(one) - site.horizon.max_loss_db, 0.0)
    (over_db, -one.covered_count(), missing_field(one), worst_loss_db(one))
  }) else panic("there are designs")

  found = found_coverage(site, 64)
  expect found.covered_count() == best.covered_count()
  expect missing_field(found).is_near(missing_field(best), 1e-9)
  expect worst_loss_db(found).is_near(worst_loss_db(best), 1e-9)
}

// Fits every kind on every free output, in every order, so most trees come up several times.
fn every_tree_from(site: Site, wiring: Wiring) -> List<Wiring> {
  if wiring.panels.size > site.panel_count() or not is_in_stock(site, wiring) { return [] }
  if wiring.panels.size == site.panel_count() { return [wiring] }
  var found = List<Wiring>()
  for kind, divider in site.dividers {
    for panel in 0..wiring.panels.size {
      var grown = wiring
      grown.split(panel, kind, divider.shares.size)
      found += every_tree_from(site, grown)
    }
  }

  found
}

fn every_kept_design(site: Site) -> List<Coverage> {
  var wirings = List<Wiring>()
  for kind, divider in site.dividers {
    wirings += every_tree_from(site, Wiring.new(kind, divider.shares.size))
  }

  for panel in 1..site.panel_count() {
    wirings = wirings.flat_map(wiring => List.filled_by(panel + 1, other => {
      var swapped = wiring
      swapped.swap_panels(panel, other)
      swapped
    }))
  }

  spare_steps = List.filled(site.panel_count(), Size(0))
  wirings.map(wiring => Coverage.of(site, Harness.new(site, wiring, spare_steps).drives(site)))
}

test "with every cable kept, no wiring is better than the one that's chosen, for any seed" (
  seed: u16,
) {
  set_time_limit(120s)
  site = random_kept_site(seed)
  harness = best_harness(site, 1, seed) else panic("the stock is enough")
  found = Coverage.of(site, harness.drives(site))
  for other in every_kept_design(site) {
    // The harm: being told to climb the tower, when these cables would have done.
    expect found.is_good(site) or not other.is_good(site)

    if not found.keeps_horizon(site) { expect worst_loss_db(found) <= worst_loss_db(other) + 1e-6 }
    if not other.keeps_horizon(site) { continue }
    expect found.keeps_horizon(site) and found.covered_count() >= other.covered_count()
    if found.covered_count() > other.covered_count() { continue }

    // The search's rough survey may put each of three stretches a millionth lower.
    expect missing_field(found) <= missing_field(other) + 3.01e-6
    if missing_field(found) == missing_field(other) {
      expect worst_loss_db(found) <= worst_loss_db(other) + 1e-6
    }
  }

  expect best_harness(site, 2, seed + 1) == harness
}

test "the best of all the wirings is kept, however they're batched" (seed: u8) {
  set_time_limit(120s)
  site = random_kept_site(seed)
  problem = Problem.new(site)
  wirings = wirings_to_try(site) else panic("there are few")
  [alone, some_left_over, together] = [1, 7, wirings_per_batch].map(size => {
    best = best_wired(problem, wirings, size) else panic("the stock is enough")
    Rank.of(site, best.powers)
  }) else panic("there are three")

  expect some_left_over == alone and together == alone
}

test "wirings are all tried just when every cable is kept, and there are at most 100,000" {
  var site = ridge()
  site.antenna.reach_m = List.filled(7, 2)
  site.antenna.keep_m = List.filled(7, 3)

  // Each kind can be wired in 5,040 ways, which all give the same signals.
  site.dividers = List.filled_by(20, kind => Divider { name: "{kind}", shares: [1.0; 7] })
  expect wirings_to_try(site) is none
  site.dividers.truncate(19)
  expect wirings_to_try(site)?.size == 1

  site.antenna.keep_m = [3, 3, 3, none, 3, 3, 3]
  expect wirings_to_try(site) is none
}

// Its panels are behind different numbers of dividers, so each cable suits only some outputs.
test "keeping a tall design's cables gets a design that's about as good" {
  set_time_limit(120s)
  var site = ridge()
  site.antenna.reach_m = List.filled(13, 7)
  for edit divider in site.dividers { divider.count = 4 }
  first = best_harness(site, 8, 2) else panic("the stock is enough")
  first_db = worst_loss_db(Coverage.of(site, first.drives(site)))

  new_count = each(0, 2, 12)
  site.antenna.keep_m = List.filled_by(13, panel => {
    if panel < new_count { none } else { Length.of(first.lengths[panel]) }
  })

  again = found_coverage(site, 16)
  expect again.is_good(site) and worst_loss_db(again) < first_db + 0.05
}

// The two cables' waves can agree at all three frequencies, and cancel between them.
test "a new cable isn't cut short where that's good at just the three frequencies" (seed: u8) {
  set_time_limit(120s)
  var site = small_site(90.0)
  site.antenna.reach_m = [2.0, 2.0]
  site.antenna.keep_m = [
    Length.of(Meters.units(2_000_000 + 88_000_000 * (1 + Int(seed) % 4))),
    none,
  ]
  site.cable.loss_db_per_100m = 0.2
  site.dividers = [Divider { name: "even", shares: [1.0, 1.0] }]
  harness = best_harness(site, 1, seed) else panic("the stock is enough")
  expect (harness.lengths[0].units - harness.lengths[1].units).abs() < 2_000_000
}

test "a cable makes up for the delay of a divider that its panel isn't behind" {
  var site = small_site(90.0)
  site.neighborhoods = []
  site.cable.step_m = 0.01
  site.horizon.max_loss_db = 0.3
  site.dividers = [
    Divider { name: "2:1", shares: [2.0, 1.0], delay_ns: 40.0 },
    Divider { name: "even", shares: [1.0, 1.0], delay_ns: 40.0 },
  ]

  // The top panel is fed straight from the first divider, and 10.55 m of cable is 40 ns.
  var wiring = Wiring.new(0, 2)
  wiring.split(0, 1, 2)
  expect Coverage.of(site, Harness.new(site, wiring, [1055, 1, 1]).drives(site)).is_good(site)

  expect found_coverage(site, 8).is_good(site)
}

// The textbook harness, whose cables bring every panel's wave to the horizon at the same time.
fn in_step(site: Site, wiring: Wiring) -> Harness {
  shortest = Harness.new(site, wiring, List.filled(site.panel_count(), 0)).signals(site)
  arrivals_ns = List.filled_by(site.panel_count(), panel => {
    shortest[panel].delay_ns + lag_ns(site, panel, horizon_degrees(site))
  })

  latest_ns = arrivals_ns.sorted()[site.panel_count() - 1]
  step_ns = cable.delay_ns(site.cable, site.cable.step_m)
  spare_steps = arrivals_ns.map(arrival_ns => ((latest_ns - arrival_ns) / step_ns).round())
  Harness.new(site, wiring, spare_steps.map(steps => Size(steps.to_int() else panic("finite"))))
}

test "the search keeps any horizon limit that a textbook harness is 0.1 dB inside" (seed: u16) {
  set_time_limit(120s)
  var site = random_site(seed), rng = random.stream(seed, 2)
  site.cable.step_m = 0.01
  for edit divider in site.dividers { divider.delay_ns = 100.0 * rng.float() }

  // Only one tree's dividers are in stock, so the search can't do without the slow ones.
  wiring = random_harness(site, seed).wiring
  for kind in 0..site.dividers.size { site.dividers[kind].count = wiring.count_of_kind(kind) }

  textbook = Coverage.of(site, in_step(site, wiring).drives(site))
  site.horizon.max_loss_db = worst_loss_db(textbook) + 0.1
  expect found_coverage(site, 4).keeps_horizon(site)
}

test "one cable is as short as it can be, and none is longer than those that are tried" (
  seed: u16,
) {
  set_time_limit(120s)
  site = random_site(seed)
  harness = best_harness(site, 1, seed) else panic("the stock is enough")
  step = site.cable.step_m.units
  spare = List.filled_by(site.panel_count(), panel => {
    harness.lengths[panel].units - site.antenna.reach_m[panel].units
  })

  expect spare.any(units => units < step)
  check_longest(site, harness)
}

test "no cable is longer than those that are tried past a kept one" (seed: u16) {
  set_time_limit(120s)
  site = with_kept_cables(random_site(seed), seed)
  check_longest(site, best_harness(site, 1, seed) else panic("the stock is enough"))
}

fn check_longest(site: Site, harness: Harness) {
  step = site.cable.step_m.units
  kept = (site.antenna.keep_m else []).filter_map(entry => entry)

  // The longest reach is rounded up to a step, and the two wavelengths to the nearest.
  reach = ((kept + site.antenna.reach_m).max() else panic("a site has panels")).units
  wavelength = 299_792_458.0 * site.cable.velocity_factor / site.channel.center_mhz
  most_steps = F64(reach.ceil_div(step)) + max(2.0 * wavelength / F64(step) + 0.5, 16.0)

  // A cable may also make up for the time by which its output leads the slowest.
  delays_ns = output_signals(site, harness.wiring).map(output => output.delay_ns)
  step_ns = cable.delay_ns(site.cable, site.cable.step_m)
  for panel, length in harness.lengths {
    lead_steps = (delays_ns.sorted()[site.panel_count() - 1] - delays_ns[panel]) / step_ns
    expect F64(length.units / step) <= most_steps + lead_steps.round()
  }
}

test "the best of all the starts is kept, however they're batched" {
  site = ridge()
  problem = Problem.new(site)
  ranks = List.filled_by(5, start => Rank.of(site, one_start(site, 2, start).powers))

  // Each start differs, and the last isn't the best, so it would show if any were forgotten.
  expect ranks.all(one => ranks.count(other => other == one) == 1) and ranks.min() != ranks[4]
  for (starts, batch_size) in [(5, 1), (5, 2), (5, 5), (3, 2), (1, 256)] {
    best = best_draft(problem, starts, 2, batch_size) else panic("the stock is enough")
    expect Rank.of(site, best.powers) == ranks[..starts].min()
  }
}
