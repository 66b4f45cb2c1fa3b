import random
import ./cable
import ./coverage { Coverage }
import ./harness { output_signals }
import ./judging { found_coverage }
import ./probe { horizon_degrees, lag_ns }
import ./rank { Rank }
import ./samples {
  neighborhood_at, random_harness, random_site, ridge, small_site, with_kept_cables,
}
import ./site { Divider, Length, Meters }
import ./wiring { Wiring }

test "the example's nulls are filled, for much less loss than is allowed" {
  coverage = found_coverage(ridge(), 4)
  expect coverage.is_good(ridge())
  expect coverage.worst_loss_db() < 0.7
}

test "a neighborhood that can't be reached doesn't cost the others, or the horizon" {
  var site = ridge()
  site.neighborhoods[1].target_dbu = 150.0
  coverage = found_coverage(site, 4)
  expect coverage.neighborhoods.map(one => one.is_covered()) == [true, false, true, true, true]
  expect coverage.keeps_horizon(site)
}

test "with nothing to fill, the cables are short and the stack is aimed at the horizon" {
  var site = ridge()
  site.neighborhoods = []
  site.cable.loss_db_per_100m = 0.0
  harness = best_harness(site, 4, 1) else panic("the stock is enough")
  expect List.filled_by(8, panel => harness.lengths[panel] == site.antenna.reach_m[panel]).has(true)

  // All that's lost is in one even 2-way and one 4-way.
  expect Coverage.of(site, harness.drives(site)).worst_loss_db().is_near(0.13, 0.01)
}

test "on the example's tower, a long stretch is filled for under 0.7 dB" {
  var site = ridge()
  site.neighborhoods = [neighborhood_at("plain", [(700.0, 10.0), (7000.0, 10.0)])]
  coverage = found_coverage(site, 4)
  expect coverage.is_good(site) and coverage.worst_loss_db() < 0.7
}

// Its panels are behind different numbers of dividers, so each cable suits only some outputs.
test "keeping a tall design's cables gets a design that's about as good" {
  set_time_limit(120s)
  var site = ridge()
  site.antenna.reach_m = List.filled(13, 7)
  for edit divider in site.dividers { divider.count = 4 }
  first = best_harness(site, 8, 2) else panic("the stock is enough")
  first_db = Coverage.of(site, first.drives(site)).worst_loss_db()

  new_count = each(0, 2, 12)
  site.antenna.keep_m = List.filled_by(13, panel => {
    if panel < new_count { none } else { Length.of(first.lengths[panel]) }
  })

  again = found_coverage(site, 16)
  expect again.is_good(site) and again.worst_loss_db() < first_db + 0.05
}

// The two cables' waves can agree at all three frequencies, and cancel between them.
test "a new cable isn't cut short where that's good at just the three frequencies" (seed: u8) {
  set_time_limit(120s)
  var site = small_site(90.0)
  site.antenna.reach_m = [2.0, 2.0]
  site.antenna.keep_m = [
    Length.of(Meters.units(2_000_000 + 88_000_000 * (1 + Int(seed) % 4))),
    none,
  ]
  site.cable.loss_db_per_100m = 0.2
  site.dividers = [Divider { name: "even", shares: [1.0, 1.0] }]
  harness = best_harness(site, 1, seed) else panic("the stock is enough")
  expect (harness.lengths[0].units - harness.lengths[1].units).abs() < 2_000_000
}

test "a cable makes up for the delay of a divider that its panel isn't behind" {
  var site = small_site(90.0)
  site.neighborhoods = []
  site.cable.step_m = 0.01
  site.horizon.max_loss_db = 0.3
  site.dividers = [
    Divider { name: "2:1", shares: [2.0, 1.0], delay_ns: 40.0 },
    Divider { name: "even", shares: [1.0, 1.0], delay_ns: 40.0 },
  ]

  // The top panel is fed straight from the first divider, and 10.55 m of cable is 40 ns.
  var wiring = Wiring.new(0, 2)
  wiring.split(0, 1, 2)
  expect Coverage.of(site, Harness.new(site, wiring, [1055, 1, 1]).drives(site)).is_good(site)

  expect found_coverage(site, 8).is_good(site)
}

// The textbook harness, whose cables bring every panel's wave to the horizon at the same time.
fn in_step(site: Site, wiring: Wiring) -> Harness {
  shortest = Harness.new(site, wiring, List.filled(site.panel_count(), 0)).signals(site)
  arrivals_ns = List.filled_by(site.panel_count(), panel => {
    shortest[panel].delay_ns + lag_ns(site, panel, horizon_degrees(site))
  })

  latest_ns = arrivals_ns.sorted()[site.panel_count() - 1]
  step_ns = cable.delay_ns(site.cable, site.cable.step_m)
  spare_steps = arrivals_ns.map(arrival_ns => ((latest_ns - arrival_ns) / step_ns).round())
  Harness.new(site, wiring, spare_steps.map(steps => Size(steps.to_int() else panic("finite"))))
}

test "the search keeps any horizon limit that a textbook harness is 0.1 dB inside" (seed: u16) {
  set_time_limit(120s)
  var site = random_site(seed), rng = random.stream(seed, 2)
  site.cable.step_m = 0.01
  for edit divider in site.dividers { divider.delay_ns = 100.0 * rng.float() }

  // Only one tree's dividers are in stock, so the search can't do without the slow ones.
  wiring = random_harness(site, seed).wiring
  for kind in 0..site.dividers.size { site.dividers[kind].count = wiring.count_of_kind(kind) }

  textbook = Coverage.of(site, in_step(site, wiring).drives(site))
  site.horizon.max_loss_db = textbook.worst_loss_db() + 0.1
  expect found_coverage(site, 4).keeps_horizon(site)
}

test "one cable is as short as it can be, and none is longer than those that are tried" (
  seed: u16,
) {
  set_time_limit(120s)
  site = random_site(seed)
  harness = best_harness(site, 1, seed) else panic("the stock is enough")
  step = site.cable.step_m.units
  spare = List.filled_by(site.panel_count(), panel => {
    harness.lengths[panel].units - site.antenna.reach_m[panel].units
  })

  expect spare.any(units => units < step)
  check_longest(site, harness)
}

test "no cable is longer than those that are tried past a kept one" (seed: u16) {
  set_time_limit(120s)
  site = with_kept_cables(random_site(seed), seed)
  check_longest(site, best_harness(site, 1, seed) else panic("the stock is enough"))
}

fn check_longest(site: Site, harness: Harness) {
  step = site.cable.step_m.units
  kept = (site.antenna.keep_m else []).filter_map(entry => entry)

  // The longest reach is rounded up to a step, and the two wavelengths to the nearest.
  reach = ((kept + site.antenna.reach_m).max() else panic("a site has panels")).units
  wavelength = 299_792_458.0 * site.cable.velocity_factor / site.channel.center_mhz
  most_steps = F64(reach.ceil_div(step)) + max(2.0 * wavelength / F64(step) + 0.5, 16.0)

  // A cable may also make up for the time by which its output leads the slowest.
  delays_ns = output_signals(site, harness.wiring).map(output => output.delay_ns)
  step_ns = cable.delay_ns(site.cable, site.cable.step_m)
  for panel, length in harness.lengths {
    lead_steps = (delays_ns.sorted()[site.panel_count() - 1] - delays_ns[panel]) / step_ns
    expect F64(length.units / step) <= most_steps + lead_steps.round()
  }
}

test "the best of all the starts is kept, however they're batched" {
  site = ridge()
  problem = Problem.new(site)
  ranks = List.filled_by(5, start => {
    found = search_once(problem, Lookout.new(problem), 2, start) else panic("the stock is enough")
    Rank.of(site, found.powers)
  })

  // Each start differs, and the last isn't the best, so it would show if any were forgotten.
  expect ranks.all(one => ranks.count(other => other == one) == 1) and ranks.min() != ranks[4]
  for (starts, batch_size) in [(5, 1), (5, 2), (5, 5), (3, 2), (1, 256)] {
    best = best_of_starts(problem, starts, 2, batch_size) else panic("the stock is enough")
    expect Rank.of(site, best.powers) == ranks[..starts].min()
  }
}
