// Compares the search with trying every design, on stacks that are small enough for that.
import ./cable
import ./coverage { Coverage }
import ./harness { Harness, output_signals }
import ./judging { found_coverage, missing_field }
import ./samples { neighborhood_at, small_site }
import ./site { Divider, Length, Site }
import ./wiring { Wiring }

// Checks that the search does as well as the best of the designs, and returns what it found. This
// spells out the owner's priorities for itself, so that a slip in the search's own would show.
fn check_search(site: Site, starts: Int, designs: [Coverage]) -> Coverage {
  best = designs.min_by(one => {
    over_db = max(one.worst_loss_db() - site.horizon.max_loss_db, 0.0)
    (over_db, -one.covered_count(), missing_field(one), one.worst_loss_db())
  }) else panic("there are designs")

  found = found_coverage(site, starts)
  expect found.keeps_horizon(site) == best.keeps_horizon(site)
  expect found.covered_count() == best.covered_count()
  expect missing_field(found).is_near(missing_field(best), 1e-9)
  expect found.worst_loss_db().is_near(best.worst_loss_db(), 1e-9)
  found
}

// Both dividers, each way around, with cables from 2 m to two wavelengths more.
fn every_small_design(site: Site) -> List<Coverage> {
  var designs = List<Coverage>()
  for (kind, strong_panel) in [(0, 0), (1, 0), (1, 1), (1, 2)] {
    var wiring = Wiring.new(kind, 3)
    wiring.swap_panels(0, strong_panel)
    for lengths in 0..8000 {
      harness = Harness.new(site, wiring, [lengths % 20, lengths / 20 % 20, lengths / 400])
      designs.push(Coverage.of(site, harness.drives(site)))
    }
  }

  designs
}

test "on a small stack, the search does as well as trying every design" {
  site = small_site(each(90.0, 98.0, 102.0, 105.0, 108.0))
  found = check_search(site, 8, every_small_design(site))
  expect found.keeps_horizon(site)
}

test "neighborhoods that can't be covered are brought as close as the horizon's limit allows" {
  site = small_site(each(108.0, 115.0))
  found = check_search(site, 8, every_small_design(site))
  expect found.keeps_horizon(site) and not found.is_good(site)
}

test "if no design is within the horizon's limit, the one that loses least is chosen" {
  var site = small_site(102.0)
  site.horizon.max_loss_db = 0.01
  found = check_search(site, 8, every_small_design(site))
  expect found.worst_loss_db() > 0.01
}

// Two panels, so that every design's stretches can be surveyed. The notch is between the posts.
fn two_panel_site(target_dbu: F64) -> Site {
  var site = small_site(target_dbu)
  site.antenna.reach_m = [2.0, 2.0]
  site.antenna.spacing_m = 2.1
  site.antenna.panel_pattern = [(0.0, 1.0), (3.0, 0.9), (3.001, 0.1), (3.002, 0.9), (90.0, 0.1)]
  site.horizon.max_loss_db = 1.0
  site.dividers = [
    Divider { name: "55/45", shares: [55.0, 45.0] },
    Divider { name: "80/20", shares: [80.0, 20.0] },
  ]
  site.neighborhoods = [
    neighborhood_at("across the null", [(1200.0, 10.0), (2000.0, 10.0)]),
    neighborhood_at("point", [(2500.0, 0.0)]),
    neighborhood_at("across the notch", [(3000.0, 10.0), (6000.0, 10.0)]),
  ]

  site
}

// Both dividers, each way around, with either cable up to two wavelengths longer than the other.
fn every_two_panel_design(site: Site) -> List<Coverage> {
  var designs = List<Coverage>()
  for choice in 0..4 {
    var wiring = Wiring.new(choice / 2, 2)
    wiring.swap_panels(0, choice % 2)
    for longer in -19..=19 {
      harness = Harness.new(site, wiring, [max(longer, 0), max(-longer, 0)])
      designs.push(Coverage.of(site, harness.drives(site)))
    }
  }

  designs
}

test "on a site with stretches, the search does as well as trying every design" {
  set_time_limit(120s)
  site = two_panel_site(each(80.0, 96.0, 100.0, 102.0, 110.0))
  found = check_search(site, 8, every_two_panel_design(site))
  expect found.keeps_horizon(site)
}

// Two unlike 2-ways, so that the three panels' outputs differ in both power and delay.
fn chained_site(target_dbu: F64, keep_m: List<Length?>) -> Site {
  var site = small_site(target_dbu)
  site.antenna.keep_m = keep_m
  site.dividers = [
    Divider { name: "2:1", shares: [2.0, 1.0], delay_ns: 0.7 },
    Divider { name: "3:2", shares: [3.0, 2.0], delay_ns: 2.3 },
  ]

  site
}

fn every_chain() -> List<Wiring> {
  List.filled_by(24, choice => {
    var wiring = Wiring.new(choice % 2, 2)
    wiring.split(choice / 2 % 2, 1 - choice % 2, 2)
    wiring.swap_panels(1, choice / 4 % 2)
    wiring.swap_panels(2, choice / 8)
    wiring
  })
}

// New cables run 19 steps, which is two wavelengths, past the longest kept one.
fn every_chained_design(site: Site, longest_spare_steps: Int) -> List<Coverage> {
  var designs = List<Coverage>()
  step_ns = cable.delay_ns(site.cable, site.cable.step_m)
  for wiring in every_chain() {
    delays_ns = output_signals(site, wiring).map(output => output.delay_ns)
    choices = List.filled_by(3, panel => {
      lead =
        ((delays_ns.sorted()[2] - delays_ns[panel]) / step_ns).round().to_int() else panic("finite")
      if site.kept_length(panel) is none { longest_spare_steps + 19 + lead + 1 } else { 1 }
    })

    for at in 0..choices[0] * choices[1] * choices[2] {
      spare_steps: [Size; 3] = [
        at % choices[0],
        at / choices[0] % choices[1],
        at / choices[0] / choices[1],
      ]
      designs.push(Coverage.of(site, Harness.new(site, wiring, spare_steps).drives(site)))
    }
  }

  designs
}

test "around kept cables, the search does as well as trying every design" {
  set_time_limit(120s)
  cases: List<(List<Length?>, Int)> = [
    ([none, 2, none], 0),
    ([none, none, 3.5], 30),
    ([9, none, 8.1], 140),
    ([20, 12, none], 360),
    ([45, 2, none], 860),
    ([2.2, 2, 2.65], 13),
  ]
  (keep_m, longest_spare_steps) = cases[each(0..6)]
  site = chained_site(each(98.0, 105.0, 115.0), keep_m)
  _ = check_search(site, 64, every_chained_design(site, longest_spare_steps))
}
