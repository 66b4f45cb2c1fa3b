import ./coverage { Coverage }
import ./harness { Harness, is_in_stock }
import ./judging { missing_field }
import ./samples { random_kept_site, ridge }
import ./search { best_harness }
import ./site { Divider }

// Fits every kind on every free output, in every order, so most trees come up several times.
fn every_tree_from(site: Site, wiring: Wiring) -> List<Wiring> {
  if wiring.panels.size > site.panel_count() or not is_in_stock(site, wiring) { return [] }
  if wiring.panels.size == site.panel_count() { return [wiring] }
  var found = List<Wiring>()
  for kind, divider in site.dividers {
    for panel in 0..wiring.panels.size {
      var grown = wiring
      grown.split(panel, kind, divider.shares.size)
      found += every_tree_from(site, grown)
    }
  }

  found
}

fn every_kept_design(site: Site) -> List<Coverage> {
  var wirings = List<Wiring>()
  for kind, divider in site.dividers {
    wirings += every_tree_from(site, Wiring.new(kind, divider.shares.size))
  }

  for panel in 1..site.panel_count() {
    wirings = wirings.flat_map(wiring => List.filled_by(panel + 1, other => {
      var swapped = wiring
      swapped.swap_panels(panel, other)
      swapped
    }))
  }

  spare_steps = List.filled(site.panel_count(), Size(0))
  wirings.map(wiring => Coverage.of(site, Harness.new(site, wiring, spare_steps).drives(site)))
}

test "with every cable kept, no wiring is better than the one that's chosen, for any seed" (
  seed: u16,
) {
  set_time_limit(120s)
  site = random_kept_site(seed)
  harness = best_harness(site, 1, seed) else panic("the stock is enough")
  found = Coverage.of(site, harness.drives(site))
  for other in every_kept_design(site) {
    // The harm: being told to climb the tower, when these cables would have done.
    expect found.is_good(site) or not other.is_good(site)

    if not found.keeps_horizon(site) {
      expect found.worst_loss_db() <= other.worst_loss_db() + 1e-6
    }

    if not other.keeps_horizon(site) { continue }
    expect found.keeps_horizon(site) and found.covered_count() >= other.covered_count()
    if found.covered_count() > other.covered_count() { continue }

    // The search's rough survey may put each of three stretches a millionth lower.
    expect missing_field(found) <= missing_field(other) + 3.01e-6
    if missing_field(found) == missing_field(other) {
      expect found.worst_loss_db() <= other.worst_loss_db() + 1e-6
    }
  }

  expect best_harness(site, 2, seed + 1) == harness
}

test "the best of all the wirings is kept, however they're batched" (seed: u8) {
  set_time_limit(120s)
  site = random_kept_site(seed)
  problem = Problem.new(site)
  wirings = wirings_to_try(site) else panic("there are few")
  [alone, some_left_over, together] = [1, 7, wirings_per_batch].map(size => {
    best = best_wired(problem, wirings, size) else panic("the stock is enough")
    Rank.of(site, best.powers)
  }) else panic("there are three")

  expect some_left_over == alone and together == alone
}

test "wirings are all tried just when every cable is kept, and there are at most 100,000" {
  var site = ridge()
  site.antenna.reach_m = List.filled(7, 2)
  site.antenna.keep_m = List.filled(7, 3)

  // Each kind can be wired in 5,040 ways, which all give the same signals.
  site.dividers = List.filled_by(20, kind => Divider { name: "{kind}", shares: [1.0; 7] })
  expect wirings_to_try(site) is none
  site.dividers.truncate(19)
  expect wirings_to_try(site)?.size == 1

  site.antenna.keep_m = [3, 3, 3, none, 3, 3, 3]
  expect wirings_to_try(site) is none
}
