import random
import ./coverage { Coverage }
import ./powers { Look }
import ./samples {
  neighborhood_at, random_harness, random_site_with_stretches, ridge, ridge_wiring,
  with_kept_cables,
}

fn random_draft(problem: Problem, seed: Int) -> Draft {
  var draft = Draft.new(problem, random_harness(problem.site, seed).wiring), rng = random.new(seed)
  for panel in 0..problem.site.panel_count() { draft.recut(problem, panel, rng.below(17)) }
  draft
}

// Checks that the powers are marked as coming from that look, and gives them as one list.
fn listed(powers: Powers, look: Look) -> List<F64> {
  expect powers.look == look
  [powers.horizon] + powers.points + powers.stretches
}

test "a glance is no weaker than a scan, nor a scan than a survey, which the report agrees with" (
  seed: u16,
) {
  set_time_limit(120s)
  var site = random_site_with_stretches(seed)
  if seed % 2 == 1 { site = with_kept_cables(site, seed) }
  site.neighborhoods.sort_by(neighborhood => neighborhood.is_stretch())
  problem = Problem.new(site)
  var lookout = Lookout.new(problem)
  for design in 0..4 {
    draft = random_draft(problem, seed + design)
    glanced = listed(lookout.glance(draft), :glance)
    scanned = listed(lookout.scan(draft).powers, :scan)
    surveyed = listed(lookout.survey(site, draft).powers, :survey)
    rescanned = listed(lookout.scan(draft).powers, :scan)
    coverage = Coverage.of(site, draft.finish(site).drives(site))
    margins_db = coverage.neighborhoods.map(one => one.margins.worst_db)
    for at, db in [coverage.horizon.worst_db] + margins_db {
      expect glanced[at] >= scanned[at] * 0.99999 and scanned[at] >= surveyed[at] * 0.99999
      expect (10.0 * surveyed[at].log10()).is_near(db, 0.0001) or surveyed[at] == power_ratio(db)

      // The same trough can't fool it twice. Where the waves cancel, it looks just beside the
      // place.
      if surveyed[at] == 0.0 {
        expect rescanned[at] < power_ratio(-60.0)
      } else if surveyed[at] < 1.0 {
        expect (rescanned[at] / surveyed[at]).is_near(1.0, 0.001)
      }
    }
  }
}

test "going over the same ground again, or listing more pairs on it, adds few posts" {
  site = ridge()
  once = neighborhood_at("road", [(700.0, 10.0), (7000.0, 10.0)])
  again = List.filled_by(400, at => (if at % 2 == 0 { 700.0 } else { 7000.0 }, 10.0))
  finer = List.filled_by(6301, at => (700.0 + F64(at), 10.0))
  count = first_posts(site, once, 100.0).size
  expect count == 25 + 2  // The sine goes from 0.030 to 0.287, and there are two ends.
  expect first_posts(site, neighborhood_at("road", again), 100.0).size == count
  expect first_posts(site, neighborhood_at("road", finer), 100.0).size < 2 * count
}

test "after a survey, the next has to wait" {
  var site = ridge()
  if each(false, true) {
    site.neighborhoods = [neighborhood_at("road", [(700.0, 10.0), (7000.0, 10.0)])]
  }

  problem = Problem.new(site)
  draft = Draft.new(problem, ridge_wiring())
  var lookout = Lookout.new(problem)
  _ = lookout.survey(site, draft)
  expect not lookout.can_afford_survey()
  for _ in 0..10_000 { _ = lookout.glance(draft) }
  expect lookout.can_afford_survey()
}
