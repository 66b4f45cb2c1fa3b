import ./coverage { Coverage }
import ./probe { unfilled_drives }
import ./samples { neighborhood_at, random_harness, random_site_with_stretches, ridge }

test "a glance is no weaker than a scan, nor a scan than a survey, which the report agrees with" (
  seed: u16,
) {
  site = random_site_with_stretches(seed)
  stretches = site.neighborhoods.filter(neighborhood => neighborhood.is_stretch())
  var lookout = Lookout.new(site)
  for design in 0..4 {
    drives = random_harness(site, seed + design).drives(site)
    glanced = lookout.glance(drives)
    scanned = lookout.scan(drives)
    surveyed = lookout.survey(site, drives)
    rescanned = lookout.scan(drives)
    for at, stretch in stretches {
      expect glanced[at] >= scanned[at] * 0.99999 and scanned[at] >= surveyed[at] * 0.99999
      margin_db = Coverage.of(Site { ..site, neighborhoods: [stretch] }, drives).margins[0].worst_db
      expect (10.0 * surveyed[at].log10()).is_near(margin_db, 0.0001)

      // The same dip can't fool it twice.
      if surveyed[at] < 1.0 { expect (rescanned[at] / surveyed[at]).is_near(1.0, 0.001) }
    }
  }
}

test "going over the same ground again, or listing more pairs on it, adds few posts" {
  site = ridge()
  once = neighborhood_at("road", [(700.0, 10.0), (7000.0, 10.0)])
  again = List.filled_by(400, at => (if at % 2 == 0 { 700.0 } else { 7000.0 }, 10.0))
  finer = List.filled_by(6301, at => (700.0 + F64(at), 10.0))
  count = first_posts(site, once, 100.0).size
  expect count == 25 + 2  // The sine goes from 0.030 to 0.287, and there are two ends.
  expect first_posts(site, neighborhood_at("road", again), 100.0).size == count
  expect first_posts(site, neighborhood_at("road", finer), 100.0).size < 2 * count
}

test "after a survey, the next has to wait" {
  var site = ridge()
  expect not Lookout.new(site).can_afford_survey()

  site.neighborhoods = [neighborhood_at("road", [(700.0, 10.0), (7000.0, 10.0)])]
  var lookout = Lookout.new(site)
  _ = lookout.survey(site, unfilled_drives(site))
  expect not lookout.can_afford_survey()
  for _ in 0..10_000 { _ = lookout.glance(unfilled_drives(site)) }
  expect lookout.can_afford_survey()
}
