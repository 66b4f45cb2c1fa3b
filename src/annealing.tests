import ./coverage { Coverage }
import ./judging { missing_field }
import ./samples { random_site, random_site_with_stretches, with_kept_cables }

fn first_start(site: Site, seed: Int) -> Assessed {
  problem = Problem.new(site)
  search_once(problem, Lookout.new(problem), seed, 0) else panic("the stock is enough")
}

test "each start is ranked by the weakest places that the report will show" (seed: u16) {
  set_time_limit(120s)
  site = random_site_with_stretches(seed)
  found = first_start(site, seed)
  coverage = Coverage.of(site, found.draft.finish(site).drives(site))
  ranked = Rank.of(site, found.powers)
  expect ranked.uncovered == F64(site.neighborhoods.size - coverage.covered_count())

  // The search's rough survey may put each of the three stretches a millionth lower.
  expect -1e-8 < ranked.shortfall - missing_field(coverage) < 3.01e-6
}

test "with kept cables, each start is ranked by the design that it makes" (seed: u16) {
  set_time_limit(120s)
  site = with_kept_cables(random_site(seed), seed)
  found = first_start(site, seed)
  expect found.draft.drives == found.draft.finish(site).drives(site)
}
