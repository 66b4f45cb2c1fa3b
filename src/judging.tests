// How the search's tests judge a design. It goes by the report's figures, and shares nothing with
// the search's own ranking.
import ./coverage { Coverage }
import ./search { best_harness }
import ./site { Site }

pub fn found_coverage(site: Site, starts: Int) -> Coverage {
  harness = best_harness(site, starts, 1) else panic("the stock is enough")
  Coverage.of(site, harness.drives(site))
}

// Adds up the part of its target field that each neighborhood lacks.
pub fn missing_field(coverage: Coverage) -> F64 {
  coverage.neighborhoods.sum(one => max(1.0 - F64(10).pow(one.margins.worst_db / 20.0), 0.0))
}
