// What makes one design better than another, and how the best of several is chosen.
import ./lookout { Assessed }
import ./powers { Powers }
import ./site { Site }

// The running sums round a little differently from the final ones, so we aim just inside each
// limit.
const rounding_allowance = 1e-9

// The owner's priorities, most important first. Ranks are compared a field at a time, and less is
// better.
pub data Rank {
  excess_db: F64,  // how far the horizon's loss is over its limit
  uncovered: F64,  // how many neighborhoods are short
  shortfall: F64,  // how much they lack, in all
  loss_db: F64,    // at the horizon
}

Rank is Ordered

pub fn Rank.of(site: Site, powers: Powers) -> Rank {
  loss_db = powers.horizon_loss_db()
  Rank {
    excess_db: excess_db(site, loss_db),
    uncovered: powers.total(power => if shortfall(power) > 0.0 { 1.0 } else { 0.0 }),
    shortfall: powers.total(shortfall),
    loss_db,
  }
}

pub fn excess_db(site: Site, horizon_loss_db: F64) -> F64 {
  max(horizon_loss_db + rounding_allowance - site.horizon.max_loss_db, 0.0)
}

// The part of its target field that a neighborhood lacks at its worst frequency, from 0 to 1.
pub fn shortfall(weakest_power: F64) -> F64 {
  max(1.0 + rounding_allowance - weakest_power.sqrt(), 0.0)
}

// In a tie, the earliest wins.
pub fn best_of(site: Site, drafts: [Assessed?]) -> Assessed? {
  claim every other in drafts { is_no_worse(site, result, other) }

  candidates = drafts.filter_map(found => found)

  // Every draft that was found is a candidate, so the least of these is no worse than any.
  prove every other in drafts {
    if other is some(found) {
      any candidate in candidates { identical(candidate, found) }
    }
  }

  candidates.min_by(found => Rank.of(site, found.powers))
}

// Any draft is better than none. A rank that holds a NaN can't be compared, so it's passed over.
pub spec fn is_no_worse(site: Site, kept: Assessed?, other: Assessed?) -> Bool {
  opaque

  found = other else return true
  best = kept else return false
  (best_rank, found_rank) = (Rank.of(site, best.powers), Rank.of(site, found.powers))
  if found_rank == found_rank { best_rank == best_rank and best_rank <= found_rank } else { true }
}

pub proof fn no_worse_is_transitive(site: Site, a: Assessed?, b: Assessed?, c: Assessed?) {
  require is_no_worse(site, a, b), is_no_worse(site, b, c)

  claim is_no_worse(site, a, c)
}
