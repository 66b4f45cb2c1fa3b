// What the search knows of how strong a draft is, and how closely it looked to find that out.

// From the quickest look to the closest. Each may find a draft weaker than the one before did, but
// not stronger, and only a survey sees all that the report will.
pub type Look = glance | scan | survey

// The weakest power that a look found at each place that matters.
pub data Powers {
  look: Look,
  horizon: F64,          // where a perfect feed gives 1
  points: List<F64>,     // where each one's target is 1, in the order of `Site.points`
  stretches: List<F64>,  // likewise, in the order of `Site.stretches`
}

pub fn Powers.horizon_loss_db(self) -> F64 { -10.0 * @horizon.log10() }

// Adds up a score for each neighborhood, given its power. Adding them in another order would round
// differently, which can change the design that a seed gives.
pub fn Powers.total(self, score: fn(F64) -> F64) -> F64 {
  var total = @points.sum(score)
  for power in @stretches { total += score(power) }
  total
}
