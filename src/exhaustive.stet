// With every cable kept, only the wiring is left to choose. If there are few enough, this tries
// them all.
import parallel
import random
import ./draft { Draft }
import ./harness { output_signals }
import ./lookout { Assessed, Lookout }
import ./problem { Problem }
import ./rank { Rank, best_of }
import ./site { Site }
import ./trees
import ./wiring { Wiring }

const max_wirings = 100_000
pub const wirings_per_batch = 2000  // Each batch has a core and a lookout to itself.

// Returns none if a cable has to be chosen, or there are too many wirings to try them all.
pub fn wirings_to_try(site: Site) -> List<Wiring>? {
  if not site.keeps_every_cable() { return none }
  var wirings = try trees.every_wiring(site, max_wirings), seen = Set<List<(u64, u64)>>()

  // Of those that give each panel the same signal, one is enough.
  wirings.retain(wiring => {
    seen.add(output_signals(site, wiring).map(one => (one.power.bits(), one.delay_ns.bits())))
  })

  // Each batch needs a good wiring early on, to rule out the rest. The order is always the same.
  var rng = random.new(0)
  rng.shuffle(edit wirings)
  wirings
}

pub fn best_wired(problem: Problem, wirings: [Wiring], batch_size: Int) -> Assessed? {
  require batch_size >= 1

  lookout = Lookout.new(problem)
  drafts = parallel.filled_by(wirings.size.ceil_div(batch_size), batch => {
    best_in_batch(problem, lookout, wirings[batch * batch_size..].first_items(batch_size))
  })

  best_of(problem.site, drafts)
}

// A survey never finds a draft stronger than a glance or a scan does, so a wiring that's no better
// than the best at one of those needs no survey.
fn best_in_batch(problem: Problem, fresh: Lookout, wirings: [Wiring]) -> Assessed? {
  site = problem.site
  var best: Assessed? = none, lookout = copy fresh
  for wiring in wirings {
    var trial = Draft.new(problem, wiring)
    if best is some(leader) {
      to_beat = Rank.of(site, leader.powers)
      promising = lookout.screen(trial, powers => Rank.of(site, powers) < to_beat) else continue
      trial = promising.draft
    }

    best = best_of(site, [best, lookout.survey(site, trial)])
  }

  best
}
