// Searches splits and cable lengths by simulated annealing, from many starts. If every cable is
// kept and there are few enough wirings, it tries them all.
import parallel
import random { Rng }
import ./draft { Draft }
import ./harness { Harness, can_be_built, keeps_cables, output_signals }
import ./lookout { Assessed, Lookout }
import ./moves { log_uniform }
import ./powers { Powers }
import ./problem { Problem }
import ./rank { Rank, best_of, excess_db, is_no_worse, no_worse_is_transitive, shortfall }
import ./site { Site, kept_cables_fit }
import ./trees
import ./wiring { Wiring }

const starts_per_batch = 256  // Only one batch's drafts are held in memory.
const moves_per_panel = 6000
const final_temperature_db = 0.002

const max_wirings = 100_000
const wirings_per_batch = 2000  // Each batch has a core and a lookout to itself.

// Returns none if the dividers in stock can't feed this many panels. The same arguments always give
// the same harness, and more starts never give a worse one.
pub fn best_harness(site: Site, starts: Int, seed: Int) -> Harness? {
  require starts >= 1
  proved require kept_cables_fit(site)

  claim if result is some(harness) { can_be_built(site, harness) }
  claim if result is some(harness) { keeps_cables(site, harness) }

  // It's the best of all the wirings if they can be listed, or else of all the starts that were
  // asked for.
  claim if wirings_to_try(site) is some(wirings) {
    is_made_from(site, result, best_wired(Problem.new(site), wirings, wirings_per_batch))
  } else {
    is_made_from(site, result, best_draft(Problem.new(site), starts, seed, starts_per_batch))
  }

  problem = Problem.new(site)
  best = match wirings_to_try(site) {
    some(wirings) => best_wired(problem, wirings, wirings_per_batch)
    none => best_draft(problem, starts, seed, starts_per_batch)
  }

  (try best).draft.finish(site)
}

spec fn is_made_from(site: Site, made: Harness?, best: Assessed?) -> Bool {
  found = best else return made is none
  made is some(harness) and identical(harness, found.draft.finish(site))
}

// Returns none if a cable has to be chosen, or there are too many wirings to try them all.
fn wirings_to_try(site: Site) -> List<Wiring>? {
  if not site.keeps_every_cable() { return none }
  var wirings = try trees.every_wiring(site, max_wirings), seen = Set<List<(u64, u64)>>()

  // Of those that give each panel the same signal, one is enough.
  wirings.retain(wiring => {
    seen.add(output_signals(site, wiring).map(one => (one.power.bits(), one.delay_ns.bits())))
  })

  // Each batch needs a good wiring early on, to rule out the rest. The order is always the same.
  var rng = random.new(0)
  rng.shuffle(edit wirings)
  wirings
}

fn best_wired(problem: Problem, wirings: [Wiring], batch_size: Int) -> Assessed? {
  require batch_size >= 1

  lookout = Lookout.new(problem)
  drafts = parallel.filled_by(wirings.size.ceil_div(batch_size), batch => {
    best_in_batch(problem, lookout, wirings[batch * batch_size..].first_items(batch_size))
  })

  best_of(problem.site, drafts)
}

// A survey never finds a draft stronger than a glance or a scan does, so a wiring that's no better
// than the best at one of those needs no survey.
fn best_in_batch(problem: Problem, fresh: Lookout, wirings: [Wiring]) -> Assessed? {
  site = problem.site
  var best: Assessed? = none, lookout = copy fresh
  for wiring in wirings {
    var trial = Draft.new(problem, wiring)
    if best is some(leader) {
      to_beat = Rank.of(site, leader.powers)
      promising = lookout.screen(trial, powers => Rank.of(site, powers) < to_beat) else continue
      trial = promising.draft
    }

    best = best_of(site, [best, lookout.survey(site, trial)])
  }

  best
}

fn best_draft(problem: Problem, starts: Int, seed: Int, batch_size: Int) -> Assessed? {
  require batch_size >= 1

  // No start is forgotten, whichever batch it's in.
  claim every start in 0..starts {
    is_no_worse(problem.site, result, search_once(problem, Lookout.new(problem), seed, start))
  }

  site = problem.site
  lookout = Lookout.new(problem)
  var best: Assessed? = none
  for first in 0..starts by batch_size {
    invariant every start in 0..first {
      is_no_worse(site, best, search_once(problem, lookout, seed, start))
    }

    drafts = parallel.filled_by(min(batch_size, starts - first), start => {
      search_once(problem, lookout, seed, first + start)
    })

    spec earlier = best
    spec batch = drafts
    candidates = [best] + drafts
    best = best_of(site, candidates)

    prove every start in first..first + batch.size {
      is_no_worse(site, best, search_once(problem, lookout, seed, start))
    } by {
      prove identical(candidates[1 + start - first], search_once(problem, lookout, seed, start))
    }

    prove every start in 0..first {
      is_no_worse(site, best, search_once(problem, lookout, seed, start))
    } by {
      no_worse_is_transitive(site, best, earlier, search_once(problem, lookout, seed, start))
    }
  }

  best
}

// Annealing needs one smooth cost in place of the rank. No one weighting suits every site, so each
// start draws its own.
data Weighting {
  neighborhood_db: F64,  // the horizon loss that's as bad as leaving one neighborhood with nothing
  patience: F64,         // the shortfall at which a neighborhood starts to look like a lost cause
}

fn Weighting.cost(self, site: Site, powers: Powers) -> F64 {
  lacking = powers.total(power => {
    lack = shortfall(power)
    lack * (1.0 + @patience) / (lack + @patience)
  })

  // A decibel over the horizon's limit costs more than losing every neighborhood.
  excess_weight = F64(site.neighborhoods.size + 10)
  loss_db = powers.horizon_loss_db()
  loss_db + @neighborhood_db * (lacking + excess_weight * excess_db(site, loss_db))
}

fn search_once(problem: Problem, fresh: Lookout, seed: Int, start: Int) -> Assessed? {
  site = problem.site
  var rng = random.stream(seed, start), lookout = copy fresh
  drawn = lookout.survey(site, Draft.new(problem, try trees.draw(site, edit rng)))

  var leader = Leader { best: drawn, rank: Rank.of(site, drawn.powers), surveyed: drawn }
  anneal(problem, edit leader, edit lookout, edit rng)
  polish(problem, edit leader, edit lookout, edit rng)

  var best = copy leader.surveyed.draft
  best.trim(problem)
  lookout.survey(site, best)
}

// The best draft so far. It may have a dip between the lookout's posts, so the last one that was
// surveyed is kept to fall back on.
type Leader { best: Assessed, rank: Rank, surveyed: Assessed }

fn Leader.is_surveyed(self) -> Bool { @best.powers.look is :survey }

fn Leader.offer(edit self, site: Site, trial: Assessed) {
  trial_rank = Rank.of(site, trial.powers)
  if trial_rank < @rank { (@best, @rank) = (trial, trial_rank) }
}

fn Leader.survey(edit self, site: Site, edit lookout: Lookout) {
  if @is_surveyed() { return }
  @best = lookout.survey(site, @best.draft)
  if Rank.of(site, @surveyed.powers) < Rank.of(site, @best.powers) {
    @best = @surveyed
  } else {
    @surveyed = @best
  }

  @rank = Rank.of(site, @best.powers)
}

// Starts from the leader, and offers it each draft that it passes through.
fn anneal(problem: Problem, edit leader: Leader, edit lookout: Lookout, edit rng: Rng) {
  site = problem.site
  weighting = Weighting {
    neighborhood_db: log_uniform(0.5, 8.0, edit rng),
    patience: log_uniform(0.1, 3.0, edit rng),
  }

  move_count = moves_per_panel * site.panel_count()
  var temperature_db = weighting.neighborhood_db * log_uniform(0.05, 1.0, edit rng)
  cooling = (final_temperature_db / temperature_db).pow(1.0 / F64(move_count))

  var current = leader.best, current_cost = weighting.cost(site, leader.best.powers)
  for _ in 0..move_count {
    if lookout.can_afford_survey() and not leader.is_surveyed() {
      leader.survey(site, edit lookout)

      // The new posts may show that the current draft is worse than it seemed.
      current = lookout.scan(current.draft)
      current_cost = weighting.cost(site, current.powers)
    }

    temperature_db *= cooling
    trial = moves.neighbor(problem, current.draft, edit rng)
    luck = rng.float()
    var trial_cost = 0.0
    accepted = lookout.screen(trial, powers => {
      trial_cost = weighting.cost(site, powers)
      luck < ((current_cost - trial_cost) / temperature_db).exp()
    }) else continue

    leader.offer(site, accepted)
    (current, current_cost) = (accepted, trial_cost)
  }

  leader.survey(site, edit lookout)
}

// Keeps only the changes that improve the rank itself.
fn polish(problem: Problem, edit leader: Leader, edit lookout: Lookout, edit rng: Rng) {
  site = problem.site
  for _ in 0..moves_per_panel / 8 * site.panel_count() {
    if lookout.can_afford_survey() { leader.survey(site, edit lookout) }
    trial = moves.neighbor(problem, leader.best.draft, edit rng)
    better = lookout.screen(trial, powers => Rank.of(site, powers) < leader.rank) else continue
    leader.offer(site, better)
  }

  leader.survey(site, edit lookout)
}
