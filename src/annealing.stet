// One start of the search. It draws a tree of dividers, improves its splits and cable lengths by
// simulated annealing, and then polishes the best draft that it saw.
import random { Rng }
import ./draft { Draft }
import ./lookout { Assessed, Lookout }
import ./moves { log_uniform }
import ./powers { Powers }
import ./problem { Problem }
import ./rank { Rank, excess_db, shortfall }
import ./site { Site }
import ./trees

// These figures, and the ranges below, are rules of thumb. Any others would still give a true
// report, but each seed would give another design.
const annealing_moves_per_panel = 6000
const polishing_moves_per_panel = 750  // Polishing only has to finish a draft that's nearly there.

// By the end, a move that costs even the 0.01 dB that the report can show is seldom accepted.
const final_temperature_db = 0.002

// Returns none if the stock can't make a tree. Each start adds to its own copy of the lookout.
pub fn search_once(problem: Problem, fresh: Lookout, seed: Int, start: Int) -> Assessed? {
  site = problem.site
  var rng = random.stream(seed, start), lookout = copy fresh
  drawn = lookout.survey(site, Draft.new(problem, try trees.draw(site, edit rng)))

  var leader = Leader { best: drawn, rank: Rank.of(site, drawn.powers), surveyed: drawn }
  anneal(problem, edit leader, edit lookout, edit rng)
  polish(problem, edit leader, edit lookout, edit rng)

  var best = copy leader.surveyed.draft
  best.trim(problem)
  lookout.survey(site, best)
}

// The best draft so far. It may be weaker between the lookout's posts, so the last one that was
// surveyed is kept to fall back on.
type Leader { best: Assessed, rank: Rank, surveyed: Assessed }

fn Leader.is_surveyed(self) -> Bool { @best.powers.look is :survey }

fn Leader.offer(edit self, site: Site, trial: Assessed) {
  trial_rank = Rank.of(site, trial.powers)
  if trial_rank < @rank { (@best, @rank) = (trial, trial_rank) }
}

fn Leader.survey(edit self, site: Site, edit lookout: Lookout) {
  if @is_surveyed() { return }
  @best = lookout.survey(site, @best.draft)
  if Rank.of(site, @surveyed.powers) < Rank.of(site, @best.powers) {
    @best = @surveyed
  } else {
    @surveyed = @best
  }

  @rank = Rank.of(site, @best.powers)
}

// Annealing needs one smooth cost in place of the rank. No one weighting suits every site, so each
// start draws its own.
data Weighting {
  neighborhood_db: F64,  // the horizon loss that's as bad as leaving one neighborhood with nothing
  patience: F64,         // the shortfall at which a neighborhood starts to look like a lost cause
}

fn Weighting.draw(edit rng: Rng) -> Weighting {
  Weighting {
    // A low weight finds the fills that cost the horizon little. A high one is more than any usual
    // limit, so it spends all that's allowed on a hard neighborhood.
    neighborhood_db: log_uniform(0.5, 8.0, edit rng),

    // With little patience, a neighborhood that's far short is given up to cover the others. With
    // much, the cost is nearly the shortfall itself, so all of them are brought closer together.
    patience: log_uniform(0.1, 3.0, edit rng),
  }
}

// The coolest start stays near its first draft, which is aimed at the horizon. The hottest will
// give up a whole neighborhood for a while, to reach a different design.
fn Weighting.draw_first_temperature_db(self, edit rng: Rng) -> F64 {
  @neighborhood_db * log_uniform(0.05, 1.0, edit rng)
}

fn Weighting.cost(self, site: Site, powers: Powers) -> F64 {
  lacking = powers.total(power => {
    lack = shortfall(power)
    lack * (1.0 + @patience) / (lack + @patience)
  })

  // A decibel over the horizon's limit costs more than losing every neighborhood.
  excess_weight = F64(site.neighborhoods.size + 10)
  loss_db = powers.horizon_loss_db()
  loss_db + @neighborhood_db * (lacking + excess_weight * excess_db(site, loss_db))
}

// Starts from the leader, and offers it each draft that it passes through.
fn anneal(problem: Problem, edit leader: Leader, edit lookout: Lookout, edit rng: Rng) {
  site = problem.site
  weighting = Weighting.draw(edit rng)
  var temperature_db = weighting.draw_first_temperature_db(edit rng)
  move_count = annealing_moves_per_panel * site.panel_count()
  cooling = (final_temperature_db / temperature_db).pow(1.0 / F64(move_count))

  var current = leader.best, current_cost = weighting.cost(site, leader.best.powers)
  for _ in 0..move_count {
    if lookout.can_afford_survey() and not leader.is_surveyed() {
      leader.survey(site, edit lookout)

      // The new posts may show that the current draft is worse than it seemed.
      current = lookout.scan(current.draft)
      current_cost = weighting.cost(site, current.powers)
    }

    temperature_db *= cooling
    trial = moves.neighbor(problem, current.draft, edit rng)
    luck = rng.float()
    var trial_cost = 0.0
    accepted = lookout.screen(trial, powers => {
      trial_cost = weighting.cost(site, powers)
      luck < ((current_cost - trial_cost) / temperature_db).exp()
    }) else continue

    leader.offer(site, accepted)
    (current, current_cost) = (accepted, trial_cost)
  }

  leader.survey(site, edit lookout)
}

// Keeps only the changes that improve the rank itself.
fn polish(problem: Problem, edit leader: Leader, edit lookout: Lookout, edit rng: Rng) {
  site = problem.site
  for _ in 0..polishing_moves_per_panel * site.panel_count() {
    if lookout.can_afford_survey() { leader.survey(site, edit lookout) }
    trial = moves.neighbor(problem, leader.best.draft, edit rng)
    better = lookout.screen(trial, powers => Rank.of(site, powers) < leader.rank) else continue
    leader.offer(site, better)
  }

  leader.survey(site, edit lookout)
}
