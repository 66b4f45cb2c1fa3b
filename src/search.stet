// Chooses the design: the best of all the wirings if they can be listed, or else the best of many
// starts of annealing.
import parallel
import ./annealing { search_once }
import ./exhaustive { best_wired, wirings_per_batch, wirings_to_try }
import ./harness { Harness, can_be_built, keeps_cables }
import ./lookout { Assessed, Lookout }
import ./problem { Problem }
import ./rank { best_of, is_no_worse, no_worse_is_transitive }
import ./site { Site, kept_cables_fit }

const starts_per_batch = 256  // Only one batch's drafts are held in memory.

// Returns none if the dividers in stock can't feed this many panels. The same arguments always give
// the same harness, and more starts never give a worse one.
pub fn best_harness(site: Site, starts: Int, seed: Int) -> Harness? {
  require starts >= 1
  proved require kept_cables_fit(site)

  claim if result is some(harness) { can_be_built(site, harness) }
  claim if result is some(harness) { keeps_cables(site, harness) }

  // It's the best of all the wirings if they can be listed, or else of all the starts that were
  // asked for.
  claim if wirings_to_try(site) is some(wirings) {
    is_made_from(site, result, best_wired(Problem.new(site), wirings, wirings_per_batch))
  } else {
    is_made_from(site, result, best_of_starts(Problem.new(site), starts, seed, starts_per_batch))
  }

  problem = Problem.new(site)
  best = match wirings_to_try(site) {
    some(wirings) => best_wired(problem, wirings, wirings_per_batch)
    none => best_of_starts(problem, starts, seed, starts_per_batch)
  }

  (try best).draft.finish(site)
}

spec fn is_made_from(site: Site, made: Harness?, best: Assessed?) -> Bool {
  found = best else return made is none
  made is some(harness) and identical(harness, found.draft.finish(site))
}

fn best_of_starts(problem: Problem, starts: Int, seed: Int, batch_size: Int) -> Assessed? {
  require batch_size >= 1

  // No start is forgotten, whichever batch it's in.
  claim every start in 0..starts {
    is_no_worse(problem.site, result, search_once(problem, Lookout.new(problem), seed, start))
  }

  site = problem.site
  lookout = Lookout.new(problem)
  var best: Assessed? = none
  for first in 0..starts by batch_size {
    invariant every start in 0..first {
      is_no_worse(site, best, search_once(problem, lookout, seed, start))
    }

    drafts = parallel.filled_by(min(batch_size, starts - first), start => {
      search_once(problem, lookout, seed, first + start)
    })

    spec earlier = best
    spec batch = drafts
    candidates = [best] + drafts
    best = best_of(site, candidates)

    prove every start in first..first + batch.size {
      is_no_worse(site, best, search_once(problem, lookout, seed, start))
    } by {
      prove identical(candidates[1 + start - first], search_once(problem, lookout, seed, start))
    }

    prove every start in 0..first {
      is_no_worse(site, best, search_once(problem, lookout, seed, start))
    } by {
      no_worse_is_transitive(site, best, earlier, search_once(problem, lookout, seed, start))
    }
  }

  best
}
