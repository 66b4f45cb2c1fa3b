// How the search keeps an eye on the stretches and the whole channel, since it can't afford to
// survey every draft.
//
// It watches a few places in each lobe, called posts. A stretch is never stronger than its weakest
// post, but may be weaker between them, so each survey puts a new post on the dip that it finds.
// It does the same for a dip between the three frequencies, at the horizon or in any neighborhood.
import ./dips { Dips }
import ./draft { Draft }
import ./probe { Probe, degrees_down_to, degrees_spanned }
import ./problem { Problem }
import ./site { Neighborhood, Place, Site }
import ./survey { caution_db }
import ./wave { Band, Ray, Wave, power_ratio }

// A scan's time goes by the number of posts, so long stretches get fewer in each lobe.
const fewest_posts_per_lobe = 6.0
const most_posts_per_lobe = 16.0
const posts_wanted = 4500.0
const suspects_per_stretch = 8

// A costly survey is followed by a long wait, so that surveys take only a part of the search's
// time.
const glances_per_piece = 2

// Each result is a list of the weakest powers that it sees, as `Draft.powers` has them.
pub type Lookout {
  watches: List<Watch>,
  dips: List<Dips>,   // for each of those powers
  drives: List<Ray>,  // that the watches' and the dips' running sums are for
  glances_to_wait: Int = 0,
}

type Watch {
  stretch: Neighborhood,
  paths: List<List<Wave>>,  // from each panel to each post
  received: List<Wave> = [],
  suspects: List<Int> = [],  // the posts that have lately been the weakest
}

pub fn Lookout.new(site: Site) -> Lookout {
  drives = List.filled(site.panel_count(), Ray.zero())
  stretches = site.neighborhoods.filter(neighborhood => neighborhood.is_stretch())
  steps_per_sine = post_density(site, stretches)
  var watches = List<Watch>()
  for stretch in stretches {
    var watch = Watch { stretch, paths: List.filled(drives.size, []) }
    for place in first_posts(site, stretch, steps_per_sine) { watch.add_post(site, drives, place) }
    watches.push(watch)
  }

  Lookout { watches, dips: List.filled(1 + site.neighborhoods.size, Dips.new()), drives }
}

// A glance sees all that a scan would.
pub fn Lookout.is_idle(self) -> Bool { @watches.is_empty() and @dips.all(dips => dips.is_empty()) }
pub fn Lookout.can_afford_survey(self) -> Bool { @glances_to_wait <= 0 }

// Looks at the three frequencies, and on a stretch at just the suspects, which is enough to rule
// out most bad drafts.
pub fn Lookout.glance(edit self, draft: Draft) -> List<F64> {
  @glances_to_wait -= 1
  var powers = draft.probed_powers()
  if @watches.is_empty() { return powers }
  changes = changed_panels(@drives, draft.drives)
    .map(panel => (panel, draft.drives[panel].wave.minus(@drives[panel].wave)))
  for watch in @watches {
    var weakest = F64.infinity()
    for post in watch.suspects {
      var received = copy watch.received[post]
      for (panel, change) in changes { received.add_through(change, watch.paths[panel][post]) }
      weakest = min(weakest, received.weakest_power())
    }

    powers.push(weakest)
  }

  powers
}

// Looks at every post, and every dip.
pub fn Lookout.scan(edit self, draft: Draft) -> List<F64> {
  changed = changed_panels(@drives, draft.drives)
  var powers = draft.probed_powers()
  for edit watch in @watches {
    for panel in changed {
      change = draft.drives[panel].wave.minus(@drives[panel].wave)
      for post, path in watch.paths[panel] { watch.received[post].add_through(change, path) }
    }

    post = watch.received.find_min_by(wave => wave.weakest_power()) else panic("there are posts")
    powers.push(watch.received[post].weakest_power())
    if watch.suspects.has(post) { continue }
    watch.suspects.push(post)
    if watch.suspects.size > suspects_per_stretch { _ = watch.suspects.remove(0) }
  }

  for at in 0..powers.size {
    powers[at] = min(powers[at], @dips[at].weakest_power(draft.drives, changed))
  }

  for panel in changed { @drives[panel] = draft.drives[panel] }
  powers
}

// Looks at every place and every frequency, as the report will.
pub fn Lookout.survey(edit self, problem: Problem, draft: Draft) -> List<F64> {
  (site, band) = (problem.site, Band.whole(problem.site.channel))
  var powers = @scan(draft)
  var pieces = 0, slices = 0
  for at, probe in problem.probes {
    swept = probe.weakest(site, @drives)
    slices += swept.slices_tried
    power = swept.trough.amplitude.powi(2)

    // The less that the horizon loses the better, but a neighborhood only has to meet its target.
    is_news = power < powers[at] and (at == 0 or power < 1.0)
    if is_news and band.has_inside(swept.trough.mhz) {
      @dips[at].add(probe, swept.trough.mhz, @drives)
    }

    powers[at] = power
  }

  for index, edit watch in @watches {
    at = problem.probes.size + index
    dip = survey.weakest(site, watch.stretch, @drives, band, :rough)
    pieces += dip.pieces_tried
    slices += dip.slices_tried
    power = power_ratio(dip.margin_db)
    if power < min(powers[at], 1.0) {
      if band.has_inside(dip.mhz) {
        @dips[at].add(cautious_probe(site, watch.stretch, dip.place), dip.mhz, @drives)
      } else {
        watch.add_post(site, @drives, dip.place)
      }
    }

    powers[at] = power
  }

  // A slice's time goes by the number of panels, and a glance's by the number of points as well.
  panels = site.panel_count()
  @glances_to_wait = glances_per_piece * pieces + slices * panels / (panels + problem.probes.size)
  powers
}

fn changed_panels(before: [Ray], after: [Ray]) -> List<Int> {
  var changed = List<Int>()
  for panel, drive in after {
    if drive != before[panel] { changed.push(panel) }
  }

  changed
}

// A post errs as low as a survey, so that the two agree on whether it's covered.
fn cautious_probe(site: Site, stretch: Neighborhood, place: Place) -> Probe {
  caution = power_ratio(-caution_db).sqrt()
  paths = Probe.at(site, stretch, place).paths
  Probe { paths: paths.map(path => Ray.new(site.channel, caution * path.amplitude, path.delay_ns)) }
}

fn Watch.add_post(edit self, site: Site, drives: [Ray], place: Place) {
  probe = cautious_probe(site, @stretch, place)
  for panel, path in probe.paths { @paths[panel].push(path.wave) }
  @received.push(probe.receive(drives))
}

// Lobes are evenly spaced in the sine of the angle, so posts are too. A short stack still needs
// enough to follow its panels' own pattern, and a stack that's taller than real ones gets no more.
fn post_density(site: Site, stretches: [Neighborhood]) -> F64 {
  total_sine = stretches.sum(stretch => {
    (least, greatest) = degrees_spanned(site, stretch)
    greatest.to_radians().sin() - least.to_radians().sin()
  })

  lobes_per_sine = site.wavelengths_tall()
  per_lobe = posts_wanted / (total_sine * lobes_per_sine)
  (per_lobe.clamp(fewest_posts_per_lobe, most_posts_per_lobe) * lobes_per_sine).clamp(100.0, 2000.0)
}

// There's a post where the stretch crosses each step, and on a pair between each two steps. However
// often the stretch passes there, only the furthest place is kept.
fn first_posts(site: Site, stretch: Neighborhood, steps_per_sine: F64) -> List<Place> {
  var furthest = Map<(Int, Bool), Place>()
  for at, place in stretch.places {
    step = step_at(site, steps_per_sine, place)
    keep_further(edit furthest, (step, true), place)
    if at == 0 { continue }

    previous = stretch.places[at - 1]
    previous_step = step_at(site, steps_per_sine, previous)
    for crossed in min(step, previous_step) + 1..=max(step, previous_step) {
      var (above, below) = if step < previous_step { (place, previous) } else { (previous, place) }
      for _ in 0..40 {
        middle = above.toward(below, 0.5)
        if step_at(site, steps_per_sine, middle) < crossed {
          above = middle
        } else {
          below = middle
        }
      }

      keep_further(edit furthest, (crossed, false), below)
    }
  }

  furthest.values()
}

fn step_at(site: Site, steps_per_sine: F64, place: Place) -> Int {
  sine = degrees_down_to(site, place).to_radians().sin()
  (steps_per_sine * sine).floor().to_int() else panic("a sine is from -1 to 1")
}

fn keep_further(edit furthest: Map<(Int, Bool), Place>, key: (Int, Bool), place: Place) {
  edit kept = furthest.get_or_insert(key, place)
  if place.distance_m > kept.distance_m { kept = place }
}
