// How the search keeps an eye on the stretches and the whole channel, since it can't afford to
// survey every draft.
//
// It watches a few places in each lobe, called posts. A stretch is never stronger than its weakest
// post, but may be weaker between them, so each survey puts a new post on the weakest place that it
// finds. It also remembers troughs between the three frequencies, at the horizon or in any
// neighborhood.
import ./band { Band }
import ./draft { Draft }
import ./powers { Powers }
import ./probe { Probe, degrees_down_to, degrees_spanned, wavelengths_tall }
import ./problem { Problem }
import ./site { Neighborhood, Place, Site }
import ./survey { caution_db }
import ./trough_memory { TroughMemory }
import ./wave { Ray, Wave, power_ratio }

// A scan's time goes by the number of posts, so long stretches get fewer in each lobe.
const fewest_posts_per_lobe = 6.0
const most_posts_per_lobe = 16.0
const posts_wanted = 4500.0
const suspects_per_stretch = 8

// A costly survey is followed by a long wait, so that surveys take only a part of the search's
// time.
const glances_per_piece = 2

// A draft, and what a lookout saw of it. Other modules can't change either, so the two always
// agree.
pub type Assessed { pub readonly draft: Draft, pub readonly powers: Powers }

pub type Lookout {
  horizon: Spot,
  points: List<Spot>,
  stretches: List<Watch>,
  drives: List<Ray>,  // that the spots' and the watches' running sums are for
  glances_to_wait: Int = 0,
}

// The horizon, or a point. Each draft has its own sums there at the three frequencies.
type Spot {
  probe: Probe,
  enough: F64,  // a power at which being any stronger doesn't matter
  troughs: TroughMemory = TroughMemory.new(),
}

type Watch {
  stretch: Neighborhood,
  paths: List<List<Wave>>,  // from each panel to each post
  received: List<Wave> = [],
  suspects: List<Int> = [],  // the posts that have lately been the weakest
  troughs: TroughMemory = TroughMemory.new(),
}

pub fn Lookout.new(problem: Problem) -> Lookout {
  site = problem.site
  drives = List.filled(site.panel_count(), Ray.zero())
  steps_per_sine = post_density(site, site.stretches())

  // The less that the horizon loses the better, but a neighborhood only has to meet its target.
  Lookout {
    horizon: Spot { probe: problem.horizon, enough: F64.infinity() },
    points: problem.points.map(probe => Spot { probe, enough: 1.0 }),
    stretches: site.stretches().map(stretch => Watch.new(site, stretch, drives, steps_per_sine)),
    drives,
  }
}

pub fn Lookout.can_afford_survey(self) -> Bool { @glances_to_wait <= 0 }

// Returns none unless the draft passes the test. Only one that passes at a glance is worth a scan.
pub fn Lookout.screen(edit self, take draft: Draft, passes: fn(Powers) -> Bool) -> Assessed? {
  glanced = @glance(draft)
  if not passes(glanced) { return none }
  if @sees_all_at_a_glance() { return Assessed { draft, powers: glanced } }
  scanned = @scan(draft)
  if passes(scanned.powers) { scanned } else { none }
}

// A scan would add nothing to a glance.
fn Lookout.sees_all_at_a_glance(self) -> Bool {
  @stretches.is_empty()
    and @horizon.troughs.is_empty()
    and @points.all(point => point.troughs.is_empty())
}

// Looks at the three frequencies, and on a stretch at just the suspects, which is enough to rule
// out most bad drafts.
fn Lookout.glance(edit self, draft: Draft) -> Powers {
  @glances_to_wait -= 1
  var stretches = List<F64>()
  if not @stretches.is_empty() {
    changes = changed_panels(@drives, draft.drives)
      .map(panel => (panel, draft.drives[panel].wave.minus(@drives[panel].wave)))
    stretches = @stretches.map(watch => watch.glance(changes))
  }

  Powers {
    look: :glance,
    horizon: draft.at_horizon.weakest_power(),
    points: draft.at_points.map(wave => wave.weakest_power()),
    stretches,
  }
}

// Looks at every post, and every trough that it remembers.
pub fn Lookout.scan(edit self, take draft: Draft) -> Assessed {
  changed = changed_panels(@drives, draft.drives)
  powers = Powers {
    look: :scan,
    horizon: @horizon.scan(draft.at_horizon, draft.drives, changed),
    points: List.filled_by(
      @points.size,
      at => @points[at].scan(draft.at_points[at], draft.drives, changed),
    ),
    stretches: List.filled_by(
      @stretches.size,
      at => @stretches[at].scan(@drives, draft.drives, changed),
    ),
  }

  for panel in changed { @drives[panel] = draft.drives[panel] }
  Assessed { draft, powers }
}

// Looks at every place and every frequency, as the report will.
pub fn Lookout.survey(edit self, site: Site, take draft: Draft) -> Assessed {
  scanned = @scan(draft)
  seen = scanned.powers
  var work = Work {}
  powers = Powers {
    look: :survey,
    horizon: @horizon.survey(site, @drives, seen.horizon, edit work),
    points: List.filled_by(
      @points.size,
      at => @points[at].survey(site, @drives, seen.points[at], edit work),
    ),
    stretches: List.filled_by(
      @stretches.size,
      at => @stretches[at].survey(site, @drives, seen.stretches[at], edit work),
    ),
  }

  // A slice's time goes by the number of panels, and a glance's by the number of spots as well.
  (panels, spots) = (site.panel_count(), 1 + @points.size)
  @glances_to_wait = glances_per_piece * work.pieces + work.slices * panels / (panels + spots)
  Assessed { draft: scanned.draft, powers }
}

// How many pieces of stretches, and slices of the channel, a survey has tried.
data Work { pieces: Int = 0, slices: Int = 0 }

fn changed_panels(before: [Ray], after: [Ray]) -> List<Int> {
  var changed = List<Int>()
  for panel, drive in after {
    if drive != before[panel] { changed.push(panel) }
  }

  changed
}

fn Spot.scan(edit self, received: Wave, drives: [Ray], changed: [Int]) -> F64 {
  min(received.weakest_power(), @troughs.weakest_power(drives, changed))
}

// Remembers where it's weakest, if that matters and the scan missed it.
fn Spot.survey(edit self, site: Site, drives: [Ray], scanned: F64, edit work: Work) -> F64 {
  swept = @probe.weakest(site, drives)
  work.slices += swept.slices_tried
  power = swept.trough.amplitude.powi(2)
  if power < min(scanned, @enough) and Band.whole(site.channel).has_inside(swept.trough.mhz) {
    @troughs.add(@probe, swept.trough.mhz, drives)
  }

  power
}

fn Watch.new(site: Site, stretch: Neighborhood, drives: [Ray], steps_per_sine: F64) -> Watch {
  var watch = Watch { stretch, paths: List.filled(drives.size, []) }
  for place in first_posts(site, stretch, steps_per_sine) { watch.add_post(site, drives, place) }
  watch
}

// Each change is a panel, and how its wave differs from the one in the running sums.
fn Watch.glance(self, changes: [(Int, Wave)]) -> F64 {
  var weakest = F64.infinity()
  for post in @suspects {
    var received = copy @received[post]
    for (panel, change) in changes { received.add_through(change, @paths[panel][post]) }
    weakest = min(weakest, received.weakest_power())
  }

  weakest
}

fn Watch.scan(edit self, before: [Ray], after: [Ray], changed: [Int]) -> F64 {
  for panel in changed {
    change = after[panel].wave.minus(before[panel].wave)
    for post, path in @paths[panel] { @received[post].add_through(change, path) }
  }

  post = @received.find_min_by(wave => wave.weakest_power()) else panic("there are posts")
  if not @suspects.has(post) {
    @suspects.push(post)
    if @suspects.size > suspects_per_stretch { _ = @suspects.remove(0) }
  }

  min(@received[post].weakest_power(), @troughs.weakest_power(after, changed))
}

// Remembers where it's weakest, if that's under its target and the scan missed it.
fn Watch.survey(edit self, site: Site, drives: [Ray], scanned: F64, edit work: Work) -> F64 {
  band = Band.whole(site.channel)
  weakest = survey.weakest(site, @stretch, drives, band, :rough)
  work.pieces += weakest.pieces_tried
  work.slices += weakest.slices_tried
  power = power_ratio(weakest.margin_db())
  if power < min(scanned, 1.0) {
    if band.has_inside(weakest.mhz) {
      @troughs.add(cautious_probe(site, @stretch, weakest.place), weakest.mhz, drives)
    } else {
      @add_post(site, drives, weakest.place)
    }
  }

  power
}

// A post errs as low as a survey, so that the two agree on whether it's covered.
fn cautious_probe(site: Site, stretch: Neighborhood, place: Place) -> Probe {
  caution = power_ratio(-caution_db).sqrt()
  paths = Probe.at(site, stretch, place).paths
  Probe { paths: paths.map(path => Ray.new(site.channel, caution * path.amplitude, path.delay_ns)) }
}

fn Watch.add_post(edit self, site: Site, drives: [Ray], place: Place) {
  probe = cautious_probe(site, @stretch, place)
  for panel, path in probe.paths { @paths[panel].push(path.wave) }
  @received.push(probe.receive(drives))
}

// Lobes are evenly spaced in the sine of the angle, so posts are too. A short stack still needs
// enough to follow its panels' own pattern, and a stack that's taller than real ones gets no more.
fn post_density(site: Site, stretches: [Neighborhood]) -> F64 {
  total_sine = stretches.sum(stretch => {
    (least, greatest) = degrees_spanned(site, stretch)
    greatest.to_radians().sin() - least.to_radians().sin()
  })

  lobes_per_sine = wavelengths_tall(site)
  per_lobe = posts_wanted / (total_sine * lobes_per_sine)
  (per_lobe.clamp(fewest_posts_per_lobe, most_posts_per_lobe) * lobes_per_sine).clamp(100.0, 2000.0)
}

// There's a post where the stretch crosses each step, and on a pair between each two steps. However
// often the stretch passes there, only the furthest place is kept.
fn first_posts(site: Site, stretch: Neighborhood, steps_per_sine: F64) -> List<Place> {
  var furthest = Map<(Int, Bool), Place>()
  for at, place in stretch.places {
    step = step_at(site, steps_per_sine, place)
    keep_further(edit furthest, (step, true), place)
    if at == 0 { continue }

    previous = stretch.places[at - 1]
    previous_step = step_at(site, steps_per_sine, previous)
    for crossed in min(step, previous_step) + 1..=max(step, previous_step) {
      var (above, below) = if step < previous_step { (place, previous) } else { (previous, place) }
      for _ in 0..40 {
        middle = above.toward(below, 0.5)
        if step_at(site, steps_per_sine, middle) < crossed {
          above = middle
        } else {
          below = middle
        }
      }

      keep_further(edit furthest, (crossed, false), below)
    }
  }

  furthest.values()
}

fn step_at(site: Site, steps_per_sine: F64, place: Place) -> Int {
  sine = degrees_down_to(site, place).to_radians().sin()
  (steps_per_sine * sine).floor().to_int() else panic("a sine is from -1 to 1")
}

fn keep_further(edit furthest: Map<(Int, Bool), Place>, key: (Int, Bool), place: Place) {
  edit kept = furthest.get_or_insert(key, place)
  if place.distance_m > kept.distance_m { kept = place }
}
