// How the search keeps an eye on the stretches, since it can't afford to survey every draft.
//
// It watches a few places in each lobe, called posts. A stretch is never stronger than its weakest
// post, but may be weaker between them, so each survey puts a new post on the dip that it finds.
import ./probe { Probe, degrees_down_to, degrees_spanned }
import ./site { Neighborhood, Place, Site }
import ./survey { caution_db }
import ./wave { Band, Ray, Wave, power_ratio }

// A scan's time goes by the number of posts, so long stretches get fewer in each lobe.
const fewest_posts_per_lobe = 6.0
const most_posts_per_lobe = 16.0
const posts_wanted = 4500.0
const suspects_per_stretch = 8

// A costly survey is followed by a long wait, so that surveys take only a part of the search's
// time.
const glances_per_piece = 2

// Each result is a list of the stretches' weakest powers, in order, where a target is 1.
pub type Lookout {
  watches: List<Watch>,
  drives: List<Ray>,  // that the watches' running sums are for
  glances_to_wait: Int = 0,
}

type Watch {
  stretch: Neighborhood,
  paths: List<List<Wave>>,  // from each panel to each post
  received: List<Wave> = [],
  suspects: List<Int> = [],  // the posts that have lately been the weakest
}

pub fn Lookout.new(site: Site) -> Lookout {
  drives = List.filled(site.panel_count(), Ray.zero())
  stretches = site.neighborhoods.filter(neighborhood => neighborhood.is_stretch())
  steps_per_sine = post_density(site, stretches)
  var watches = List<Watch>()
  for stretch in stretches {
    var watch = Watch { stretch, paths: List.filled(drives.size, []) }
    for place in first_posts(site, stretch, steps_per_sine) { watch.add_post(site, drives, place) }
    watches.push(watch)
  }

  Lookout { watches, drives }
}

pub fn Lookout.is_idle(self) -> Bool { @watches.is_empty() }
pub fn Lookout.can_afford_survey(self) -> Bool { not @is_idle() and @glances_to_wait <= 0 }

// Looks at just the suspects, which is enough to rule out most bad drafts.
pub fn Lookout.glance(edit self, drives: [Ray]) -> List<F64> {
  @glances_to_wait -= 1
  changes = changes_between(@drives, drives)
  @watches.map(watch => {
    var weakest = F64.infinity()
    for post in watch.suspects {
      var received = watch.received[post]
      for (panel, change) in changes { received.add_through(change, watch.paths[panel][post]) }
      weakest = min(weakest, received.weakest_power())
    }

    weakest
  })
}

// Looks at every post.
pub fn Lookout.scan(edit self, drives: [Ray]) -> List<F64> {
  changes = changes_between(@drives, drives)
  @drives = copy drives
  var powers = List<F64>()
  for edit watch in @watches {
    for (panel, change) in changes {
      for post, path in watch.paths[panel] { watch.received[post].add_through(change, path) }
    }

    post = watch.received.find_min_by(wave => wave.weakest_power()) else panic("there are posts")
    powers.push(watch.received[post].weakest_power())
    if watch.suspects.has(post) { continue }
    watch.suspects.push(post)
    if watch.suspects.size > suspects_per_stretch { _ = watch.suspects.remove(0) }
  }

  powers
}

// Looks at every place, as the report will.
pub fn Lookout.survey(edit self, site: Site, drives: [Ray]) -> List<F64> {
  var powers = @scan(drives)
  @glances_to_wait = 0
  for at in 0..@watches.size {
    dip = survey.weakest(site, @watches[at].stretch, drives, Band.whole(site.channel), :rough)
    @glances_to_wait += glances_per_piece * dip.pieces_tried
    power = power_ratio(dip.margin_db)
    if power < min(powers[at], 1.0) { @watches[at].add_post(site, drives, dip.place) }
    powers[at] = power
  }

  powers
}

fn changes_between(before: [Ray], after: [Ray]) -> List<(Int, Wave)> {
  var changes = List<(Int, Wave)>()
  for panel, drive in after {
    if drive != before[panel] { changes.push((panel, drive.wave.minus(before[panel].wave))) }
  }

  changes
}

fn Watch.add_post(edit self, site: Site, drives: [Ray], place: Place) {
  // A post errs as low as a survey, so that the two agree on whether it's covered.
  cautious = Wave.delayed(site.channel, power_ratio(-caution_db).sqrt(), 0.0)
  var received = Wave.zero()
  for panel, true_path in Probe.at(site, @stretch, place).paths {
    var path = Wave.zero()
    path.add_through(cautious, true_path.wave)
    @paths[panel].push(path)
    received.add_through(drives[panel].wave, path)
  }

  @received.push(received)
}

// Lobes are evenly spaced in the sine of the angle, so posts are too. A short stack still needs
// enough to follow its panels' own pattern, and a stack that's taller than real ones gets no more.
fn post_density(site: Site, stretches: [Neighborhood]) -> F64 {
  total_sine = stretches.sum(stretch => {
    (least, greatest) = degrees_spanned(site, stretch)
    greatest.to_radians().sin() - least.to_radians().sin()
  })

  lobes_per_sine = site.wavelengths_tall()
  per_lobe = posts_wanted / (total_sine * lobes_per_sine)
  (per_lobe.clamp(fewest_posts_per_lobe, most_posts_per_lobe) * lobes_per_sine).clamp(100.0, 2000.0)
}

// There's a post where the stretch crosses each step, and on a pair between each two steps. However
// often the stretch passes there, only the furthest place is kept.
fn first_posts(site: Site, stretch: Neighborhood, steps_per_sine: F64) -> List<Place> {
  var furthest = Map<(Int, Bool), Place>()
  for at, place in stretch.places {
    step = step_at(site, steps_per_sine, place)
    keep_further(edit furthest, (step, true), place)
    if at == 0 { continue }

    previous = stretch.places[at - 1]
    previous_step = step_at(site, steps_per_sine, previous)
    for crossed in min(step, previous_step) + 1..=max(step, previous_step) {
      var (above, below) = if step < previous_step { (place, previous) } else { (previous, place) }
      for _ in 0..40 {
        middle = above.toward(below, 0.5)
        if step_at(site, steps_per_sine, middle) < crossed {
          above = middle
        } else {
          below = middle
        }
      }

      keep_further(edit furthest, (crossed, false), below)
    }
  }

  furthest.values()
}

fn step_at(site: Site, steps_per_sine: F64, place: Place) -> Int {
  sine = degrees_down_to(site, place).to_radians().sin()
  (steps_per_sine * sine).floor().to_int() else panic("a sine is from -1 to 1")
}

fn keep_further(edit furthest: Map<(Int, Bool), Place>, key: (Int, Bool), place: Place) {
  edit kept = furthest.get_or_insert(key, place)
  if place.distance_m > kept.distance_m { kept = place }
}
