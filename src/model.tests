// A plain model of an engineer who builds what a report says, and then measures it. It reads only
// the site's fields and the printed text, and shares no calculation with the program.
import math { pi }
import ./site { Length, Meters, Place, Site }

const light_m_per_s = 299_792_458.0
const earth_diameter_m = 12_742_000.0 / 0.75  // as radio waves see it

// The cells of the table under a title, without its heading.
pub fn table_rows(report: Str, title: Str) -> List<List<Text>> {
  copy table_cells(report, title)[1..]
}

pub fn table_heading(report: Str, title: Str) -> List<Text> { table_cells(report, title)[0] }

fn table_cells(report: Str, title: Str) -> List<List<Text>> {
  section = report.split_text("\n\n").first_where(part => part.starts_with(title))
    else panic("no such table")
  var rows = List<List<Text>>()
  for line in section.lines()[1..] {
    var cells = List<Text>()
    for cell in line.split_text("  ") {
      if not cell.is_blank() { cells.push(cell.trim()) }
    }

    rows.push(cells)
  }

  rows
}

pub fn number(cell: Str) -> F64 { cell.to_float() else panic("not a number") }

pub fn frequencies(site: Site) -> List<F64> {
  [-0.5, 0.0, 0.5].map(part => site.channel.center_mhz + part * site.channel.width_mhz)
}

pub fn kept_m(site: Site) -> List<Length?> {
  site.antenna.keep_m else List.filled(site.antenna.reach_m.size, none)
}

pub data Feed { watts: F64, seconds: F64 }

// Panics if the report can't be built as it stands.
pub fn build(site: Site, report: Str) -> List<Feed> {
  var free = Map<Text, Feed>()
  free["transmitter"] = Feed { watts: site.power_kw * 1000.0, seconds: 0.0 }
  fitted = table_rows(report, "DIVIDERS")
  for row in fitted {
    divider = site.dividers.first_where(kind => kind.name == row[1]) else panic("no such divider")
    if fitted.count(other => other[1] == row[1]) > divider.count { panic("out of stock") }
    input = free.swap_remove(row[2]) else panic("a divider's source is missing or taken")
    for at, share in divider.shares {
      free["{row[0]} output {at + 1}"] = Feed {
        watts: input.watts * share / divider.shares.sum() / from_db(divider.loss_db),
        seconds: input.seconds + (divider.delay_ns else 0.0) * 1e-9,
      }
    }
  }

  var feeds = List<Feed>()
  for panel, row in table_rows(report, "CABLES") {
    input = free.swap_remove(row[1]) else panic("a panel's source is missing or taken")
    length = Meters.read(row[2]) else panic("not a length")
    steps = row[3].to_int() else panic("not whole steps")
    if length.units != steps * site.cable.step_m.units { panic("the steps aren't the length") }
    if length < site.antenna.reach_m[panel] { panic("a cable doesn't reach") }
    if kept_m(site)[panel] is some(kept) and length != kept { panic("a kept cable is changed") }
    feeds.push(Feed {
      watts: input.watts / from_db(site.cable.loss_db_per_100m * number(row[2]) / 100.0),
      seconds: input.seconds + number(row[2]) / site.cable.velocity_factor / light_m_per_s,
    })
  }

  if not free.is_empty() { panic("an output is left open") }
  if feeds.size != site.antenna.reach_m.size { panic("a panel isn't fed") }
  feeds
}

// Each panel gets an equal part of the power, later by as much as it's nearer to the horizon.
pub fn perfect_feeds(site: Site) -> List<Feed> {
  count = site.antenna.reach_m.size
  nearer_m = site.antenna.spacing_m * horizon_degrees(site).to_radians().sin()
  List.filled_by(count, panel => Feed {
    watts: site.power_kw * 1000.0 / F64(count),
    seconds: F64(panel) * nearer_m / light_m_per_s,
  })
}

// By default, this is the angle down to the place where a ray grazes level ground.
pub fn horizon_degrees(site: Site) -> F64 {
  distance_m = (earth_diameter_m * site.antenna.height_m).sqrt()
  grazed = Place { distance_m, height_m: 0.0 }
  site.horizon.degrees_below else degrees_down(site, grazed)
}

pub fn degrees_down(site: Site, place: Place) -> F64 {
  ((site.antenna.height_m - ground_m(place)) / place.distance_m).atan().to_degrees()
}

fn ground_m(place: Place) -> F64 {
  place.height_m - place.distance_m * place.distance_m / earth_diameter_m
}

// The place at that part of the way from one to the other.
pub fn between(from: Place, to: Place, part: F64) -> Place {
  Place {
    distance_m: (1.0 - part) * from.distance_m + part * to.distance_m,
    height_m: (1.0 - part) * from.height_m + part * to.height_m,
  }
}

pub fn field_dbu(site: Site, feeds: [Feed], place: Place, mhz: F64) -> F64 {
  sum_db(rays_to(site, feeds, place), mhz)
}

// Each is an amplitude in microvolts per meter, and a delay.
fn rays_to(site: Site, feeds: [Feed], place: Place) -> List<(F64, F64)> {
  var rays = List<(F64, F64)>()
  for panel, feed in feeds {
    top_m = site.antenna.height_m + site.antenna.spacing_m * F64(feeds.size - 1) / 2.0
    above_m = top_m - site.antenna.spacing_m * F64(panel) - ground_m(place)
    path_m = (above_m * above_m + place.distance_m * place.distance_m).sqrt()
    volts = (30.0 * 1.64 * from_db(site.antenna.panel_gain_dbd) * feed.watts).sqrt() / path_m
    relative = panel_field(site, (above_m / path_m).asin().to_degrees())
    rays.push((1e6 * volts * relative, feed.seconds + path_m / light_m_per_s))
  }

  rays
}

// Far away, for panels that radiate equally at every angle, and compared with a perfect feed.
pub fn array_db(site: Site, feeds: [Feed], degrees: F64, mhz: F64) -> F64 {
  sum_db(rays_toward(site, feeds, degrees), mhz)
}

// The most that's lost at the horizon, anywhere in the channel.
pub fn worst_loss_db(site: Site, feeds: [Feed]) -> F64 {
  -least_db(site, rays_toward(site, feeds, horizon_degrees(site)))
}

fn rays_toward(site: Site, feeds: [Feed], degrees: F64) -> List<(F64, F64)> {
  perfect_watts = F64(feeds.size) * site.power_kw * 1000.0
  var rays = List<(F64, F64)>()
  for panel, feed in feeds {
    nearer_m = F64(panel) * site.antenna.spacing_m * degrees.to_radians().sin()
    rays.push(((feed.watts / perfect_watts).sqrt(), feed.seconds - nearer_m / light_m_per_s))
  }

  rays
}

pub fn panel_field(site: Site, degrees: F64) -> F64 {
  points = site.antenna.panel_pattern
  listed = if degrees < points[0].0 { -degrees } else { degrees }
  var at = 1
  while points[at].0 < listed { at += 1 }
  weight = (points[at].0 - listed) / (points[at].0 - points[at - 1].0)
  weight * points[at - 1].1 + (1.0 - weight) * points[at].1
}

// Adds rays, each an amplitude and a delay.
fn sum_db(rays: [(F64, F64)], mhz: F64) -> F64 {
  var along = 0.0, across = 0.0
  for (amplitude, seconds) in rays {
    radians = 2.0 * pi * mhz * 1e6 * (seconds - rays[0].1)
    along += amplitude * radians.cos()
    across += amplitude * radians.sin()
  }

  10.0 * (along * along + across * across).log10()
}

// Tunes across the channel, in steps that are a small part of the quickest ripple that these rays
// can make.
fn least_db(site: Site, rays: [(F64, F64)]) -> F64 {
  [low, _, high] = frequencies(site) else panic("there are three")
  delays = rays.map(ray => ray.1).sorted()
  ripples = (delays[delays.size - 1] - delays[0]) * (high - low) * 1e6
  steps = 4 + ((16.0 * ripples).to_int() else panic("finite"))
  least_between(low, high, steps, mhz => sum_db(rays, mhz))
}

// Tunes in that many steps, and then to the bottom of each trough.
pub fn least_between(low: F64, high: F64, steps: Int, level_db: fn(F64) -> F64) -> F64 {
  step_mhz = (high - low) / F64(steps)
  levels = List.filled_by(steps + 1, at => level_db(low + F64(at) * step_mhz))

  var lowest = F64.infinity()
  for at, level in levels {
    if levels[max(at - 1, 0)] < level or levels[min(at + 1, steps)] < level { continue }
    var mhz = low + F64(at) * step_mhz, bottom = level, nudge = step_mhz
    for _ in 0..22 {
      nudge /= 2.0
      for next in [mhz - nudge, mhz + nudge] {
        if next < low or next > high { continue }
        there = level_db(next)
        if there < bottom { (mhz, bottom) = (next, there) }
      }
    }

    lowest = min(lowest, bottom)
  }

  lowest
}

fn from_db(db: F64) -> F64 { F64(10).pow(db / 10.0) }

// The program takes a dipole's field as 136.92 dBu, which is higher than the model's by this much.
pub fn dipole_rounding_db() -> F64 { 136.92 - 120.0 - 10.0 * F64(30.0 * 1.64).log10() }

// A place, with its field at each of the three frequencies, and its least in the whole channel.
pub data Reading { place: Place, dbu: List<F64>, worst_dbu: F64 }

// Walks a stretch with a meter, and gives the readings in order. It takes at least `steps` along
// each line, and shorter ones near the antenna. It also stops wherever a panel sees it at a corner
// of the pattern, since a notch may be far narrower than a step, and at the bottom of each trough.
pub fn walk(site: Site, feeds: [Feed], places: [Place], steps: Int) -> List<Reading> {
  var readings = List<Reading>()
  antenna = Place { distance_m: 0.0, height_m: site.antenna.height_m }
  for leg in 1..places.size {
    (from, to) = (places[leg - 1], places[leg])
    var stops: List<Place> = [from], here = from, part = 0.0
    while part < 1.0 {
      part = min(part + min(apart_m(antenna, here) / apart_m(from, to), 1.0) / F64(steps), 1.0)
      next = between(from, to, part)
      turns = corners(site, here, next).sorted_by(corner => apart_m(here, corner))
      for stop in turns + [next] {
        // The field changes quickly between corners, and may fall again just beside one.
        if not turns.is_empty() {
          stops += [0.001, 0.1, 0.3, 0.5, 0.7, 0.9, 0.999].map(
            nearby => between(here, stop, nearby)
          )
        }

        stops.push(stop)
        here = stop
      }
    }

    taken = stops.map(stop => read_meter(site, feeds, stop))
    readings += (taken + bottoms(site, feeds, taken)).sorted_by(one => apart_m(from, one.place))
  }

  readings
}

pub fn apart_m(a: Place, b: Place) -> F64 {
  (a.distance_m - b.distance_m).hypot(a.height_m - b.height_m)
}

// The bottom of each trough, at each of the three frequencies and in the whole channel.
fn bottoms(site: Site, feeds: [Feed], readings: [Reading]) -> List<Reading> {
  var places =
    bottoms_of(readings, one => one.worst_dbu, place => least_db(site, rays_to(site, feeds, place)))
  for i, mhz in frequencies(site) {
    places += bottoms_of(readings, one => one.dbu[i], place => field_dbu(site, feeds, place, mhz))
  }

  places.map(place => read_meter(site, feeds, place))
}

// Searches the steps on both sides of each reading that's lower than those beside it.
fn bottoms_of(
  readings: [Reading],
  level: fn(Reading) -> F64,
  measure: fn(Place) -> F64,
) -> List<Place> {
  var found = List<Place>()
  for at, reading in readings {
    beside = [readings[max(at - 1, 0)], readings[min(at + 1, readings.size - 1)]]
    if beside.any(other => level(other) < level(reading)) { continue }
    for other in beside.filter(other => level(other) > level(reading)) {
      var near = reading.place, far = other.place
      for _ in 0..40 {
        (a, b) = (between(near, far, 0.4), between(near, far, 0.6))
        if measure(a) < measure(b) { far = b } else { near = a }
      }

      found.push(near)
    }
  }

  found
}

pub fn read_meter(site: Site, feeds: [Feed], place: Place) -> Reading {
  rays = rays_to(site, feeds, place)
  Reading {
    place,
    dbu: frequencies(site).map(mhz => sum_db(rays, mhz)),
    worst_dbu: least_db(site, rays),
  }
}

pub fn least(readings: [Reading], level: fn(Reading) -> F64) -> F64 {
  readings.map(level).min() else panic("a walk has readings")
}

pub fn Reading.least_of_three(self) -> F64 { min(min(@dbu[0], @dbu[1]), @dbu[2]) }

fn corners(site: Site, from: Place, to: Place) -> List<Place> {
  var found = List<Place>()
  points = site.antenna.panel_pattern
  for panel in 0..site.panel_count() {
    raised_m = site.antenna.spacing_m * (F64(site.panel_count() - 1) / 2.0 - F64(panel))
    (first, last) = (seen_at(site, raised_m, from), seen_at(site, raised_m, to))
    for (listed, _) in points {
      for degrees in [F64(listed), -listed] {
        if (first < degrees) == (last < degrees) { continue }
        var near = from, far = to
        for _ in 0..60 {
          middle = between(near, far, 0.5)
          is_before = (seen_at(site, raised_m, middle) < degrees) == (first < degrees)
          if is_before { near = middle } else { far = middle }
        }

        found.push(near)
      }
    }
  }

  found
}

fn seen_at(site: Site, raised_m: F64, place: Place) -> F64 {
  degrees_down(site, Place { ..place, height_m: place.height_m - raised_m })
}

// The least and the most that can be under a level at some frequency, in percent of the walk.
pub fn percent_under(readings: [Reading], dbu: F64) -> (F64, F64) {
  var total_m = 0.0, surely_m = 0.0, maybe_m = 0.0
  for at in 1..readings.size {
    step_m = apart_m(readings[at - 1].place, readings[at].place)
    ends_under = readings[at - 1..at + 1].count(reading => reading.worst_dbu < dbu)
    total_m += step_m
    if ends_under == 2 { surely_m += step_m }
    if ends_under >= 1 { maybe_m += step_m }
  }

  (100.0 * surely_m / total_m, 100.0 * maybe_m / total_m)
}
