// How the panels' waves travel to a place or in a direction, and add up there.
import ./band { Band }
import ./curve { Curve }
import ./site { Antenna, Neighborhood, Place, Site }
import ./sweep { Arrival, Sweep, Swept }
import ./wave { Ray, Wave, light_m_per_ns, power_ratio }

// The air bends radio waves as if the earth were a third larger than it is.
const earth_radius_m = 6_371_000.0 * 4.0 / 3.0

// The field 1 m from a half-wave dipole that radiates 1 W, which is sqrt(30 * 1.64) V/m.
const dipole_dbu = 136.92

// A place or a direction, as the path to it from each panel.
pub data Probe { paths: List<Ray> }

// `drives` has the wave that goes into each panel, where the transmitter's whole power is 1.
pub fn Probe.receive(self, drives: [Ray]) -> Wave {
  require drives.size == @paths.size

  var total = Wave.zero()
  for panel, path in @paths { total.add_through(drives[panel].wave, path.wave) }
  total
}

// The same at every frequency in the channel, and not just three.
pub fn Probe.weakest(self, site: Site, drives: [Ray]) -> Swept {
  require drives.size == @paths.size

  claim any Sweep.weakest(_, band) returned swept {
    identical(band, Band.whole(site.channel)) and identical(result, swept)
  }

  arrivals = List.filled_by(drives.size, panel => arrival(drives[panel], @paths[panel]))
  Sweep.new(arrivals, arrivals, 0.0).weakest(Band.whole(site.channel))
}

pub fn arrival(drive: Ray, path: Ray) -> Arrival {
  Arrival { amplitude: drive.amplitude * path.amplitude, delay_ns: drive.delay_ns + path.delay_ns }
}

// A place, scaled so that 0 dB is its neighborhood's target. Each panel has its own distance and
// angle, because the rays from a tall stack aren't yet parallel at the nearest houses.
pub fn Probe.at(site: Site, neighborhood: Neighborhood, place: Place) -> Probe {
  strength = field_at_1_m(site, neighborhood)
  paths = List.filled_by(site.panel_count(), panel => {
    drop = drop_m(site, place) + offset_m(site, panel)
    range = drop.hypot(place.distance_m)
    field = panel_field(site.antenna, drop.atan2(place.distance_m).to_degrees())
    Ray.new(site.channel, strength * field / range, range / light_m_per_ns)
  })

  Probe { paths }
}

// What one panel would give at its peak with all the power, where the neighborhood's target is 1.
pub fn field_at_1_m(site: Site, neighborhood: Neighborhood) -> F64 {
  gain_db = dipole_dbu + site.antenna.panel_gain_dbd - site.target_for(neighborhood)
  (site.power_kw * 1000.0 * power_ratio(gain_db)).sqrt()
}

// A direction, scaled so that 0 dB is the peak of a stack that's fed evenly and without loss.
pub fn Probe.toward(site: Site, degrees_below: F64) -> Probe {
  far_away(site, degrees_below, panel_field(site.antenna, degrees_below))
}

// The horizon, scaled so that 0 dB is the most that any feed could send there. The panel's own
// pattern is the same for every feed, so it's left out.
pub fn Probe.horizon(site: Site) -> Probe { far_away(site, horizon_degrees(site), 1.0) }

fn far_away(site: Site, degrees_below: F64, field: F64) -> Probe {
  amplitude = field / F64(site.panel_count()).sqrt()
  paths = List.filled_by(site.panel_count(), panel => {
    Ray.new(site.channel, amplitude, lag_ns(site, panel, degrees_below))
  })

  Probe { paths }
}

// The feed that sends the most to the horizon, and fills no null: even, lossless and in phase
// there.
pub fn unfilled_drives(site: Site) -> List<Ray> {
  amplitude = 1.0 / F64(site.panel_count()).sqrt()
  List.filled_by(site.panel_count(), panel => {
    Ray.new(site.channel, amplitude, -lag_ns(site, panel, horizon_degrees(site)))
  })
}

// How much later a panel's wave arrives, far away, than one from the middle of the stack.
pub fn lag_ns(site: Site, panel: Int, degrees_below: F64) -> F64 {
  offset_m(site, panel) * degrees_below.to_radians().sin() / light_m_per_ns
}

// Unless the site says otherwise, this is the radio horizon over level ground.
pub fn horizon_degrees(site: Site) -> F64 {
  if site.horizon.degrees_below is some(given) { return given }
  (2.0 * site.antenna.height_m / earth_radius_m).sqrt().atan().to_degrees()
}

// The angle below the horizontal at which the middle of the stack sees a place.
pub fn degrees_down_to(site: Site, place: Place) -> F64 {
  drop_m(site, place).atan2(place.distance_m).to_degrees()
}

// The least and the greatest of those angles, among the places that a neighborhood lists.
pub fn degrees_spanned(site: Site, neighborhood: Neighborhood) -> (F64, F64) {
  angles = neighborhood.places.map(place => degrees_down_to(site, place)).sorted()
  (angles[0], angles[angles.size - 1])
}

// How far a place is below the middle of the stack, counting the earth's curve.
fn drop_m(site: Site, place: Place) -> F64 {
  site.antenna.height_m - place.height_m + place.distance_m.powi(2) / (2.0 * earth_radius_m)
}

// The same, all along the straight line between two places. Only the earth's curve bends it.
pub fn drop_along(site: Site, from: Place, to: Place) -> Curve {
  sag = (to.distance_m - from.distance_m).powi(2) / (8.0 * earth_radius_m)
  Curve { from: drop_m(site, from), to: drop_m(site, to), sag }
}

// How far a panel is above the middle of the stack.
pub fn offset_m(site: Site, panel: Int) -> F64 {
  (F64(site.panel_count() - 1) / 2.0 - F64(panel)) * site.antenna.spacing_m
}

// From the top panel's center to the bottom one's, at the channel's center.
pub fn wavelengths_tall(site: Site) -> F64 {
  site.antenna.spacing_m * F64(site.panel_count() - 1) * site.channel.center_mhz
    / (1000.0 * light_m_per_ns)
}

// One panel's relative field, on a straight line between the two nearest points of its pattern.
fn panel_field(antenna: Antenna, degrees_below: F64) -> F64 {
  points = antenna.panel_pattern
  degrees = if points[0].0 == 0.0 { degrees_below.abs() } else { degrees_below }
  segment = points[1..points.size - 1].partition_point(point => point.0 < degrees)
  (from, from_field) = points[segment]
  (to, to_field) = points[segment + 1]
  from_field + (to_field - from_field) * ((degrees - from) / (to - from))
}

// The same, over a range of angles. It allows for each corner of the pattern among them, however
// close together they are.
pub fn panel_field_along(antenna: Antenna, degrees: Curve) -> Curve {
  (low, high) = (max(degrees.low(), -90.0), min(degrees.high(), 90.0))
  low_field = panel_field(antenna, low)
  rise = panel_field(antenna, high) - low_field

  // How far the corners are above and below the straight line from `low` to `high`.
  var above = 0.0, below = 0.0
  points = antenna.panel_pattern
  for mirror in [1.0, -1.0] {
    if mirror < 0.0 and points[0].0 != 0.0 { break }
    (start, end) = if mirror > 0.0 { (low, high) } else { (-high, -low) }
    for (angle, field) in points[points.partition_point(point => point.0 <= start)..] {
      if angle >= end { break }
      off_line = field - low_field - rise * ((mirror * angle - low) / (high - low))
      (above, below) = (max(above, off_line), max(below, -off_line))
    }
  }

  stray = if high > low { rise.abs() * (degrees.sag / (high - low)) } else { 0.0 }
  Curve {
    from: panel_field(antenna, degrees.from),
    to: panel_field(antenna, degrees.to),
    sag: above + below + stray,
  }
}
