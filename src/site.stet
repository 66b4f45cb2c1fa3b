// What the engineer enters. site_file.stet reads it, and checks what these types can't.
//
// The ranges are far wider than any real station needs. They keep every later sum finite.
import json { Json }
import ./names { as_printed, looks_blank }

// Cable lengths are exact, so that no rounding can leave a cable short.
pub type Meters = Decimal(6)
pub type Length = Meters where 0 < it <= 10_000, "must be above 0 and at most 10000"

type Positive = F64 where 0.000001 <= it <= 1_000_000.0, "must be 0.000001 to 1000000"
type Height = F64 where -100_000.0 <= it <= 100_000.0, "must be -100000 to 100000"
type Level = F64 where -300.0 <= it <= 300.0, "must be -300 to 300"
type Loss = F64 where 0.0 <= it <= 300.0, "must be 0 to 300"
type Delay = F64 where 0.0 <= it <= 1_000_000.0, "must be 0 to 1000000"
type Degrees = F64 where -90.0 <= it <= 90.0, "must be -90 to 90"
type RelativeField = F64 where 0.0 <= it <= 1.0, "must be 0 to 1"
type VelocityFactor = F64 where 0.01 <= it <= 1.0, "must be 0.01 to 1"
type Name = Text where not looks_blank(it), "can't be blank"
type Reaches = List<Length> where it.size >= 2, "must list at least two panels"
type Shares = List<Positive> where it.size >= 2, "must list at least two outputs"

// Pairs of an angle below the horizontal and the field there. One that starts at 0 is symmetric.
type PanelPattern = List<(Degrees, RelativeField)>
  where spans_every_angle(it), "must have angles that rise from 0 or -90 to 90"

fn spans_every_angle(points: [(Degrees, RelativeField)]) -> Bool {
  if points.size < 2 { return false }
  for i in 1..points.size {
    if points[i - 1].0 >= points[i].0 { return false }
  }

  (points[0].0 == 0.0 or points[0].0 == -90.0) and points[points.size - 1].0 == 90.0
}

pub data Channel { center_mhz: Positive, width_mhz: Positive }
  where width_mhz < center_mhz, "width_mhz must be less than center_mhz"

// Panels are numbered from the top. All heights are measured from the tower's base.
pub data Antenna {
  height_m: Positive,  // of the middle of the stack
  spacing_m: Positive,
  panel_gain_dbd: Level,
  panel_pattern: PanelPattern,
  reach_m: Reaches,               // the shortest run from the dividers to each panel
  keep_m: List<Length?>? = none,  // the cable that stays on each panel, or none for a new one
} where spacing_m * F64(reach_m.size - 1) < 2.0 * height_m, "the lowest panel is underground"

// One kind of power divider.
pub data Divider {
  name: Name,
  shares: Shares,   // the outputs' powers, relative to each other
  count: Size = 1,  // how many are in stock
  loss_db: Loss = 0.0,
  delay_ns: Delay? = none,
}

pub Divider is Json { null_is_none = false }

// The report says where a design depends on a delay that wasn't given.
pub fn Divider.assumed_delay_ns(self) -> F64 { @delay_ns else 0.0 }

pub data Cable { velocity_factor: VelocityFactor, loss_db_per_100m: Loss, step_m: Length }
pub data Horizon { max_loss_db: Loss, degrees_below: Degrees? = none }

pub data Place { distance_m: F64, height_m: F64 }
type Places = List<Place> where it.size >= 1

// A point has one place. A stretch has more, and is all that's on the lines from each to the next.
pub data Neighborhood { name: Name, places: Places, target_dbu: Level? = none }

pub fn Neighborhood.is_stretch(self) -> Bool { @places.size > 1 }

type Pairs = List<(Positive, Height)> where it.size >= 2, "must list at least two pairs"

// A neighborhood as it's written in the site's file. Only its target may be null.
pub data Entry {
  name: Name,
  distance_m: Positive? = none,
  height_m: Height? = none,
  stretch: Pairs? = none,
  target_dbu: Level?? = none,
}

pub Entry is Json { null_is_none = false }

pub Neighborhood is StandIn {
  rejection = "must have distance_m and height_m, or else a stretch and neither of those"

  fn stand_in(self) -> Entry {
    entry = Entry { name: @name, target_dbu: some(@target_dbu) }
    pairs = @places.map(place => (Positive(place.distance_m), Height(place.height_m)))
    if @is_stretch() { return Entry { ..entry, stretch: pairs } }
    Entry { ..entry, distance_m: pairs[0].0, height_m: pairs[0].1 }
  }

  fn from_stand_in(take entry: Entry) -> Neighborhood? {
    places: List<Place> = match (entry.distance_m, entry.height_m, entry.stretch) {
      (some(distance_m), some(height_m), none) => [Place { distance_m, height_m }]
      (none, none, some(pairs)) => pairs.map(pair => Place { distance_m: pair.0, height_m: pair.1 })
      else => return none
    }

    Neighborhood { name: entry.name, places, target_dbu: entry.target_dbu else none }
  }
}

pub data Site {
  channel: Channel,
  power_kw: Positive,  // going into the first divider
  antenna: Antenna,
  dividers: Dividers,
  cable: Cable,
  horizon: Horizon,
  target_dbu: Level,
  neighborhoods: List<Neighborhood>,
}

// The report says which divider to fit by its name alone.
type Dividers = List<Divider> where has_distinct_names(it), "must have different names"

fn has_distinct_names(dividers: [Divider]) -> Bool {
  names = dividers.map(divider => as_printed(divider.name))
  names.all(name => names.count(other => other == name) == 1)
}

Site is Json

// A kept cable can't be recut, so it has to obey the rules for every cable as it is.
pub spec fn kept_cables_fit(site: Site) -> Bool {
  entries = site.antenna.keep_m else return true
  entries.size == site.antenna.reach_m.size and every panel, entry in entries {
    if entry is some(length) {
      length >= site.antenna.reach_m[panel] and length.units % site.cable.step_m.units == 0
    }
  }
}

pub fn Site.panel_count(self) -> Size { @antenna.reach_m.size }

pub fn Site.kept_length(self, panel: Int) -> Length? { (try @antenna.keep_m)[panel] }

pub fn Site.keeps_a_cable(self) -> Bool {
  @antenna.keep_m is some(entries) and entries.any(entry => entry is not none)
}

pub fn Site.keeps_every_cable(self) -> Bool {
  @antenna.keep_m is some(entries) and entries.all(entry => entry is not none)
}

pub fn Site.points(self) -> List<Neighborhood> {
  @neighborhoods.filter(one => not one.is_stretch())
}

pub fn Site.stretches(self) -> List<Neighborhood> { @neighborhoods.filter(one => one.is_stretch()) }

pub fn Site.target_for(self, neighborhood: Neighborhood) -> F64 {
  neighborhood.target_dbu else @target_dbu
}

pub fn Place.toward(self, other: Place, part: F64) -> Place {
  Place {
    distance_m: @distance_m + part * (other.distance_m - @distance_m),
    height_m: @height_m + part * (other.height_m - @height_m),
  }
}
