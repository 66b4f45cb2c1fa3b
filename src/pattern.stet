// The vertical pattern, as a table with a bar for each angle.
import unicode { format_table }
import ./band { frequency_labels }
import ./probe { Probe, degrees_spanned, horizon_degrees, unfilled_drives }
import ./site { Site }
import ./wave { Ray, light_m_per_ns }

const bar_range_db = 40     // A bar has one character for each 2 dB above this floor.
const border_degrees = 3.0  // This much is shown beyond the outermost landmarks.
const min_rows_per_lobe = 6.0

pub fn render(site: Site, drives: [Ray], shows_every_angle: Bool) -> Text {
  step = step_degrees(site)
  marks = landmarks(site)
  border = if shows_every_angle { 180.0 } else { border_degrees }
  first = row_at(max(marks[0].least - border, -90.0), step)
  greatest = marks.map(mark => mark.greatest).max() else panic("the horizon is a landmark")
  last = row_at(min(greatest + border, 90.0), step)

  var heading: List<Text> = ["Down °", "Unfilled"]
  heading += frequency_labels(site.channel)

  unfilled = unfilled_drives(site)
  var rows: List<List<Text>> = [heading]
  for at in first..=last {
    degrees = F64(at) * step
    direction = Probe.toward(site, degrees)
    levels = direction.receive(drives).levels_db()
    unfilled_level = direction.receive(unfilled).levels_db()[1]

    var row: List<Text> = [degrees.to_fixed(2), unfilled_level.to_fixed(1)]
    row += levels.map(level => level.to_fixed(1))
    row.push(bar(levels[1]))
    names = marks.filter(mark => mark.is_on_row(at, step)).map(mark => mark.name)
    if not names.is_empty() { row.push("< " + names.join(", ")) }
    rows.push(row)
  }

  "VERTICAL PATTERN, in dB from a perfect feed's peak\n"
    + format_table(rows, [:right, :right, :right, :right, :right])
}

// Only a stretch's least and greatest angles differ.
data Landmark { name: Text, least: F64, greatest: F64 }

fn Landmark.is_on_row(self, at: Int, step: F64) -> Bool {
  row_at(@least, step) <= at <= row_at(@greatest, step)
}

// The horizon and the neighborhoods, from the highest down.
fn landmarks(site: Site) -> List<Landmark> {
  horizon = horizon_degrees(site)
  var marks: List<Landmark> = [Landmark { name: "horizon", least: horizon, greatest: horizon }]
  for neighborhood in site.neighborhoods {
    (least, greatest) = degrees_spanned(site, neighborhood)
    marks.push(Landmark { name: neighborhood.name, least, greatest })
  }

  marks.sorted_by(mark => mark.least)
}

fn row_at(degrees: F64, step: F64) -> Int {
  (degrees / step).round().to_int() else panic("angles are within 90 degrees")
}

// A taller stack has narrower lobes, and needs finer steps to show the nulls between them.
fn step_degrees(site: Site) -> F64 {
  wavelength_m = 1000.0 * light_m_per_ns / site.channel.center_mhz
  lobe_degrees = (wavelength_m / (F64(site.panel_count()) * site.antenna.spacing_m)).to_degrees()
  [1.0, 0.5, 0.25, 0.1].first_where(step => step * min_rows_per_lobe <= lobe_degrees) else 0.05
}

fn bar(level_db: F64) -> Text {
  "#".repeat((level_db.round().to_int_clamped(-bar_range_db, 0) + bar_range_db) / 2)
}
