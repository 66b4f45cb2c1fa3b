// The printed design: what to build, and how well it does.
import unicode { format_table }
import ./band { frequency_labels }
import ./coverage { Coverage, margins_of }
import ./harness { Harness }
import ./levels { least_of_three }
import ./probe { degrees_spanned, horizon_degrees, unfilled_drives }
import ./site { Meters, Neighborhood, Site }
import ./wiring { Output }

pub fn render(site: Site, harness: Harness, coverage: Coverage) -> Text {
  var sections: List<Text> = [
    summary(site, coverage) + missing_delay_line(site, harness),
    divider_table(site, harness),
    cable_table(site, harness),
    margin_table(site, coverage),
  ]

  if coverage.neighborhoods.any(one => one.has_dip()) { sections.push(dip_table(site, coverage)) }
  if site.neighborhoods.any(neighborhood => neighborhood.is_stretch()) {
    sections.push(stretch_table(site, coverage))
  }

  sections.push(horizon_table(site, coverage))
  sections.join("\n")
}

fn summary(site: Site, coverage: Coverage) -> Text {
  verdict = if coverage.is_good(site) { "meets every target" } else { "FALLS SHORT" }
  side = if coverage.keeps_horizon(site) { "within" } else { "OVER" }
  worst = if coverage.has_horizon_dip(site) {
    "{loss_text(coverage.worst_loss_db())} dB at {coverage.horizon.worst_mhz.to_fixed(1)} MHz"
  } else {
    "{loss_text(coverage.greatest_of_three_losses_db())} dB"
  }

  """
    The best design found {verdict}.
    Neighborhoods covered: {coverage.covered_count()} of {site.neighborhoods.size}
    Loss at the horizon: {worst}, {side} the limit of {site.horizon.max_loss_db} dB

    """
}

// The first divider delays every panel alike, so its own delay doesn't matter.
fn missing_delay_line(site: Site, harness: Harness) -> Text {
  var names = List<Text>()
  for kind, divider in site.dividers {
    is_fed_by_another =
      harness.wiring.dividers.any(fitted => fitted.kind == kind and fitted.source is not none)
    if is_fed_by_another and divider.delay_ns is none { names.push(divider.name) }
  }

  if names.is_empty() { return "" }

  // As a table's cell, a name is spelled as it is below, and can't break the line.
  format_table([["No delay_ns given, so taken as 0: {names.join(", ")}"]], [])
}

fn divider_table(site: Site, harness: Harness) -> Text {
  var rows: List<List<Text>> = [["Divider", "Kind", "Fed by", "Outputs' shares"]]
  for at, fitted in harness.wiring.dividers {
    divider = site.dividers[fitted.kind]
    source = if fitted.source is some(output) { output_name(output) } else { "transmitter" }
    rows.push(["D{at + 1}", divider.name, source, divider.shares.map(share => "{share}").join(":")])
  }

  "DIVIDERS\n" + format_table(rows, [])
}

fn output_name(output: Output) -> Text { "D{output.divider + 1} output {output.number + 1}" }

fn cable_table(site: Site, harness: Harness) -> Text {
  signals = harness.signals(site)
  var rows: List<List<Text>> = [["Panel", "Fed by", "Length m", "Steps", "Power %", "Phase °"]]
  if site.keeps_a_cable() { rows[0].push("Cable") }
  for panel, length in harness.lengths {
    lead_cycles = (signals[0].delay_ns - signals[panel].delay_ns) * site.channel.center_mhz / 1000.0
    var row: List<Text> = [
      "{panel + 1}",
      output_name(harness.wiring.panels[panel]),
      length_text(length, site.cable.step_m),
      "{length.units / site.cable.step_m.units}",
      (100.0 * signals[panel].power).to_fixed(1),
      (360.0 * (lead_cycles - lead_cycles.round())).to_fixed(1),
    ]
    if site.keeps_a_cable() {
      row.push(if site.kept_length(panel) is none { "cut" } else { "keep" })
    }

    rows.push(row)
  }

  "CABLES, from the top panel down\n"
    + format_table(rows, [:right, :left, :right, :right, :right, :right, :left])
}

// Shows as many decimal places as the step has, which is exact for any whole number of steps.
fn length_text(length: Meters, step: Meters) -> Text {
  unused = step.text().size - step.text().without_trailing_zeros().size
  digits = length.text()
  digits[..digits.size - unused]
}

fn margin_table(site: Site, coverage: Coverage) -> Text {
  unfilled = unfilled_drives(site)
  var heading: List<Text> = ["Neighborhood", "Down °", "Target dBu", "Unfilled"]
  heading += frequency_labels(site.channel)
  heading.push("Covered")

  var rows: List<List<Text>> = [heading]
  for at, neighborhood in site.neighborhoods {
    var row: List<Text> = [
      neighborhood.name,
      angle_text(site, neighborhood),
      "{site.target_for(neighborhood)}",
      margin_cell(neighborhood, least_of_three(margins_of(site, neighborhood, unfilled))),
    ]
    reception = coverage.neighborhoods[at]
    row += reception.margins.db.map(db => margin_cell(neighborhood, db))
    row.push(if reception.is_covered() { "yes" } else { "NO" })
    rows.push(row)
  }

  "MARGINS, in dB above the target\n"
    + format_table(rows, [:left, :right, :right, :right, :right, :right, :right])
}

fn angle_text(site: Site, neighborhood: Neighborhood) -> Text {
  (least, greatest) = degrees_spanned(site, neighborhood)
  if not neighborhood.is_stretch() { return least.to_fixed(2) }
  "{least.to_fixed(2)}..{greatest.to_fixed(2)}"
}

fn margin_cell(neighborhood: Neighborhood, db: F64) -> Text {
  if neighborhood.is_stretch() and db < -40.0 { "<-40" } else { margin_text(db) }
}

fn dip_table(site: Site, coverage: Coverage) -> Text {
  var rows: List<List<Text>> = [["Neighborhood", "MHz", "Margin"]]
  for at, neighborhood in site.neighborhoods {
    reception = coverage.neighborhoods[at]
    if not reception.has_dip() { continue }
    rows.push([
      neighborhood.name,
      reception.margins.worst_mhz.to_fixed(1),
      margin_cell(neighborhood, reception.margins.worst_db),
    ])
  }

  "DIPS INSIDE THE CHANNEL\n" + format_table(rows, [:left, :right, :right])
}

fn stretch_table(site: Site, coverage: Coverage) -> Text {
  var rows: List<List<Text>> = [["Neighborhood", "Distance m", "Height m", "Short %"]]
  for at, neighborhood in site.neighborhoods {
    weakness = coverage.neighborhoods[at].weakness else continue
    rows.push([
      neighborhood.name,
      meters_text(weakness.weakest.distance_m),
      meters_text(weakness.weakest.height_m),
      "{weakness.short_percent}",
    ])
  }

  "STRETCHES, at their weakest\n" + format_table(rows, [:left, :right, :right, :right])
}

fn meters_text(meters: F64) -> Text {
  "{meters.round().to_int() else panic("a site's ranges keep this small")}"
}

fn horizon_table(site: Site, coverage: Coverage) -> Text {
  rows = [frequency_labels(site.channel), coverage.losses_db().map(loss_text)]
  "LOSS AT THE HORIZON, {horizon_degrees(site).to_fixed(2)}° down, in dB\n"
    + format_table(rows, [:right, :right, :right])
}

type Decibels = Decimal(2)

// Margins are rounded down and losses up, so that a near miss is never printed as a pass.
fn margin_text(db: F64) -> Text {
  rounded = Decibels.from_float(db, :floor) else return "{db}"
  if rounded >= 0 { "+{rounded}" } else { "{rounded}" }
}

fn loss_text(db: F64) -> Text {
  rounded = Decibels.from_float(db, :ceiling) else return "{db}"
  "{rounded}"
}
