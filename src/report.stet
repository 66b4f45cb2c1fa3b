// The printed design: what to build, and how well it does.
import unicode { format_table }
import ./coverage { Coverage, is_covered, worst_margin_db }
import ./harness { Harness }
import ./probe { degrees_down_to, horizon_degrees, unfilled_drives }
import ./site { Meters, Site }
import ./wave { frequency_labels }
import ./wiring { Output }

pub fn render(site: Site, harness: Harness, coverage: Coverage) -> Text {
  [
    summary(site, coverage),
    divider_table(site, harness),
    cable_table(site, harness),
    margin_table(site, coverage),
    horizon_table(site, coverage),
  ].join("\n")
}

fn summary(site: Site, coverage: Coverage) -> Text {
  verdict = if coverage.is_good(site) { "meets every target" } else { "FALLS SHORT" }
  side = if coverage.keeps_horizon(site) { "within" } else { "OVER" }
  worst_db = coverage.worst_horizon_loss_db()
  """
    The best design found {verdict}.
    Neighborhoods covered: {coverage.covered_count()} of {site.neighborhoods.size}
    Loss at the horizon: {loss_text(worst_db)} dB, {side} the limit of {site.horizon.max_loss_db} dB

    """
}

fn divider_table(site: Site, harness: Harness) -> Text {
  var rows: List<List<Text>> = [["Divider", "Kind", "Fed by", "Outputs' shares"]]
  for at, fitted in harness.wiring.dividers {
    divider = site.dividers[fitted.kind]
    source = if fitted.source is some(output) { output_name(output) } else { "transmitter" }
    rows.push(["D{at + 1}", divider.name, source, divider.shares.map(share => "{share}").join(":")])
  }

  "DIVIDERS\n" + format_table(rows, [])
}

fn output_name(output: Output) -> Text { "D{output.divider + 1} output {output.number + 1}" }

fn cable_table(site: Site, harness: Harness) -> Text {
  signals = harness.signals(site)
  var rows: List<List<Text>> = [["Panel", "Fed by", "Length m", "Steps", "Power %", "Phase °"]]
  for panel, length in harness.lengths {
    lead_cycles = (signals[0].delay_ns - signals[panel].delay_ns) * site.channel.center_mhz / 1000.0
    rows.push([
      "{panel + 1}",
      output_name(harness.wiring.panels[panel]),
      length_text(length, site.cable.step_m),
      "{length.units / site.cable.step_m.units}",
      (100.0 * signals[panel].power).to_fixed(1),
      (360.0 * (lead_cycles - lead_cycles.round())).to_fixed(1),
    ])
  }

  "CABLES, from the top panel down\n"
    + format_table(rows, [:right, :left, :right, :right, :right, :right])
}

// Shows as many decimal places as the step has, which is exact for any whole number of steps.
fn length_text(length: Meters, step: Meters) -> Text {
  unused = step.text().size - step.text().without_trailing_zeros().size
  digits = length.text()
  digits[..digits.size - unused]
}

fn margin_table(site: Site, coverage: Coverage) -> Text {
  unfilled = Coverage.of(site, unfilled_drives(site))
  var heading: List<Text> = ["Neighborhood", "Down °", "Target dBu", "Unfilled"]
  heading += frequency_labels(site.channel)
  heading.push("Covered")

  var rows: List<List<Text>> = [heading]
  for at, neighborhood in site.neighborhoods {
    var row: List<Text> = [
      neighborhood.name,
      degrees_down_to(site, neighborhood.places[0]).to_fixed(2),
      "{site.target_for(neighborhood)}",
      margin_text(worst_margin_db(unfilled.margins_db[at])),
    ]
    row += coverage.margins_db[at].map(margin_text)
    row.push(if is_covered(coverage.margins_db[at]) { "yes" } else { "NO" })
    rows.push(row)
  }

  "MARGINS, in dB above the target\n"
    + format_table(rows, [:left, :right, :right, :right, :right, :right, :right])
}

fn horizon_table(site: Site, coverage: Coverage) -> Text {
  rows = [frequency_labels(site.channel), coverage.horizon_loss_db.map(loss_text)]
  "LOSS AT THE HORIZON, {horizon_degrees(site).to_fixed(2)}° down, in dB\n"
    + format_table(rows, [:right, :right, :right])
}

type Decibels = Decimal(2)

// Margins are rounded down and losses up, so that a near miss is never printed as a pass.
fn margin_text(db: F64) -> Text {
  rounded = Decibels.from_float(db, :floor) else return "{db}"
  if rounded >= 0 { "+{rounded}" } else { "{rounded}" }
}

fn loss_text(db: F64) -> Text {
  rounded = Decibels.from_float(db, :ceiling) else return "{db}"
  "{rounded}"
}
