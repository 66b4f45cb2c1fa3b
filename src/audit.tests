// Compares every figure that's printed with what the model measures, once it has built the design.
import ./model { Feed, number, table_heading, table_rows }
import ./site { Neighborhood, Place, Site }

pub fn check_report(site: Site, report: Str) {
  feeds = model.build(site, report)
  check_headings(site, report)
  check_dividers(site, report)
  check_cables(site, feeds, report)
  check_margin_table(site, report)
  check_dip_table(site, report)
  check_stretch_table(site, report)
  check_neighborhoods(site, feeds, report)
  check_horizon(site, feeds, report)
  check_summary(site, feeds, report)
}

// The other checks read each figure by its position, as the engineer does by these.
fn check_headings(site: Site, report: Str) {
  expect table_heading(report, "DIVIDERS").join("|") == "Divider|Kind|Fed by|Outputs' shares"
  last = if keeps_any(site) { "|Cable" } else { "" }
  expect table_heading(report, "CABLES").join("|")
    == "Panel|Fed by|Length m|Steps|Power %|Phase °{last}"
  expect table_heading(report, "MARGINS").join("|")
    == "Neighborhood|Down °|Target dBu|Unfilled|{frequency_heading(site)}|Covered"
  expect table_heading(report, "LOSS").join("|") == frequency_heading(site)
}

fn keeps_any(site: Site) -> Bool { model.kept_m(site).any(entry => entry is not none) }

fn frequency_heading(site: Site) -> Text {
  model.frequencies(site).map(mhz => "{mhz} MHz").join("|")
}

fn check_dividers(site: Site, report: Str) {
  for row in table_rows(report, "DIVIDERS") {
    divider = site.dividers.first_where(kind => kind.name == row[1]) else panic("no such divider")
    expect row[3].split(':').map(number) == divider.shares.map(share => F64(share))
  }
}

fn check_cables(site: Site, feeds: [Feed], report: Str) {
  for panel, row in table_rows(report, "CABLES") {
    expect row[0] == "{panel + 1}"
    expect number(row[4]).is_near(100.0 * feeds[panel].watts / (site.power_kw * 1000.0), 0.0501)

    // A panel that lags has a negative phase, so the two cancel, apart from whole turns.
    lag_turns = (feeds[panel].seconds - feeds[0].seconds) * site.channel.center_mhz * 1e6
    turns = lag_turns + number(row[5]) / 360.0
    expect turns.is_near(turns.round(), 0.0501 / 360.0)
    expect number(row[5]).abs() <= 180.0

    fate = if model.kept_m(site)[panel] is not none { "keep" } else { "cut" }
    expect row[6..].join("|") == if keeps_any(site) { fate } else { "" }
  }
}

// Each neighborhood has a row with its target, and "Covered" agrees with its printed margins.
fn check_margin_table(site: Site, report: Str) {
  rows = table_rows(report, "MARGINS")
  expect rows.map(row => row[0]) == site.neighborhoods.map(place => "{place.name}")
  for at, row in rows {
    expect number(row[2]) == (site.neighborhoods[at].target_dbu else site.target_dbu)
    margins = row[4..7] + dip_rows(report).filter(dip => dip[0] == row[0]).map(dip => dip[2])
    expect row[7] == if margins.all(cell => cell.starts_with("+")) { "yes" } else { "NO" }
  }
}

const dip_title = "DIPS INSIDE THE CHANNEL"

fn dip_rows(report: Str) -> List<List<Text>> {
  if report.contains(dip_title) { table_rows(report, dip_title) } else { [] }
}

// The table comes straight after the margins, if it has any rows, and those are in the same order.
fn check_dip_table(site: Site, report: Str) {
  if not report.contains(dip_title) { return }
  sections = report.split_text("\n\n").list()
  expect sections[3].starts_with("MARGINS") and sections[4].starts_with(dip_title + "\n")
  expect table_heading(report, dip_title).join("|") == "Neighborhood|MHz|Margin"
  names = dip_rows(report).map(row => row[0])
  expect not names.is_empty()
  expect names == site.neighborhoods.map(one => "{one.name}").filter(name => names.has(name))
}

// Just the stretches have a row, in the site's order. With none, there's no table.
fn check_stretch_table(site: Site, report: Str) {
  stretches = site.neighborhoods.filter(neighborhood => neighborhood.places.size > 1)
  expect report.contains("STRETCHES") == (stretches.size > 0)
  if stretches.size > 0 {
    title = "STRETCHES, at their weakest"
    expect table_heading(report, title).join("|") == "Neighborhood|Distance m|Height m|Short %"
    expect table_rows(report, title).map(row => row[0]) == stretches.map(one => "{one.name}")
  }
}

// Measures each neighborhood, and compares its figures in all three of those tables.
fn check_neighborhoods(site: Site, feeds: [Feed], report: Str) {
  rows = table_rows(report, "MARGINS")
  for at, neighborhood in site.neighborhoods {
    if neighborhood.places.size > 1 {
      check_stretch(site, feeds, neighborhood, rows[at], report)
    } else {
      check_point(site, feeds, neighborhood, rows[at], report)
    }
  }
}

// Checks "Covered", and whether there's a dip, given the least margins that were measured in the
// whole channel and at the three frequencies. Returns the dip's row.
fn check_dip(report: Str, row: [Text], worst_db: F64, of_three_db: F64) -> List<Text>? {
  if row[7] == "yes" { expect worst_db >= 0.0 } else { expect worst_db < 0.001 }
  dip = dip_rows(report).first_where(other => other[0] == row[0])
  fails_only_between = row[7] == "NO" and row[4..7].all(cell => cell.starts_with("+"))
  if of_three_db > -40.0 and not fails_only_between {
    if dip is none {
      expect of_three_db - worst_db < 0.011
    } else {
      expect of_three_db - worst_db > 0.009
    }
  }

  copy (try dip)
}

// The cell is the nearest 0.1 MHz to a frequency in the channel whose level is as low as any.
fn is_near_worst(site: Site, cell: Str, worst_db: F64, level_db: fn(F64) -> F64) -> Bool {
  edges = model.frequencies(site)
  (low, high) = (max(number(cell) - 0.05, edges[0]), min(number(cell) + 0.05, edges[2]))
  cell == number(cell).to_fixed(1)
    and model.least_between(low, high, 4, level_db) <= worst_db + 0.001
}

fn check_point(site: Site, feeds: [Feed], point: Neighborhood, row: [Text], report: Str) {
  place = point.places[0]
  expect number(row[1]).is_near(model.degrees_down(site, place), 0.00501)

  target_dbu = point.target_dbu else site.target_dbu
  unfilled = model.frequencies(site)
    .map(mhz => { model.field_dbu(site, model.perfect_feeds(site), place, mhz) })
  check_margin(row[3], unfilled.sorted()[0] - target_dbu)

  for i, mhz in model.frequencies(site) {
    check_margin(row[4 + i], model.field_dbu(site, feeds, place, mhz) - target_dbu)
  }

  check_point_dip(site, feeds, place, target_dbu, row, report)
}

fn check_point_dip(
  site: Site,
  feeds: [Feed],
  place: Place,
  target_dbu: F64,
  row: [Text],
  report: Str,
) {
  // A point's margins are from the program's own figure for a dipole.
  shifted_dbu = target_dbu - model.dipole_rounding_db()
  reading = model.read_meter(site, feeds, place)
  dip = check_dip(
    report,
    row,
    reading.worst_dbu - shifted_dbu,
    reading.least_of_three() - shifted_dbu,
  ) else return
  if reading.worst_dbu - target_dbu > -40.0 {
    check_margin(dip[2], reading.worst_dbu - target_dbu)
  } else {
    expect number(dip[2]) < -39.99
  }

  expect is_near_worst(
    site,
    dip[1],
    max(reading.worst_dbu, target_dbu - 40.0),
    mhz => model.field_dbu(site, feeds, place, mhz),
  )
}

fn check_stretch(site: Site, feeds: [Feed], stretch: Neighborhood, row: [Text], report: Str) {
  angles = stretch.places.map(place => model.degrees_down(site, place)).sorted()
  (least, some(greatest)) = row[1].cut_text("..") else panic("not a range of angles")
  expect number(least).is_near(angles[0], 0.00501)
  expect number(greatest).is_near(angles[angles.size - 1], 0.00501)

  target_dbu = stretch.target_dbu else site.target_dbu
  unfilled = model.walk(site, model.perfect_feeds(site), stretch.places, 500)
  check_least(row[3], model.least(unfilled, reading => reading.least_of_three()) - target_dbu)
  readings = model.walk(site, feeds, stretch.places, 500)
  for i in 0..3 {
    check_least(row[4 + i], model.least(readings, one => one.dbu[i]) - target_dbu)
  }

  weakest = readings.min_by(reading => reading.worst_dbu) else panic("a walk has readings")
  as_weak = readings.filter(
    reading => reading.worst_dbu <= max(weakest.worst_dbu + 0.001, target_dbu - 40.0)
  )
  of_three_dbu = model.least(readings, reading => reading.least_of_three())
  if check_dip(report, row, weakest.worst_dbu - target_dbu, of_three_dbu - target_dbu)
      is some(dip) {
    check_least(dip[2], weakest.worst_dbu - target_dbu)
    expect dip[2] == "<-40" or as_weak.any(reading => {
      is_near_worst(
        site,
        dip[1],
        weakest.worst_dbu,
        mhz => model.field_dbu(site, feeds, reading.place, mhz),
      )
    })
  }

  // The place that's printed is within half a meter each way of one that's as weak as any.
  weak = table_rows(report, "STRETCHES").first_where(other => other[0] == row[0])
    else panic("a stretch has no row")
  expect as_weak.any(reading => {
    reading.place.distance_m.is_near(number(weak[1]), 0.51)
      and reading.place.height_m.is_near(number(weak[2]), 0.51)
  })

  short = number(weak[3])
  expect (short == 0.0) == (row[7] == "yes")
  if stretch.places.all(place => place == stretch.places[0]) {
    expect short == 0.0 or short == 100.0
  } else {
    // On a level stretch, even the rounding of the dipole's field moves the crossings a long way.
    (at_least, at_most) = model.percent_under(readings, target_dbu - model.dipole_rounding_db())
    expect (at_least - 0.1).ceil() <= short <= (at_most + 0.1).ceil()
  }
}

// No place is weaker than what's printed, which errs low by up to 0.001 and is then rounded down.
fn check_least(cell: Str, measured_db: F64) {
  if cell == "<-40" {
    expect measured_db < -39.999
  } else {
    expect number(cell) >= -40.0 and 0.0 <= measured_db - number(cell) < 0.011
  }
}

// It's rounded down by up to 0.01, and the program's 136.92 dBu is rounded by 0.0004.
fn check_margin(cell: Str, measured_db: F64) { expect -0.001 < measured_db - number(cell) < 0.011 }

fn horizon_losses(site: Site, feeds: [Feed]) -> List<F64> {
  model.frequencies(site).map(mhz => -model.array_db(site, feeds, model.horizon_degrees(site), mhz))
}

fn check_horizon(site: Site, feeds: [Feed], report: Str) {
  title = "LOSS AT THE HORIZON, {model.horizon_degrees(site).to_fixed(2)}° down"
  row = table_rows(report, title)[0]
  for i, loss in horizon_losses(site, feeds) { expect 0.0 <= number(row[i]) - loss <= 0.01 }
}

// The tables that this sums up have already been checked.
fn check_summary(site: Site, feeds: [Feed], report: Str) {
  covered = table_rows(report, "MARGINS").count(row => row[7] == "yes")
  worst_db = model.worst_loss_db(site, feeds)
  of_three_db = horizon_losses(site, feeds).sorted()[2]
  is_within = worst_db <= site.horizon.max_loss_db
  is_good = covered == site.neighborhoods.size and is_within

  var worst = "{table_rows(report, "LOSS")[0].sorted_by(cell => number(cell))[2]} dB"
  if worst_db > of_three_db + 0.01 or is_within != (of_three_db <= site.horizon.max_loss_db) {
    words = report.lines()[2].words().list()
    worst = "{words[4]} dB at {words[7]} MHz"
    expect worst_db - 1e-9 <= number(words[4])
      and (number(words[4]) < worst_db + 0.011 or worst_db > 40.0)
    degrees = model.horizon_degrees(site)
    expect is_near_worst(
      site,
      words[7],
      max(-worst_db, -40.0),
      mhz => model.array_db(site, feeds, degrees, mhz),
    )
  }

  verdict = if is_good { "meets every target" } else { "FALLS SHORT" }
  side = if is_within { "within" } else { "OVER" }
  expect report.lines()[..3] == [
    "The best design found {verdict}.",
    "Neighborhoods covered: {covered} of {site.neighborhoods.size}",
    "Loss at the horizon: {worst}, {side} the limit of {site.horizon.max_loss_db} dB",
  ]
}

// `output` has both the report and the pattern.
pub fn check_pattern(site: Site, output: Str) {
  expect table_heading(output, "VERTICAL").join("|") == "Down °|Unfilled|{frequency_heading(site)}"

  feeds = model.build(site, output)
  perfect = model.perfect_feeds(site)
  rows = table_rows(output, "VERTICAL")
  for row in rows {
    degrees = number(row[0])
    panel_db = 20.0 * model.panel_field(site, degrees).log10()
    check_level(row[1], panel_db + model.array_db(site, perfect, degrees, site.channel.center_mhz))
    for i, mhz in model.frequencies(site) {
      check_level(row[2 + i], panel_db + model.array_db(site, feeds, degrees, mhz))
    }

    // The bar has a character for each 2 dB above -40, at the center.
    bar = row.first_where(cell => cell.starts_with("#")) else ""
    expect -0.55 <= max(number(row[3]) + 40.0, 0.0) - 2.0 * F64(bar.size) <= 1.55
  }

  check_landmark(rows, "horizon", [model.horizon_degrees(site)])
  for neighborhood in site.neighborhoods {
    angles = neighborhood.places.map(place => model.degrees_down(site, place))
    check_landmark(rows, neighborhood.name, angles)
  }
}

fn check_level(cell: Str, measured_db: F64) { expect number(cell).is_near(measured_db, 0.0501) }

// It's marked on just the rows from the nearest to its least angle to the nearest to its greatest,
// and the rows go on for 3 degrees on each side of it.
fn check_landmark(rows: [List<Text>], name: Str, angles: [F64]) {
  (least, greatest) = (angles.sorted()[0], angles.sorted()[angles.size - 1])
  half_step = (number(rows[1][0]) - number(rows[0][0])) / 2.0 + 1e-9
  marked = rows.filter(row => row[row.size - 1].contains(name)).map(row => number(row[0]))
  (first, last) = (marked[0], marked[marked.size - 1])
  expect first.is_near(least, half_step) and last.is_near(greatest, half_step)
  expect marked.size == rows.count(row => first <= number(row[0]) <= last)
  expect angles.size > 1 or marked.size == 1
  expect number(rows[0][0]) <= max(least - 3.0, -90.0) + half_step
  expect number(rows[rows.size - 1][0]) >= min(greatest + 3.0, 90.0) - half_step
}
