import random
import ./model { number, table_rows }
import ./samples { ridge, ridge_wiring }
import ./search

fn report_on(site: Site, harness: Harness) -> Text {
  render(site, harness, Coverage.of(site, harness.drives(site)))
}

// Small enough to search quickly. Some meet their targets, and some can't.
fn random_site(seed: Int) -> Site {
  var rng = random.new(seed), site = ridge()
  site.channel.center_mhz = F64(rng.between(57, 700))
  site.channel.width_mhz = [6.0, 7.0, 8.0, F64(rng.between(1, 200)) / 4.0][rng.below(4)]
  site.antenna.spacing_m = (0.5 + 2.0 * rng.float()) * 300.0 / site.channel.center_mhz
  site.antenna.reach_m.truncate(rng.between(2, 5))
  for edit reach in site.antenna.reach_m { reach = Meters.units(rng.between(1, 20_000_000)) }
  site.cable.step_m = Meters.units([1, 6350, 10_000, 250_000, 10_000_000][rng.below(5)])
  site.horizon.degrees_below = rng.float()
  site.horizon.max_loss_db = 3.0 * rng.float()
  for edit place in site.neighborhoods {
    place.distance_m = F64(rng.between(50, 9000))
    place.height_m = F64(rng.between(-100, 300))
    place.target_dbu = F64(rng.between(75, 100))
  }

  site
}

test "what's printed can be built, and measures as it says" (seed: u16) {
  set_time_limit(120s)
  site = random_site(seed)
  report = report_on(site, search.best_harness(site, 1, seed) else panic("the stock is enough"))
  feeds = model.build(site, report)
  frequencies = model.frequencies(site)

  rows = table_rows(report, "MARGINS")
  expect rows.map(row => row[0]) == site.neighborhoods.map(place => "{place.name}")
  for at, place in site.neighborhoods {
    for i, mhz in frequencies {
      // It's rounded down by up to 0.01, and the program's 136.92 dBu is rounded by 0.0004.
      margin = model.field_dbu(site, feeds, place, mhz) - (place.target_dbu else panic("it's set"))
      expect -0.001 < margin - number(rows[at][4 + i]) < 0.011
    }

    expect (rows[at][7] == "yes") == rows[at][4..7].all(cell => cell.starts_with("+"))
  }

  horizon = site.horizon.degrees_below else panic("it's set")
  losses = frequencies.map(mhz => -model.array_db(site, feeds, horizon, mhz))
  for i, cell in table_rows(report, "LOSS")[0] { expect 0.0 <= number(cell) - losses[i] <= 0.01 }

  covered = rows.count(row => row[7] == "yes")
  is_within = losses.all(loss => loss <= site.horizon.max_loss_db)
  expect report.contains("covered: {covered} of 5\n")
  expect report.contains("within the limit") == is_within
  expect report.contains("meets every target") == (covered == 5 and is_within)
}

test "a neighborhood that's served at the center, but not at one edge, isn't covered" {
  var site = ridge()
  harness = Harness.new(site, ridge_wiring(), [0, 105, 210, 315, 315, 210, 105, 0])
  center_margin = number(table_rows(report_on(site, harness), "MARGINS")[1][5])
  site.target_dbu += center_margin

  row = table_rows(report_on(site, harness), "MARGINS")[1]
  expect row[5] == "+0.00" and row[7] == "NO"
}

test "a neighborhood that's served across 6 MHz may not be across 7 or 8" {
  var site = ridge()
  harness = Harness.new(site, ridge_wiring(), [0, 105, 210, 315, 315, 210, 105, 0])
  narrow = table_rows(report_on(site, harness), "MARGINS")[1]
  site.target_dbu += min(number(narrow[4]), number(narrow[6]))
  expect table_rows(report_on(site, harness), "MARGINS")[1][7] == "yes"

  (width_mhz, heading) = each(
    (7.0, "565.5 MHz  569 MHz  572.5 MHz  Covered"),
    (8.0, "565 MHz  569 MHz  573 MHz  Covered"),
  )
  site.channel.width_mhz = width_mhz
  report = report_on(site, harness)
  expect report.contains(heading)
  expect table_rows(report, "MARGINS")[1][7] == "NO"
}

test "a near miss isn't rounded into a pass" {
  expect [-0.001, 0.0, 0.019].map(margin_text) == ["-0.01", "+0.00", "+0.01"]
  expect loss_text(1.501) == "1.51"
  expect margin_text(-F64.infinity()) == "-Infinity" and loss_text(F64.infinity()) == "Infinity"
}

test "a length has its step's decimal places" {
  expect length_text(5.2, 0.01) == "5.20"
  expect length_text(1.016, 0.0254) == "1.0160"
  expect length_text(100, 10) == "100"
}
