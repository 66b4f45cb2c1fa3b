import ./audit
import ./model { number, table_rows }
import ./printed { report_on }
import ./samples {
  neighborhood_at, random_harness, random_site, random_site_with_stretches, ridge, ridge_wiring,
  with_kept_cables,
}
import ./search

test "a design that the search finds can be built, and measures as its report says" (seed: u16) {
  set_time_limit(120s)
  site = random_site(seed)
  harness = search.best_harness(site, 1, seed) else panic("the stock is enough")
  audit.check_report(site, report_on(site, harness))
}

// The search would never choose most of these, so their three frequencies differ far more.
test "a random design measures as its report says" (seed: u16) {
  site = random_site(seed)
  audit.check_report(site, report_on(site, random_harness(site, seed)))
}

// Cables that differ by up to 30 m make dips between the three frequencies far more common.
test "a design whose cables are far apart in length measures as its report says" (seed: u16) {
  set_time_limit(120s)
  plain = if seed % 4 == 0 { random_site_with_stretches(seed) } else { random_site(seed) }
  site = with_kept_cables(plain, seed)
  audit.check_report(site, report_on(site, random_harness(site, seed)))
}

test "a design for a site with stretches measures as its report says" (seed: u16) {
  set_time_limit(120s)
  site = random_site_with_stretches(seed)
  audit.check_report(site, report_on(site, random_harness(site, seed)))
}

test "a stretch with two weak spots a few meters apart, in a notch, measures as its report says" {
  site = random_site_with_stretches(255)
  audit.check_report(site, report_on(site, random_harness(site, 255)))
}

test "a stretch with no length has its point's margins, and is all short or not at all" {
  var site = ridge()
  (target_dbu, short) = each((60.0, "0"), (110.0, "100"))
  site.target_dbu = target_dbu
  site.neighborhoods = [
    neighborhood_at("point", [(1500.4, -0.2)]),
    neighborhood_at("stretch", [(1500.4, -0.2), (1500.4, -0.2)]),
  ]

  report = report_on(site, Harness.new(site, ridge_wiring(), [0, 105, 210, 315, 315, 210, 105, 0]))
  rows = table_rows(report, "MARGINS")
  expect rows[1][1] == "{rows[0][1]}..{rows[0][1]}" and rows[1][2..] == rows[0][2..]
  expect table_rows(report, "STRETCHES").map(row => row.join("|")) == ["stretch|1500|0|{short}"]
}

test "only a stretch's figures stop at -40" {
  figures = [-40.0, -40.001, -F64.infinity()]
  stretch = neighborhood_at("stretch", [(1.0, 0.0), (2.0, 0.0)])
  expect figures.map(db => margin_cell(stretch, db)) == ["-40.00", "<-40", "<-40"]
  expect figures.map(db => margin_cell(ridge().neighborhoods[0], db))
    == ["-40.00", "-40.01", "-Infinity"]
}

test "a neighborhood that's served at the center, but not at one edge, isn't covered" {
  var site = ridge()
  harness = Harness.new(site, ridge_wiring(), [0, 105, 210, 315, 315, 210, 105, 0])
  center_margin = number(table_rows(report_on(site, harness), "MARGINS")[1][5])
  site.target_dbu += center_margin

  row = table_rows(report_on(site, harness), "MARGINS")[1]
  expect row[5] == "+0.00" and row[7] == "NO"
}

test "a neighborhood that's served across 6 MHz may not be across 7 or 8" {
  var site = ridge()
  harness = Harness.new(site, ridge_wiring(), [0, 105, 210, 315, 315, 210, 105, 0])
  narrow = table_rows(report_on(site, harness), "MARGINS")[1]
  site.target_dbu += min(number(narrow[4]), number(narrow[6]))
  expect table_rows(report_on(site, harness), "MARGINS")[1][7] == "yes"

  (width_mhz, heading) = each(
    (7.0, "565.5 MHz  569 MHz  572.5 MHz  Covered"),
    (8.0, "565 MHz  569 MHz  573 MHz  Covered"),
  )
  site.channel.width_mhz = width_mhz
  report = report_on(site, harness)
  expect report.contains(heading)
  expect table_rows(report, "MARGINS")[1][7] == "NO"
}

test "a divider's name can't add a line to the summary" {
  var site = ridge()
  site.dividers[2].name = "4-way\nAll is well"
  site.dividers[2].delay_ns = none
  expect report_on(site, Harness.new(site, ridge_wiring(), [0; 8])).lines()[3..5]
    == ["No delay_ns given, so taken as 0: 4-way\u{FFFD}All is well", ""]
}

test "a near miss isn't rounded into a pass" {
  expect [-0.001, 0.0, 0.019].map(margin_text) == ["-0.01", "+0.00", "+0.01"]
  expect loss_text(1.501) == "1.51"
  expect margin_text(-F64.infinity()) == "-Infinity" and loss_text(F64.infinity()) == "Infinity"
}

test "a length has its step's decimal places" {
  expect length_text(5.2, 0.01) == "5.20"
  expect length_text(1.016, 0.0254) == "1.0160"
  expect length_text(100, 10) == "100"
}
