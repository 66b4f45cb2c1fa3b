import ./harness { Harness }
import ./model { number, table_rows }
import ./printed { feeds_as_printed }
import ./samples { neighborhood_at, ridge, ridge_wiring }

fn unfilled_rows(site: Site, shows_every_angle: Bool) -> List<List<Text>> {
  table_rows(render(site, unfilled_drives(site), shows_every_angle), "VERTICAL")
}

test "the pattern is that of the printed dividers and cables" (spare_steps: [u8; 8]) {
  site = ridge()
  harness = Harness.new(site, ridge_wiring(), spare_steps.map(steps => Size(steps)))
  drives = harness.drives(site)
  feeds = feeds_as_printed(site, harness)
  for row in table_rows(render(site, drives, false), "VERTICAL") {
    degrees = number(row[0])
    panel_db = 20.0 * model.panel_field(site, degrees).log10()
    for i, mhz in [566.0, 569.0, 572.0] {
      expected = panel_db + model.array_db(site, feeds, degrees, mhz)
      expect number(row[2 + i]).is_near(expected, 0.0501)
    }
  }
}

test "the rows run from above the horizon to below the nearest neighborhood, and mark each one" {
  rows = unfilled_rows(ridge(), false)
  expect rows[0][0] == "-2.50" and rows[rows.size - 1][0] == "18.00"

  marked = rows.filter(row => row[row.size - 1].starts_with("<"))
  expect marked.map(row => "{row[0]} {row[row.size - 1]}") == [
    "0.50 < horizon",
    "1.50 < North Heights",
    "4.00 < Mill Quarter",
    "7.50 < Old Town",
    "11.50 < Riverside",
    "15.00 < Tower Road",
  ]
}

test "a stretch is named on every row that it spans, in the order of its least angle" {
  var site = ridge()
  site.neighborhoods = [
    neighborhood_at("point", [(3000.0, 10.0)]),
    neighborhood_at("valley", [(3000.0, 0.0), (3000.0, -40.0), (4000.0, 10.0), (3500.0, 10.0)]),
  ]

  rows = unfilled_rows(site, false)
  expect rows[rows.size - 1][0] == "8.00"
  marked = rows.filter(row => row[row.size - 1].starts_with("<"))
  expect marked.map(row => "{row[0]} {row[row.size - 1]}") == [
    "0.50 < horizon",
    "3.00 < valley",
    "3.50 < valley",
    "4.00 < valley, point",
    "4.50 < valley",
    "5.00 < valley",
  ]
}

test "the full pattern runs from straight up to straight down, more finely for a taller stack" {
  var site = ridge()
  rows = unfilled_rows(site, true)
  expect rows.size == 361 and rows[0][0] == "-90.00" and rows[360][0] == "90.00"

  site.antenna.spacing_m *= 2.0
  expect unfilled_rows(site, true).size == 721
}

test "the rows are from 1 to 0.05 degrees apart, from the shortest stack to the tallest" {
  var site = ridge()
  site.horizon.degrees_below = 3.0
  site.neighborhoods = []
  (spacing_m, second_row) = each((0.01, "1.00"), (2.0, "0.25"), (5.0, "0.10"), (50.0, "0.05"))
  site.antenna.spacing_m = spacing_m
  expect unfilled_rows(site, false)[..2].map(row => row[0]) == ["0.00", second_row]
}
