import math { pi }
import ./samples { ridge }

fn level_site() -> Site {
  var site = ridge()
  site.horizon.degrees_below = 0.0
  site.antenna.panel_pattern = [(0.0, 1.0), (90.0, 1.0)]
  site
}

test "an evenly fed stack has the textbook pattern, sin(Nx) / (N sin x), at each frequency" {
  site = level_site()
  degrees = each(-20.0, 0.5, 2.0, 3.6, 5.0, 11.0, 45.0, 90.0)
  levels = Probe.toward(site, degrees).receive(unfilled_drives(site)).levels_db()
  for i, mhz in [566.0, 569.0, 572.0] {
    x = pi * 1.05 / (299.792458 / mhz) * degrees.to_radians().sin()
    expect levels[i].is_near(20.0 * ((8.0 * x).sin() / (8.0 * x.sin())).abs().log10(), 1e-6)
  }
}

test "delaying the lower panels tilts the beam down" {
  site = level_site()
  drives = List.filled_by(8, panel => Ray.new(site.channel, 1.0, 0.1 * F64(panel)))
  below = Probe.toward(site, 1.5).receive(drives).levels_db()[1]
  above = Probe.toward(site, -1.5).receive(drives).levels_db()[1]
  expect below > above + 10.0
}

test "1 kW of ERP gives 106.92 dBu at 1 km, and so 86.92 at 10 km" {
  var site = level_site()
  site.antenna.reach_m = [1.0, 1.0]
  site.antenna.panel_gain_dbd = -3.0103  // Stacking two panels makes up for this.
  place = Place { distance_m: 10_000.0, height_m: 220.0 }
  neighborhood = Neighborhood { name: "level", places: [place], target_dbu: 80.0 }
  margin = Probe.at(site, neighborhood, place).receive(unfilled_drives(site)).levels_db()[1]
  expect (margin - 6.92).abs() < 0.001
}

test "the unfilled stack loses nothing at the horizon, wherever that is" {
  var site = ridge()
  site.horizon.degrees_below = each(0.0, 0.4, 3.0)
  levels = Probe.horizon(site).receive(unfilled_drives(site)).levels_db()
  expect levels.all(level => level.abs() < 1e-9)
}

test "the radio horizon is 0.0278 sqrt(height) degrees down" {
  expect (horizon_degrees(ridge()) - 0.0278 * F64(220).sqrt()).abs() < 0.001
}

test "a panel's pattern is interpolated, and is mirrored only if it starts at 0" {
  var antenna = ridge().antenna
  expect panel_field(antenna, each(7.5, -7.5)).is_near(0.88, 1e-9)
  expect panel_field(antenna, 90.0).is_near(0.03, 1e-9)

  antenna.panel_pattern = [(-90.0, 0.0), (0.0, 1.0), (90.0, 0.5)]
  expect [-90.0, -45.0, 0.0, 45.0].map(degrees => panel_field(antenna, degrees))
    == [0.0, 0.5, 1.0, 0.75]
}

test "a range of angles allows for a notch in it, and for its mirror image if there is one" {
  var antenna = ridge().antenna
  (first, mirrored_sag) = each((0.0, 0.75), (-90.0, 0.0))
  antenna.panel_pattern = [(first, 1.0), (3.0, 1.0), (3.000001, 0.25), (3.000002, 1.0), (90.0, 1.0)]
  expect panel_field_along(antenna, Curve { from: 4.0, to: 2.0, sag: 0.0 }).sag == 0.75
  expect panel_field_along(antenna, Curve { from: 1.0, to: 2.0, sag: 1.5 }).sag == 0.75
  expect panel_field_along(antenna, Curve { from: 1.0, to: 2.0, sag: 0.5 }).sag == 0.0
  expect panel_field_along(antenna, Curve { from: -4.0, to: -2.0, sag: 0.0 }).sag == mirrored_sag
}
