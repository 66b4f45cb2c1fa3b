import random
import ./model { Feed, apart_m }
import ./probe { unfilled_drives }
import ./printed { feeds_as_printed }
import ./samples {
  neighborhood_at, random_harness, random_site, random_stretch, ridge, with_notches,
}

fn check_weakest(site: Site, stretch: Neighborhood, drives: [Ray], feeds: [Feed]) {
  readings = model.walk(site, feeds, stretch.places, 300)
  target_dbu = site.target_for(stretch)
  worst = weakest(site, stretch, drives, Band.whole(site.channel))
  for i, mhz in model.frequencies(site) {
    found = weakest(site, stretch, drives, Band.only(mhz))

    // No place is weaker than the margin, and the place that's named is hardly stronger.
    expect readings.all(reading => reading.dbu[i] - target_dbu >= found.margin_db())
    there_db = model.read_meter(site, feeds, found.place).dbu[i] - target_dbu
    expect there_db.is_near(found.margin_db() + 0.0003, 0.0003)
    expect is_on(stretch, found.place)
    expect worst.margin_db() <= found.margin_db() + 1e-6
  }

  // The same goes for the whole channel, where the waves may cancel altogether.
  expect readings.all(reading => reading.worst_dbu - target_dbu >= worst.margin_db())
  worst_db = model.field_dbu(site, feeds, worst.place, worst.mhz) - target_dbu
  expect worst_db.is_near(worst.margin_db() + 0.0003, 0.0003)
    or max(worst_db, worst.margin_db()) < -40.0
  expect is_on(stretch, worst.place)
  expect (worst.mhz - site.channel.center_mhz).abs() <= site.channel.width_mhz / 2.0 + 1e-9
}

fn is_on(stretch: Neighborhood, place: Place) -> Bool {
  for leg in 1..stretch.places.size {
    (from, to) = (stretch.places[leg - 1], stretch.places[leg])
    if apart_m(from, place) + apart_m(place, to) <= apart_m(from, to) + 1e-9 { return true }
  }

  false
}

test "a walk with a meter finds nothing weaker than a stretch's margins" (seed: u16) {
  set_time_limit(120s)
  check_random_stretch(seed)
}

test "on a notch's steep side, the weakest place isn't taken for the middle of its piece" {
  check_random_stretch(20)
}

test "where the waves cancel on a notch's side, the place that's named is over 40 dB short" {
  check_random_stretch(75)
}

fn check_random_stretch(seed: Int) {
  var rng = random.stream(seed, 2), site = random_site(seed)
  if rng.chance(0.5) { site = with_notches(site, edit rng) }
  stretch = Neighborhood { name: "stretch", places: random_stretch(edit rng) }

  harness = random_harness(site, seed)
  check_weakest(site, stretch, harness.drives(site), feeds_as_printed(site, harness))
}

test "a notch is found however narrow it is, even if no float falls inside it" {
  var site = ridge()
  site.antenna.reach_m = [2.0, 2.0]
  width = each(1e-3, 1e-9, 1e-13, 4.5e-16)
  site.antenna.panel_pattern = [
    (0.0, 1.0),
    (2.0, 1.0),
    (2.0 + width, 0.0),
    (2.0 + 2.0 * width, 1.0),
    (90.0, 1.0),
  ]

  // Where one of the two panels is silent, the field is about 6 dB down.
  road = neighborhood_at("road", [(6000.0, 10.0), (6100.0, 10.0)])
  notched = weakest(site, road, unfilled_drives(site), Band.only(569.0))
  site.antenna.panel_pattern = [(0.0, 1.0), (90.0, 1.0)]
  smooth = weakest(site, road, unfilled_drives(site), Band.only(569.0))
  expect (smooth.margin_db() - notched.margin_db()).is_near(5.7, 0.2)
}

test "the bottom of a trough that's kilometers wide is found to the meter" {
  var site = ridge()
  site.antenna.reach_m = [2.0, 2.0]
  site.antenna.spacing_m = 20.0
  drives = [Ray.new(site.channel, 0.9, 0.0), Ray.new(site.channel, 0.4, 0.0)]
  feeds = [Feed { watts: 810.0, seconds: 0.0 }, Feed { watts: 160.0, seconds: 0.0 }]
  road = neighborhood_at("road", [(12_000.0, 0.0), (22_000.0, 0.0)])
  bottom = model.walk(site, feeds, road.places, 10_000).min_by(reading => reading.dbu[1])
    else panic("there are readings")
  expect 12_000.0 < bottom.place.distance_m < 22_000.0
  expect apart_m(weakest(site, road, drives, Band.only(569.0)).place, bottom.place) <= 0.05
}

test "a field that's the same all along a stretch doesn't take millions of pieces" {
  var site = ridge()
  site.antenna.reach_m = [2.0, 2.0]
  site.antenna.spacing_m = 0.000001
  site.antenna.panel_pattern = [(0.0, 0.0), (90.0, 1.0)]

  // The earth's curve takes this down the pattern just as fast as distance weakens it.
  level = neighborhood_at("level", [(100.0, 220.0), (1000.0, 220.0)])
  expect weakest(site, level, unfilled_drives(site), Band.whole(site.channel), :rough).pieces_tried
    < 20_000
}

test "a long stretch where two waves all but cancel doesn't take millions of pieces" {
  var site = ridge()
  site.antenna.reach_m = [2.0, 2.0]
  site.antenna.panel_pattern = [(0.0, 1.0), (90.0, 1.0)]
  drives = [345.0, 0.0].map(delay_ns => Ray.new(site.channel, 0.7, delay_ns))
  road = neighborhood_at("road", [(20_000.0, 0.0), (100_000.0, 0.0)])
  found = weakest(site, road, drives, Band.whole(site.channel))
  expect found.place.distance_m.is_near(100_000.0, 1.0) and found.pieces_tried < 100_000
}

test "the part that's short is what a walk finds" (seed: u8) {
  set_time_limit(120s)
  var rng = random.stream(seed, 2)
  site = random_site(seed)
  places = random_stretch(edit rng)
  harness = random_harness(site, seed)
  drives = harness.drives(site)
  feeds = feeds_as_printed(site, harness)
  readings = model.walk(site, feeds, places, 2000)

  // The target is one that the field crosses.
  target_dbu = readings[rng.below(readings.size)].worst_dbu
  stretch = Neighborhood { name: "stretch", places, target_dbu }
  part = short_part(site, stretch, drives) else {
    expect places.all(place => place == places[0])
    return
  }

  (at_least, at_most) = model.percent_under(readings, target_dbu - model.dipole_rounding_db())
  expect at_least - 0.01 <= 100.0 * part <= at_most + 0.01
}
