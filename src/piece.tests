import random
import ./harness { Harness }
import ./model
import ./probe { field_at_1_m, unfilled_drives }
import ./printed { feeds_as_printed }
import ./samples { random_harness, random_place, random_site, ridge, with_notches }

// Follows one chain of halves down from the whole line, and measures along each.
fn check_bounds(site: Site, harness: Harness, from: Place, to: Place, seed: Int) {
  var rng = random.new(seed)
  drives = harness.drives(site)
  feeds = feeds_as_printed(site, harness)
  scale = field_at_1_m(site, site.neighborhoods[0])
  target_dbu = site.target_for(site.neighborhoods[0])

  band = if seed % 2 == 0 {
    Band.whole(site.channel)
  } else {
    Band.only(model.frequencies(site)[seed % 3])
  }

  var piece = Piece.new(site, drives, band, from, to)
  for _ in 0..16 {
    for step in 0..=8 {
      place = model.between(piece.from, piece.to, F64(step) / 8.0)
      between_mhz = band.low_mhz + rng.float() * (band.high_mhz - band.low_mhz)
      fields = [piece.least.mhz, band.low_mhz, between_mhz, band.high_mhz].map(mhz => {
        db = model.field_dbu(site, feeds, place, mhz) - target_dbu + model.dipole_rounding_db()
        F64(10).pow(db / 20.0) / scale
      })

      expect fields.all(field => piece.least.amplitude - piece.slack <= field * (1.0 + 1e-7))
      expect piece.most + piece.slack >= fields[0] * (1.0 - 1e-7)
    }

    (first, second) = piece.halves(site, drives, band) else return
    expect first.from == piece.from and first.to == second.from and second.to == piece.to

    // Leaning to the half with more slack leads to the notches, and to the panels.
    piece = if (first.slack > second.slack) == rng.chance(0.85) { first } else { second }
  }
}

test "the field that the model measures on a piece is within its bounds" (seed: u16) {
  var rng = random.stream(seed, 2), site = random_site(seed)
  if rng.chance(0.5) { site = with_notches(site, edit rng) }
  var from = random_place(edit rng), to = random_place(edit rng)
  match rng.below(5) {
    0 => to.distance_m = from.distance_m
    1 => to.distance_m = 200_000.0
    2 => {
      from = Place { distance_m: 3.0 * rng.float(), height_m: 0.0 }
      to = Place { distance_m: 3.0 * rng.float(), height_m: 2.0 * site.antenna.height_m }
    }
    else => {}
  }

  check_bounds(site, random_harness(site, seed), from, to, seed)
}

test "a piece that's half as long has about a quarter of the slack" {
  (site, drives) = (ridge(), unfilled_drives(ridge()))
  band = Band.whole(site.channel)
  from = Place { distance_m: 1500.0, height_m: 10.0 }
  whole = Piece.new(site, drives, band, from, Place { distance_m: 1520.0, height_m: 12.0 })
  (half, _) = whole.halves(site, drives, band) else panic("it's 20 m long")
  expect (whole.slack / half.slack).is_near(4.0, 0.2)
  expect Piece.new(site, drives, band, from, from).halves(site, drives, band) is none
}
