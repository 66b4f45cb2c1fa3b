// A straight piece of a stretch, with bounds on the field at every place along it.
//
// Each panel's wave stays near the straight line, in the complex plane, between its values at the
// piece's ends, so their sum does too. No trough can hide from that, as one can between samples.
import math { tau }
import ./band { Band }
import ./curve { Curve, polar, wave_sag }
import ./probe { drop_along, offset_m, panel_field_along }
import ./site { Place, Site }
import ./sweep { Arrival, Sweep, Trough, finest_slack }
import ./wave { Ray, light_m_per_ns }

// Fields are relative to `field_at_1_m`, and the bounds are for a whole band.
pub type Piece {
  pub readonly from: Place,
  pub readonly to: Place,
  pub readonly least: Trough,  // on the straight line
  pub readonly most: F64,      // on that line, at the frequency of the least
  pub readonly slack: F64,     // how far the true field may be from that line
  pub readonly slices_tried: Int,
  is_exact: Bool,
}

pub fn Piece.new(site: Site, drives: [Ray], band: Band, from: Place, to: Place) -> Piece {
  claim identical(result.from, from) and identical(result.to, to)

  least = Trough { amplitude: 0.0, mhz: band.low_mhz, part: 0.0 }
  Piece.bounded(site, drives, band, from, to) else Piece {
    from,
    to,
    least,
    most: 0.0,
    slack: F64.infinity(),
    slices_tried: 0,
    is_exact: false,
  }
}

// Returns none if the piece is too long for how near it comes to a panel.
fn Piece.bounded(site: Site, drives: [Ray], band: Band, from: Place, to: Place) -> Piece? {
  distance = Curve { from: from.distance_m, to: to.distance_m, sag: 0.0 }
  drop = drop_along(site, from, to)
  (middle_range, _) = try polar(distance, drop)
  radians_per_ns = tau * band.high_mhz / 1000.0

  var first = List<Arrival>(), last = List<Arrival>(), slack = 0.0, in_phase = 0.0
  for panel, drive in drives {
    offset = offset_m(site, panel)
    (range, degrees) = try polar(distance, drop.shifted(offset))
    amplitude = (try panel_field_along(site.antenna, degrees).over(range)).scaled(drive.amplitude)

    // This is range - middle_range, which changes far more slowly than either. Subtracting the two
    // would add their sags, so it's worked out from the difference of their squares.
    further_m = try drop.scaled(2.0).shifted(offset).scaled(offset).over(range.plus(middle_range))
    lag_ns = further_m.scaled(1.0 / light_m_per_ns)

    first.push(Arrival { amplitude: amplitude.from, delay_ns: drive.delay_ns + lag_ns.from })
    last.push(Arrival { amplitude: amplitude.to, delay_ns: drive.delay_ns + lag_ns.to })
    slack += wave_sag(amplitude, lag_ns.scaled(radians_per_ns))
    in_phase += amplitude.high()
  }

  line = Sweep.new(first, last, slack)
  swept = line.weakest(band)
  Piece {
    from,
    to,
    least: swept.trough,
    most: line.most_at(swept.trough.mhz),
    slack,
    slices_tried: swept.slices_tried,
    is_exact: slack <= finest_slack * in_phase,
  }
}

// Returns none if the halves' bounds would be no better, as far as floats can tell.
pub fn Piece.halves(self, site: Site, drives: [Ray], band: Band) -> (Piece, Piece)? {
  // The halves leave no gap, and each is bounded afresh.
  claim if result is some((first, second)) {
    identical(first, Piece.new(site, drives, band, @from, first.to))
      and identical(second, Piece.new(site, drives, band, first.to, @to))
  }

  middle = @from.toward(@to, 0.5)
  if @is_exact or middle == @from or middle == @to { return none }
  (Piece.new(site, drives, band, @from, middle), Piece.new(site, drives, band, middle, @to))
}
