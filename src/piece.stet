// A straight piece of a stretch, with bounds on the field at every place along it.
//
// Each panel's wave stays near the straight line, in the complex plane, between its values at the
// piece's ends, so their sum does too. No dip can hide from that, as one can between samples.
import math { tau }
import ./curve { Curve, polar, wave_sag }
import ./probe { drop_along, offset_m, panel_field_along }
import ./site { Place, Site }
import ./wave { Least, Ray, Wave, frequencies_mhz, light_m_per_ns }

// Slack that's this small a part of all the panels' fields is lost in the rounding of their sum.
const finest_slack = 1e-13

// Fields are relative to `field_at_1_m`, at the channel's lower edge, center and upper edge.
pub type Piece {
  pub readonly from: Place,
  pub readonly to: Place,
  pub readonly least: [Least; 3],  // on the straight line
  pub readonly most: [F64; 3],
  pub readonly slack: F64,  // how far the true field may be from that line
  is_exact: Bool,
}

pub fn Piece.new(site: Site, drives: [Ray], from: Place, to: Place) -> Piece {
  claim identical(result.from, from) and identical(result.to, to)

  least = [Least { amplitude: 0.0, part: 0.0 }; 3]
  Piece.bounded(site, drives, from, to)
    else Piece { from, to, least, most: [0.0; 3], slack: F64.infinity(), is_exact: false }
}

// Returns none if the piece is too long for how near it comes to a panel.
fn Piece.bounded(site: Site, drives: [Ray], from: Place, to: Place) -> Piece? {
  distance = Curve { from: from.distance_m, to: to.distance_m, sag: 0.0 }
  drop = drop_along(site, from, to)
  (middle_range, _) = try polar(distance, drop)
  radians_per_ns = tau * frequencies_mhz(site.channel)[2] / 1000.0

  var first = Wave.zero(), last = Wave.zero(), slack = 0.0, in_phase = 0.0
  for panel, drive in drives {
    offset = offset_m(site, panel)
    (range, degrees) = try polar(distance, drop.shifted(offset))
    amplitude = try panel_field_along(site.antenna, degrees).over(range)

    // This is range - middle_range, which changes far more slowly than either. Subtracting the two
    // would add their sags, so it's worked out from the difference of their squares.
    further_m = try drop.scaled(2.0).shifted(offset).scaled(offset).over(range.plus(middle_range))
    lag_ns = further_m.scaled(1.0 / light_m_per_ns)

    first.add_through(drive.wave, Wave.delayed(site.channel, amplitude.from, lag_ns.from))
    last.add_through(drive.wave, Wave.delayed(site.channel, amplitude.to, lag_ns.to))
    slack += drive.amplitude * wave_sag(amplitude, lag_ns.scaled(radians_per_ns))
    in_phase += drive.amplitude * amplitude.high()
  }

  var most = first.amplitudes()
  for i, amplitude in last.amplitudes() { most[i] = max(most[i], amplitude) }

  Piece {
    from,
    to,
    least: first.least_toward(last),
    most,
    slack,
    is_exact: slack <= finest_slack * in_phase,
  }
}

// Returns none if the halves' bounds would be no better, as far as floats can tell.
pub fn Piece.halves(self, site: Site, drives: [Ray]) -> (Piece, Piece)? {
  // The halves leave no gap, and each is bounded afresh.
  claim if result is some((first, second)) {
    identical(first, Piece.new(site, drives, @from, first.to))
      and identical(second, Piece.new(site, drives, first.to, @to))
  }

  middle = @from.toward(@to, 0.5)
  if @is_exact or middle == @from or middle == @to { return none }
  (Piece.new(site, drives, @from, middle), Piece.new(site, drives, middle, @to))
}
