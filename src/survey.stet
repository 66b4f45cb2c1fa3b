// Finds where a stretch is weakest, and how much of it is short, by halving its pieces until their
// bounds settle the question.
import ./band { Band }
import ./piece { Piece }
import ./probe { field_at_1_m }
import ./site { Neighborhood, Place, Site }
import ./wave { Ray }

// A stretch's margins err low by this much, which covers the rounding of the sums, and of the
// dipole's field to 136.92 dBu.
pub const caution_db = 0.0004

// The part of a stretch that may be left out of how much is short.
const short_tolerance = 0.0001

// No place on the piece has a weaker field than this, at any frequency in its band.
fn floor_of(piece: Piece) -> F64 {
  floor = piece.least.amplitude - piece.slack
  if floor > 0.0 { floor } else { 0.0 }
}

// The weakest place on a stretch, and the frequency at which it's that weak.
pub data Weakest {
  place: Place,
  mhz: F64,
  field: F64,         // just under the least floor among the pieces that can't be halved
  field_at_1_m: F64,  // which `field` is relative to, where the stretch's target is 1
  pieces_tried: Int = 0,
  slices_tried: Int = 0,
}

pub fn Weakest.margin_db(self) -> F64 { 20.0 * (@field * @field_at_1_m).log10() - caution_db }

// A place counts as the weakest if no other's field is under this part of its own. Where the field
// is level, telling them apart any more finely would take hours. The bottom of a trough that's
// kilometers wide is nearly level, so finding it to the meter needs the finer of the two.
pub table Precision | nearly_all: F64 {
  rough             | 0.999_999
  fine              | 0.999_999_999_99
}

pub fn weakest(
  site: Site,
  stretch: Neighborhood,
  drives: [Ray],
  band: Band,
  precision: Precision = :fine,
) -> Weakest {
  // No part of any line is passed over unless its bound shows that it's at least this strong.
  claim every at in 1..stretch.places.size {
    every depth: Size {
      stays_above(
        site,
        drives,
        band,
        Piece.new(site, drives, band, stretch.places[at - 1], stretch.places[at]),
        result.field,
        depth,
      )
    }
  }

  var lowest = Weakest {
    place: stretch.places[0],
    mhz: band.low_mhz,
    field: F64.infinity(),
    field_at_1_m: field_at_1_m(site, stretch),
  }

  likeliest_first = legs(site, stretch, drives, band).sorted_by(leg => leg.least.amplitude)
  for at, leg in likeliest_first {
    spec before = lowest.field
    lowest.look_in(site, drives, band, precision, leg)
    prove every done in likeliest_first[..at] {
      every depth: Size { stays_above(site, drives, band, done, lowest.field, depth) }
    } by {
      stays_above_less(site, drives, band, done, before, lowest.field, depth)
    }
  }

  lowest
}

// The lines from each of a stretch's places to the next.
fn legs(site: Site, stretch: Neighborhood, drives: [Ray], band: Band) -> List<Piece> {
  places = stretch.places
  List.filled_by(places.size - 1, at => Piece.new(site, drives, band, places[at], places[at + 1]))
}

fn Weakest.look_in(
  edit self,
  site: Site,
  drives: [Ray],
  band: Band,
  precision: Precision,
  piece: Piece,
) {
  proved require @field >= 0.0

  claim 0.0 <= @field <= old @field
  claim every depth: Size { stays_above(site, drives, band, piece, @field, depth) }

  @pieces_tried += 1
  @slices_tried += piece.slices_tried
  floor = floor_of(piece)
  if floor >= @field { return }
  (first, second) = piece.halves(site, drives, band) else {
    @place = piece.from.toward(piece.to, piece.least.part)
    @mhz = piece.least.mhz
    @field = floor * precision.nearly_all
    return
  }

  // The sooner the lowest is found, the more pieces it rules out. If the bounds are too loose to
  // say which half it's in, a look at the middle saves walking down a long slope a step at a time.
  if (first.least.amplitude - second.least.amplitude).abs() <= piece.slack {
    @look_in(site, drives, band, precision, Piece.new(site, drives, band, first.to, first.to))
  }

  is_in_order = first.least.amplitude <= second.least.amplitude
  (sooner, later) = if is_in_order { (first, second) } else { (second, first) }
  @look_in(site, drives, band, precision, sooner)
  spec between = @field
  @look_in(site, drives, band, precision, later)
  prove every depth: Size { stays_above(site, drives, band, sooner, @field, depth) } by {
    stays_above_less(site, drives, band, sooner, between, @field, depth)
  }
}

// The piece's floor is at least `field`, or else it has halves that both stay above it, as far down
// as `depth` more halvings.
spec fn stays_above(
  site: Site,
  drives: [Ray],
  band: Band,
  piece: Piece,
  field: F64,
  depth: Int,
) -> Bool {
  if floor_of(piece) >= field { return true }
  (first, second) = piece.halves(site, drives, band) else return false
  depth <= 0
    or (stays_above(site, drives, band, first, field, depth - 1)
      and stays_above(site, drives, band, second, field, depth - 1))
}

proof fn stays_above_less(
  site: Site,
  drives: [Ray],
  band: Band,
  piece: Piece,
  field: F64,
  less: F64,
  depth: Size,
) {
  require less <= field, stays_above(site, drives, band, piece, field, depth)

  claim stays_above(site, drives, band, piece, less, depth)

  if floor_of(piece) >= field or depth == 0 { return }
  (first, second) = piece.halves(site, drives, band) else return
  stays_above_less(site, drives, band, first, field, less, depth - 1)
  stays_above_less(site, drives, band, second, field, less, depth - 1)
}

// The part of a stretch's length, from 0 to 1, that's short anywhere in the channel. It's none if
// the stretch has no length.
pub fn short_part(site: Site, stretch: Neighborhood, drives: [Ray]) -> F64? {
  band = Band.whole(site.channel)
  target = 1.0 / field_at_1_m(site, stretch)
  var unsettled = legs(site, stretch, drives, band), short_m = 0.0
  total_m = unsettled.sum(length_m)
  if total_m == 0.0 { return none }

  while unsettled.sum(length_m) > short_tolerance * total_m {
    for piece in replace(edit unsettled, []) {
      if floor_of(piece) >= target { continue }
      is_all_short = piece.most + piece.slack < target
      if not is_all_short and piece.halves(site, drives, band) is some((first, second)) {
        unsettled += [first, second]
      } else {
        short_m += length_m(piece)
      }
    }
  }

  // The pieces' lengths may add up to a rounding error more than the whole.
  min(short_m / total_m, 1.0)
}

fn length_m(piece: Piece) -> F64 {
  (piece.to.distance_m - piece.from.distance_m).hypot(piece.to.height_m - piece.from.height_m)
}
