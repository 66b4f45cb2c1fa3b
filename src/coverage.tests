import ./probe { unfilled_drives }
import ./samples { ridge }

fn level(db: F64) -> Levels { Levels { db: [db; 3], worst_db: db, worst_mhz: 569.0 } }
fn point_with(margins: Levels) -> Reception { Reception { margins, weakness: none } }

// The first three are the printed frequencies, and the fourth is somewhere between them.
fn Levels.set(edit self, at: Int, db: F64) {
  if at < 3 { @db[at] = db } else { @worst_db = db }
}

test "falling short at any one frequency isn't coverage" {
  var margins = level(20.0)
  margins.set(each(0..4), each(-0.0001, -F64.infinity(), F64.nan()))
  expect not point_with(margins).is_covered()
}

test "just meeting the target and the limit is good, but passing the limit anywhere isn't" {
  var coverage = Coverage { neighborhoods: [point_with(level(0.0))], horizon: level(-1.5) }
  expect coverage.is_good(ridge())

  coverage.horizon.set(each(0..4), -1.501)
  expect not coverage.is_good(ridge())
}

test "a dip is over 0.01 dB worse than all three figures, or fails where they all pass" {
  (spare_db, worse_db, is_dip) = each(
    (1.0, 0.009, false),
    (1.0, 0.011, true),
    (0.002, 0.001, false),
    (0.002, 0.003, true),
    (-0.002, 0.003, false),
    (-1.0, 0.011, true),
  )
  var margins = Levels { ..level(5.0), worst_db: spare_db - worse_db }
  var horizon = Levels { ..level(-0.1), worst_db: -1.5 + spare_db - worse_db }
  at = each(0..3)
  (margins.db[at], horizon.db[at]) = (spare_db, -1.5 + spare_db)
  expect point_with(margins).has_dip() == is_dip
  expect Coverage { neighborhoods: [], horizon }.has_horizon_dip(ridge()) == is_dip
}

test "unfilled, the example's four nearest neighborhoods are in nulls" {
  coverage = Coverage.of(ridge(), unfilled_drives(ridge()))
  expect coverage.neighborhoods.map(one => one.is_covered()) == [false, false, false, false, true]
  expect coverage.covered_count() == 1
  expect coverage.keeps_horizon(ridge()) and not coverage.is_good(ridge())
}
