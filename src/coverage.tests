import ./probe { unfilled_drives }
import ./samples { ridge }

test "falling short at any one frequency isn't coverage" {
  var margins = [20.0, 20.0, 20.0]
  margins[each(0..3)] = each(-0.0001, -F64.infinity(), F64.nan())
  expect not is_covered(margins)
}

test "just meeting the target and the limit is good, but passing the limit at one edge isn't" {
  var coverage = Coverage { margins_db: [[0.0, 0.0, 0.0]], horizon_loss_db: [1.5, 1.5, 1.5] }
  expect coverage.is_good(ridge())

  coverage.horizon_loss_db[each(0..3)] = 1.501
  expect not coverage.is_good(ridge())
}

test "unfilled, the example's four nearest neighborhoods are in nulls" {
  coverage = Coverage.of(ridge(), unfilled_drives(ridge()))
  expect coverage.margins_db.map(is_covered) == [false, false, false, false, true]
  expect coverage.covered_count() == 1
  expect coverage.keeps_horizon(ridge()) and not coverage.is_good(ridge())
}
