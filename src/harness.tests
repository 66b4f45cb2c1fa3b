import ./samples { ridge, ridge_keeping, ridge_wiring }

test "a panel's signal has passed through each divider above it, and its own cable" {
  site = ridge()
  harness = Harness.new(site, ridge_wiring(), [0, 0, 0, 0, 0, 0, 0, 80])
  expect harness.lengths == [5.2, 4.15, 3.1, 2.05, 2.05, 3.1, 4.15, 6.0]

  // 30% / 4, less 0.05 + 0.08 + 0.174 dB. The delay is 0.9 + 1.3 ns, and 6 m at 0.88 c.
  bottom = harness.signals(site)[7]
  expect bottom.power.is_near(0.069930, 0.000001)
  expect bottom.delay_ns.is_near(24.943, 0.001)
}

test "a kept cable isn't cut, whatever is asked for" {
  site = ridge_keeping("[null, 4.15, null, null, null, null, null, 9]")
  expect Harness.new(site, ridge_wiring(), [1; 8]).lengths
    == [5.21, 4.15, 3.11, 2.06, 2.06, 3.11, 4.16, 9]
}

test "without losses, the panels get all of the power" {
  var site = ridge()
  for edit divider in site.dividers { divider.loss_db = 0.0 }
  expect output_signals(site, ridge_wiring()).sum(signal => signal.power).is_near(1.0, 1e-12)
}

test "a wiring isn't in stock if it has too many of a kind, or one that doesn't exist" {
  site = ridge()
  var wiring = ridge_wiring()
  expect is_in_stock(site, wiring)

  wiring.split(0, 2, 4)
  expect not is_in_stock(site, wiring)
  expect not is_in_stock(site, Wiring.new(3, 2))
  expect not is_in_stock(site, Wiring.new(0, 8))
}
