import ./samples { ridge, ridge_keeping }

test "cables may run two wavelengths past the longest reach, or 16 steps if that's more" {
  var site = ridge()
  expect Problem.new(site).max_spare_steps[..4] == [93, 198, 303, 408]

  site.cable.step_m = 0.25
  expect Problem.new(site).max_spare_steps[..4] == [16, 20, 24, 28]
}

test "cables may run as far past the longest kept cable, if that's longer than every reach" {
  (length, most) = each(("4.5", [93, 303, 408]), ("9", [473, 683, 788]))
  problem = Problem.new(ridge_keeping("[null, {length}, null, null, null, null, null, null]"))
  expect [0, 2, 3].map(panel => problem.max_spare_steps[panel]) == most
}
