test "the horizon's limit outranks coverage, which outranks the shortfall, and then the loss" {
  base = Rank { excess_db: 1.0, uncovered: 1.0, shortfall: 1.0, loss_db: 1.0 }
  expect Rank { excess_db: 0.0, uncovered: 9.0, shortfall: 9.0, loss_db: 9.0 } < base
  expect Rank { ..base, uncovered: 0.0, shortfall: 9.0, loss_db: 9.0 } < base
  expect Rank { ..base, shortfall: 0.0, loss_db: 9.0 } < base
  expect Rank { ..base, loss_db: 0.0 } < base
}
