import random
import ./coverage { Coverage }
import ./samples { ridge, ridge_keeping, ridge_wiring }
import ./trees

type Panel = Int where 0 <= it < 8
type Change = lengthen(Panel, i16) | rewire(u8, Panel?) | trim

test "a new draft loses only what its hardware does" {
  problem = Problem.new(ridge())
  draft = Draft.new(problem, ridge_wiring())

  // Each panel is 6.6 mm of cable later than the one above it, which tilts the beam by 0.41°.
  expect draft.finish(ridge()).lengths == [5.2, 5.21, 5.21, 5.22, 5.23, 5.23, 5.24, 5.25]

  // The dividers lose 0.13 dB, the cables 0.15, and the uneven split 0.18.
  expect (-10.0 * draft.at_horizon.weakest_power().log10()).is_near(0.47, 0.01)
}

test "a cable that would be too short gains a wavelength, which is 46.4 steps" {
  problem = Problem.new(ridge())
  var draft = Draft.new(problem, ridge_wiring())
  draft.lengthen(problem, 0, -3.0)
  expect draft.spare_steps[0] == 43
}

test "a draft with a kept cable isn't trimmed" {
  problem = Problem.new(ridge_keeping("[null, 9, null, null, null, null, null, null]"))
  var draft = Draft.new(problem, ridge_wiring())
  for panel in 0..8 { draft.recut(problem, panel, 20) }
  draft.trim(problem)
  expect draft.spare_steps == [20, 485, 20, 20, 20, 20, 20, 20]
}

test "a cable may run further by the delay of the dividers that its panel isn't behind" {
  var site = ridge()
  site.antenna.reach_m = [2.0, 2.0, 2.0]
  site.dividers[0].delay_ns = 40.0
  var wiring = Wiring.new(0, 2)
  wiring.split(0, 0, 2)

  // 40 ns is 1,055 steps.
  problem = Problem.new(site)
  draft = Draft.new(problem, wiring)
  expect [0, 1, 2].map(panel => draft.max_spare_steps(problem, panel)) == [1055 + 93, 93, 93]
}

test "new cables can follow a kept one onto a slower output" {
  var site = ridge()
  site.antenna.reach_m = [2.0, 2.0, 2.0]
  site.antenna.keep_m = [12.55, none, none]
  site.dividers[0].delay_ns = 40.0
  var wiring = Wiring.new(0, 2)
  wiring.split(0, 0, 2)

  problem = Problem.new(site)
  var draft = Draft.new(problem, wiring)
  expect draft.finish(site).lengths == [12.55, 2, 2.01]

  // The top panel gains 40 ns, which is 10.55 m, and the middle one loses as much.
  wiring.swap_panels(0, 1)
  draft.rewire(problem, wiring, following: 0)
  expect draft.finish(site).lengths == [12.55, 23.11, 12.56]
}

test "the panels' waves change with a slower divider, even if no cable has to" {
  var site = ridge()
  site.antenna.reach_m = [2.0, 2.0]
  site.antenna.keep_m = [6, none]
  site.dividers[1].shares = [1.0, 1.0]
  (site.dividers[0].delay_ns, site.dividers[1].delay_ns) = (1.0, 1.5)

  problem = Problem.new(site)
  var draft = Draft.new(problem, Wiring.new(0, 2))
  draft.rewire(problem, Wiring.new(1, 2), following: 0)
  expect draft.drives == draft.finish(site).drives(site)
}

test "after any changes, the running sums agree with the finished harness" (changes: List<Change>) {
  site = each(ridge(), ridge_keeping("[5.2, null, null, 9, null, null, 4.4, null]"))
  problem = Problem.new(site)
  var draft = Draft.new(problem, ridge_wiring())
  for change in changes {
    match change {
      :lengthen(panel, steps) => draft.lengthen(problem, panel, F64(steps))
      :rewire(seed, following) => {
        var rng = random.new(seed)
        draft.rewire(problem, trees.vary(site, draft.wiring, edit rng), following)
      }
      :trim => draft.trim(problem)
    }

    for panel, steps in draft.spare_steps { expect steps <= draft.max_spare_steps(problem, panel) }
  }

  coverage = Coverage.of(site, draft.finish(site).drives(site))
  expect (-10.0 * draft.at_horizon.weakest_power().log10()).is_near(
    coverage.losses_db().sorted()[2],
    1e-6,
  )
  for at, received in draft.at_points {
    for i in 0..3 {
      expect received.levels_db()[i].is_near(coverage.neighborhoods[at].margins.db[i], 1e-6)
    }
  }
}
