import ./harness { is_in_stock }
import ./samples { ridge }
import ./site { Divider }

type Panels = Int where 2 <= it <= 14
type Ways = Int where 2 <= it <= 6
type Count = Int where 0 <= it <= 3

fn stocked_site(panels: Panels, stock: [(Ways, Count)]) -> Site {
  var site = ridge()
  site.antenna.reach_m = List.filled(panels, 1.0)
  site.dividers = List.filled_by(stock.size, kind => {
    (ways, count) = stock[kind]
    Divider { name: "{kind}", shares: List.filled(ways, 1.0), count }
  })

  site
}

// Tries every number of every kind.
fn can_make(outputs: Int, stock: [(Ways, Count)]) -> Bool {
  [(ways, count), ..] = stock else return outputs == 1
  for used in 0..=count {
    if can_make(outputs - used * (ways - 1), stock[1..]) { return true }
  }

  false
}

test "a tree is found whenever there is one, and all its variations fit the stack and the stock" (
  panels: Panels,
  stock: [(Ways, Count); 4],
  seed: u8,
) {
  site = stocked_site(panels, stock)
  var rng = random.new(seed)
  drawn = draw(site, edit rng)
  expect (drawn is not none) == can_make(panels, stock)

  var wiring = drawn else return
  for _ in 0..30 {
    expect wiring.panels.size == panels and is_in_stock(site, wiring)
    wiring = vary(site, wiring, edit rng)
  }
}

// How many trees have this many outputs: a first divider, and a tree or a panel on each output.
// `open` outputs are still to be decided.
fn tree_count(open: Int, outputs: Int, stock: [(Ways, Count)]) -> Int {
  if open == 0 {
    return if outputs == 0 { 1 } else { 0 }
  }

  if open > outputs { return 0 }
  var total = tree_count(open - 1, outputs - 1, stock)
  for kind, (ways, count) in stock {
    if count == 0 { continue }
    var left = copy stock
    left[kind] = (ways, count - 1)
    total += tree_count(open - 1 + ways, outputs, left)
  }

  total
}

type FewPanels = Int where 2 <= it <= 6

test "every wiring is listed once, unless there are too many" (
  panels: FewPanels,
  stock: [(Ways, Count); 3],
) {
  set_time_limit(120s)
  site = stocked_site(panels, stock)
  count = tree_count(1, panels, stock) * [1, 1, 2, 6, 24, 120, 720][panels]
  wirings = every_wiring(site, 3000) else {
    expect count > 3000
    return
  }

  expect wirings.size == count and Set.of(wirings.map(routes)).size == count
  expect wirings.all(wiring => wiring.panels.size == panels and is_in_stock(site, wiring))
  if count > 0 {
    expect every_wiring(site, count) == wirings and every_wiring(site, count - 1) is none
  }
}

// The kinds and the outputs on the way to each panel, which don't depend on the dividers' order.
fn routes(wiring: Wiring) -> List<Text> {
  wiring.panels.map(panel => {
    var route = "", next: Output? = panel
    while next is some(output) {
      route.add("{wiring.dividers[output.divider].kind}.{output.number} ")
      next = wiring.dividers[output.divider].source
    }

    route
  })
}

test "a 2-way and a 4-way wire five panels in 720 ways" {
  expect every_wiring(stocked_site(5, [(2, 1), (4, 1)]), 720)?.size == 720
}

test "hundreds of kinds that can't feed the stack are soon ruled out" {
  stock: List<(Ways, Count)> = List.filled(200, (3, 3))
  expect every_wiring(stocked_site(8, stock), 100_000)?.size == 0
}

test "with no dividers there's no tree" {
  var rng = random.new(1)
  expect draw(stocked_site(2, []), edit rng) is none
}

test "variations reach every split of four panels" {
  var site = stocked_site(4, [(2, 3), (3, 1), (4, 1)]), rng = random.new(1)
  var wiring = draw(site, edit rng) else panic("a 4-way is in stock")
  var splits = Set<Text>()
  for _ in 0..2000 {
    wiring = vary(site, wiring, edit rng)
    splits.add(output_signals(site, wiring).map(s => (1.0 / s.power).to_fixed(0)).sorted().join(""))
  }

  // Each digit is a fraction of the power, so 2488 is a half, a quarter and two eighths.
  expect splits.keys().sorted() == ["2488", "2666", "3366", "4444"]
}
