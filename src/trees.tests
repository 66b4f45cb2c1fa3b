import ./harness { is_in_stock }
import ./samples { ridge }
import ./site { Divider }

type Panels = Int where 2 <= it <= 14
type Ways = Int where 2 <= it <= 6
type Count = Int where 0 <= it <= 3

fn stocked_site(panels: Panels, stock: [(Ways, Count)]) -> Site {
  var site = ridge()
  site.antenna.reach_m = List.filled(panels, 1.0)
  site.dividers = List.filled_by(stock.size, kind => {
    (ways, count) = stock[kind]
    Divider { name: "{kind}", shares: List.filled(ways, 1.0), count }
  })

  site
}

// Tries every number of every kind.
fn can_make(outputs: Int, stock: [(Ways, Count)]) -> Bool {
  [(ways, count), ..] = stock else return outputs == 1
  for used in 0..=count {
    if can_make(outputs - used * (ways - 1), stock[1..]) { return true }
  }

  false
}

test "a tree is found whenever there is one, and all its variations fit the stack and the stock" (
  panels: Panels,
  stock: [(Ways, Count); 4],
  seed: u8,
) {
  site = stocked_site(panels, stock)
  var rng = random.new(seed)
  drawn = draw(site, edit rng)
  expect (drawn is not none) == can_make(panels, stock)

  var wiring = drawn else return
  for _ in 0..30 {
    expect wiring.panels.size == panels and is_in_stock(site, wiring)
    wiring = vary(site, wiring, edit rng)
  }
}

test "with no dividers there's no tree" {
  var rng = random.new(1)
  expect draw(stocked_site(2, []), edit rng) is none
}

test "variations reach every split of four panels" {
  var site = stocked_site(4, [(2, 3), (3, 1), (4, 1)]), rng = random.new(1)
  var wiring = draw(site, edit rng) else panic("a 4-way is in stock")
  var splits = Set<Text>()
  for _ in 0..2000 {
    wiring = vary(site, wiring, edit rng)
    splits.add(output_signals(site, wiring).map(s => (1.0 / s.power).to_fixed(0)).sorted().join(""))
  }

  // Each digit is a fraction of the power, so 2488 is a half, a quarter and two eighths.
  expect splits.keys().sorted() == ["2488", "2666", "3366", "4444"]
}
