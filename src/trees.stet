// Proposes trees of dividers that are in stock, and have exactly one output for each panel.
import random { Rng }
import ./harness { output_signals }
import ./site { Site }
import ./wiring { Output, Wiring }

// Returns none only if the stock can't make any tree of the right size.
pub fn draw(site: Site, edit rng: Rng) -> Wiring? {
  stock = site.dividers.map(divider => divider.count)
  kinds = try choose_kinds(site, stock, site.panel_count() - 1, edit rng)
  var wiring = Wiring.new(kinds[0], output_count(site, kinds[0]))
  attach(site, edit wiring, kinds[1..], edit rng)
  wiring
}

// Returns a tree that's like this one, with its panels in no particular order.
pub fn vary(site: Site, wiring: Wiring, edit rng: Rng) -> Wiring {
  divider = rng.below(wiring.dividers.size)
  if rng.chance(0.4) { return with_other_kind(site, wiring, divider, edit rng) }
  if divider == 0 {
    return draw(site, edit rng) else panic("the stock has already made one tree")
  }

  // Cutting off a second branch lets dividers move from one to the other, or merge.
  second = if rng.chance(0.5) { rng.between(1, wiring.dividers.size - 1) } else { divider }
  var regrown = without_branches(wiring, [divider, second])
  missing = site.panel_count() - regrown.panels.size
  kinds = choose_kinds(site, spare_stock(site, regrown), missing, edit rng)
    else panic("the dividers that were cut off would fit")
  attach(site, edit regrown, kinds, edit rng)
  regrown
}

// Every tree with every order of its panels, counting each output as different. Returns none if
// there are more than `most`.
pub fn every_wiring(site: Site, most: Int) -> List<Wiring>? {
  var most_trees = most
  for panels in 2..=site.panel_count() { most_trees /= panels }
  if most_trees == 0 { return none }

  var wirings = List<Wiring>()
  for kind, divider in site.dividers {
    if divider.count == 0 { continue }
    complete(site, Wiring.new(kind, output_count(site, kind)), 0, most_trees, edit wirings)
  }

  if wirings.size > most_trees { return none }
  for panel in 1..site.panel_count() {
    wirings = wirings.flat_map(
      wiring => List.filled_by(panel + 1, other => swapped(wiring, panel, panel - other))
    )
  }

  wirings
}

// Adds each tree that can be made by fitting more dividers, until there are over `most`. The
// outputs are decided in order, so that no tree comes up twice: the first `settled` feed panels.
fn complete(site: Site, wiring: Wiring, settled: Int, most: Int, edit trees: List<Wiring>) {
  missing = site.panel_count() - wiring.panels.size
  if missing == 0 { trees.push(wiring) }
  if missing <= 0 { return }

  // With many kinds in stock, there would be too many dead ends to try.
  stock = spare_stock(site, wiring)
  var any_order = random.new(0)
  if choose_kinds(site, stock, missing, edit any_order) is none { return }

  for panel in settled..wiring.panels.size {
    for kind, count in stock {
      if trees.size > most { return }
      if count == 0 { continue }
      var grown = wiring
      grown.split(panel, kind, output_count(site, kind))
      complete(site, grown, panel, most, edit trees)
    }
  }
}

pub fn swapped(take wiring: Wiring, panel: Int, other: Int) -> Wiring {
  wiring.swap_panels(panel, other)
  wiring
}

fn output_count(site: Site, kind: Int) -> Size { site.dividers[kind].shares.size }

fn spare_stock(site: Site, wiring: Wiring) -> List<Size> {
  List.filled_by(site.dividers.size, kind => site.dividers[kind].count - wiring.count_of_kind(kind))
}

// Chooses dividers that together add exactly `missing` outputs. Each takes up one output and adds
// its own, so this is a subset sum, which is solved over the stock in a random order.
fn choose_kinds(site: Site, stock: [Size], missing: Int, edit rng: Rng) -> List<Size>? {
  var pile = List<Size>()
  for kind, count in stock {
    pile.grow_by(min(count, missing / (output_count(site, kind) - 1)), kind)
  }

  rng.shuffle(edit pile)

  // For each total that has been reached, the last divider of the first choice that reached it.
  var last_kinds: List<Size?> = List.filled(missing + 1, none)
  for kind in pile {
    added = output_count(site, kind) - 1
    for total in reverse added..missing + 1 {
      is_reached = total == added or last_kinds[total - added] is not none
      if is_reached and last_kinds[total] is none { last_kinds[total] = kind }
    }
  }

  var kinds = List<Size>(), left = missing
  while left > 0 {
    kind = try last_kinds[left]
    kinds.push(kind)
    left -= output_count(site, kind) - 1
  }

  kinds
}

// Usually splits the strongest output, since a very uneven feed loses too much at the horizon.
fn attach(site: Site, edit wiring: Wiring, kinds: [Size], edit rng: Rng) {
  random_share = if rng.chance(0.7) { 0.0 } else { rng.float() }
  for kind in kinds {
    panel = if rng.chance(random_share) {
      rng.below(wiring.panels.size)
    } else {
      output_signals(site, wiring).find_max_by(signal => signal.power) else panic("no outputs")
    }

    wiring.split(panel, kind, output_count(site, kind))
  }
}

// Changes a divider to a kind of the same size. If those are all fitted, two dividers trade places.
fn with_other_kind(site: Site, take wiring: Wiring, divider: Int, edit rng: Rng) -> Wiring {
  fitted = wiring.dividers[divider]
  var kinds = List<Size>()
  for kind, other in site.dividers {
    if other.count > 0 and other.shares.size == fitted.output_count { kinds.push(kind) }
  }

  kind = rng.choice(kinds) else panic("the divider's own kind is in stock")
  if spare_stock(site, wiring)[kind] == 0 {
    donor = wiring.dividers.find_where(other => other.kind == kind) else panic("all are fitted")
    wiring.set_kind(donor, fitted.kind)
  }

  wiring.set_kind(divider, kind)
  wiring
}

// Leaves out these dividers and all that they feed. The first divider always stays.
fn without_branches(wiring: Wiring, branches: [Int]) -> Wiring {
  var pruned = Wiring.new(wiring.dividers[0].kind, wiring.dividers[0].output_count)
  var kept: List<Int> = [0]  // where each of `pruned`'s dividers was in `wiring`
  for at, fitted in wiring.dividers {
    if branches.has(at) { continue }
    source = fitted.source else continue
    parent = kept.find(source.divider) else continue
    panel = pruned.panels.find(Output { divider: parent, number: source.number })
      else panic("each output feeds one thing")
    pruned.split(panel, fitted.kind, fitted.output_count)
    kept.push(at)
  }

  pruned
}
