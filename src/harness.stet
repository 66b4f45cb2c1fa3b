// A design that can be built: the dividers, and a cable to each panel.
import ./cable
import ./site { Channel, Meters, Site, kept_cables_fit }
import ./wave { Ray, power_ratio }
import ./wiring { Output, Wiring }

pub type Harness {
  pub readonly wiring: Wiring,
  pub readonly lengths: List<Meters>,  // of each panel's cable
}

// The harness feeds each of the site's panels, and can be made from what's in stock.
pub spec fn can_be_built(site: Site, harness: Harness) -> Bool {
  harness.wiring.panels.size == site.antenna.reach_m.size
    and harness.lengths.size == site.antenna.reach_m.size
    and (every panel, length in harness.lengths {
      length >= site.antenna.reach_m[panel] and length.units % site.cable.step_m.units == 0
    })
    and stock_is_enough(site, harness.wiring)
}

// Each cable that the site keeps is on its own panel, at exactly the length that was given.
pub spec fn keeps_cables(site: Site, harness: Harness) -> Bool {
  entries = site.antenna.keep_m else return true
  entries.size == harness.lengths.size and every panel, entry in entries {
    if entry is some(length) { harness.lengths[panel] == length }
  }
}

// Each divider is of a kind that the site lists, with that kind's outputs, and no kind runs out.
pub spec fn stock_is_enough(site: Site, wiring: Wiring) -> Bool {
  (every fitted in wiring.dividers {
    fitted.kind < site.dividers.size
      and fitted.output_count == site.dividers[fitted.kind].shares.size
  })
    and (every kind, divider in site.dividers {
      wiring.dividers.count(fitted => fitted.kind == kind) <= divider.count
    })
}

// This is the only way to make a Harness, so its claims hold for every design that's printed.
// A kept cable has the site's length for it, whatever its spare steps are.
pub fn Harness.new(site: Site, wiring: Wiring, spare_steps: [Size]) -> Harness {
  require wiring.panels.size == site.panel_count(), spare_steps.size == site.panel_count()
  require is_in_stock(site, wiring)
  proved require kept_cables_fit(site)

  claim can_be_built(site, result)
  claim keeps_cables(site, result)

  var lengths = List<Meters>()
  for panel, reach in site.antenna.reach_m {
    lengths.push(match site.kept_length(panel) {
      some(length) => length
      none => cable.cut(reach, site.cable.step_m, spare_steps[panel])
    })
  }

  Harness { wiring, lengths }
}

pub fn is_in_stock(site: Site, wiring: Wiring) -> Bool {
  claim result == stock_is_enough(site, wiring)

  wiring.dividers.all(fitted => {
    divider = site.dividers.get(fitted.kind) else return false
    fitted.output_count == divider.shares.size
      and wiring.count_of_kind(fitted.kind) <= divider.count
  })
}

// What reaches each panel, at the end of its cable.
pub fn Harness.signals(self, site: Site) -> List<Signal> {
  outputs = output_signals(site, @wiring)
  List.filled_by(outputs.size, panel => outputs[panel].through_cable(site, @lengths[panel]))
}

pub fn Harness.drives(self, site: Site) -> List<Ray> {
  @signals(site).map(signal => signal.ray(site.channel))
}

// What's left of the transmitter's signal somewhere in the harness. It starts with a power of 1.
pub data Signal { power: F64, delay_ns: F64 }

pub fn Signal.ray(self, channel: Channel) -> Ray { Ray.new(channel, @power.sqrt(), @delay_ns) }

pub fn Signal.through_cable(self, site: Site, length: Meters) -> Signal {
  Signal {
    power: @power * cable.efficiency(site.cable, length),
    delay_ns: @delay_ns + cable.delay_ns(site.cable, length),
  }
}

fn Signal.through_divider(self, site: Site, wiring: Wiring, output: Output) -> Signal {
  divider = site.dividers[wiring.dividers[output.divider].kind]
  share = divider.shares[output.number] / divider.shares.sum()
  Signal {
    power: @power * share * power_ratio(-divider.loss_db),
    delay_ns: @delay_ns + divider.assumed_delay_ns(),
  }
}

// What goes into each panel's cable.
pub fn output_signals(site: Site, wiring: Wiring) -> List<Signal> {
  var inputs = List<Signal>()
  for fitted in wiring.dividers {
    inputs.push(match fitted.source {
      none => Signal { power: 1.0, delay_ns: 0.0 }
      some(output) => inputs[output.divider].through_divider(site, wiring, output)
    })
  }

  wiring.panels.map(output => inputs[output.divider].through_divider(site, wiring, output))
}
