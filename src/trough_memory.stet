// How the search keeps an eye on the frequencies between the center and the edges, since it can't
// afford to sweep the channel for every draft.
import ./phasor { Phasor }
import ./probe { Probe, arrival }
import ./wave { Ray }

const troughs_remembered = 16

// Where surveys have lately found the horizon, or one neighborhood, to be weakest. It's never
// stronger than it is at any of these, so a design can't keep hiding the same trough.
pub type TroughMemory { seen: List<Seen> }

data Seen { probe: Probe, mhz: F64, received: List<Phasor> }  // from each panel

pub fn TroughMemory.new() -> TroughMemory { TroughMemory { seen: [] } }
pub fn TroughMemory.is_empty(self) -> Bool { @seen.is_empty() }

pub fn TroughMemory.add(edit self, take probe: Probe, mhz: F64, drives: [Ray]) {
  received =
    List.filled_by(drives.size, panel => received_at(mhz, drives[panel], probe.paths[panel]))
  @seen.push(Seen { probe, mhz, received })
  if @seen.size > troughs_remembered { _ = @seen.remove(0) }
}

// `changed` has each panel whose drive isn't what it was at the last call.
pub fn TroughMemory.weakest_power(edit self, drives: [Ray], changed: [Int]) -> F64 {
  var weakest = F64.infinity()
  for edit trough in @seen {
    for panel in changed {
      trough.received[panel] = received_at(trough.mhz, drives[panel], trough.probe.paths[panel])
    }

    weakest = min(weakest, Phasor.sum(trough.received).power())
  }

  weakest
}

fn received_at(mhz: F64, drive: Ray, path: Ray) -> Phasor {
  both = arrival(drive, path)
  Phasor.delayed(mhz, both.amplitude, both.delay_ns)
}
