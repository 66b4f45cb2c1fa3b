// A tree of dividers, and the output that feeds each panel.

// An output of the divider at that position in a wiring. Both count from 0.
pub data Output { divider: Size, number: Size }

pub data Fitted {
  kind: Size,  // its position in the site's list of dividers
  output_count: Size,
  source: Output?,  // none for the transmitter
}

pub type Wiring {
  pub readonly dividers: List<Fitted>,
  pub readonly panels: List<Output>,  // from the top down
}
  // Every output feeds exactly one panel or divider, and nothing hangs on one that isn't there.
  claim every output: Output {
    load_count(@dividers, @panels, output) == if exists(@dividers, output) { 1 } else { 0 }
  }
  // The transmitter feeds just the first divider, and its power reaches all the others.
  claim every at, divider in @dividers {
    if divider.source is some(output) { output.divider < at } else { at == 0 }
  }

spec fn exists(dividers: [Fitted], output: Output) -> Bool {
  output.divider < dividers.size and output.number < dividers[output.divider].output_count
}

spec fn load_count(dividers: [Fitted], panels: [Output], output: Output) -> Int {
  panels.count(source => source == output) + dividers.count(divider => divider.source == output)
}

fn outputs_of(divider: Size, output_count: Size) -> List<Output> {
  claim every output: Output {
    result.count(source => source == output)
      == if output.divider == divider and output.number < output_count { 1 } else { 0 }
  }

  var outputs = List<Output>()
  for number in 0..output_count { outputs.push(Output { divider, number }) }

  outputs
}

// One divider, with a panel on each output.
pub fn Wiring.new(kind: Size, output_count: Size) -> Wiring {
  Wiring {
    dividers: [Fitted { kind, output_count, source: none }],
    panels: outputs_of(0, output_count),
  }
}

// Fits a divider in place of a panel. Its outputs get panels at the bottom of the stack.
pub fn Wiring.split(edit self, panel: Size, kind: Size, output_count: Size) {
  require panel < @panels.size

  source = @panels.remove(panel)
  @panels.append(outputs_of(@dividers.size, output_count))
  @dividers.push(Fitted { kind, output_count, source })
}

pub fn Wiring.swap_panels(edit self, a: Size, b: Size) {
  require a < @panels.size, b < @panels.size

  @panels.swap(a, b)
}

// Replaces a divider with one of another kind, which has as many outputs.
pub fn Wiring.set_kind(edit self, divider: Size, kind: Size) {
  require divider < @dividers.size

  @dividers[divider].kind = kind
}

pub fn Wiring.count_of_kind(self, kind: Int) -> Int {
  @dividers.count(divider => divider.kind == kind)
}

test "a split takes a panel's output, and adds its own" {
  var wiring = Wiring.new(0, 2)
  wiring.split(0, 1, 3)
  wiring.swap_panels(0, 3)
  expect wiring.dividers[1].source == Output { divider: 0, number: 0 }
  expect wiring.panels.map(output => (output.divider, output.number))
    == [(1, 2), (1, 0), (1, 1), (0, 1)]

  wiring.set_kind(0, 1)
  expect wiring.count_of_kind(1) == 2
}
