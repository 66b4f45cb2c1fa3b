// Sites that the tests of several modules share.
import ./site { Site }
import ./wiring { Wiring }

pub const ridge_json: Str = embed "../examples/ridge.json"

pub fn ridge() -> Site {
  Site.parse(ridge_json) catch e { panic("the example is invalid: {e}") }
}

// The example's 70/30 divider, with a 4-way on each output. The top four panels get the 70.
pub fn ridge_wiring() -> Wiring {
  var wiring = Wiring.new(1, 2)
  wiring.split(0, 2, 4)
  wiring.split(0, 2, 4)
  wiring
}
