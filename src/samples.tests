// Sites that the tests of several modules share.
import ./site { Site }

pub const ridge_json: Str = embed "../examples/ridge.json"

pub fn ridge() -> Site {
  Site.parse(ridge_json) catch e { panic("the example is invalid: {e}") }
}
