// Plots that the tests of several modules share.
import ./plot { Plot }

pub const example_json: [u8] = embed "../examples/plot.json"

pub fn example() -> Plot {
  plot.read(example_json) catch e { panic("the example is invalid: {e}") }
}
