// Runs the large press that the package is tuned on, and prints totals that any change to the
// dispatcher's answers would disturb.

import cli
import ./large_press { LargePress }

// Simulates a press with 48 lines and 120 devices, three of which fail for the middle half of its
// run.
data Options {
  seconds: RunSeconds = 1200,  // how much simulated time to run for
}

type RunSeconds = Int where it > 0, "has to be more than 0"

Options is cli.Cli { seconds as "--seconds" }

fn main() -> u8 {
  options = cli.read<Options>("large_press") catch e { return cli.report(e) }
  var press = LargePress.new(options.seconds * 1s)
  for second in 1..=options.seconds {
    press.run_until(second * 1s)
    press.read_reports()
  }

  Console.print(press.summary())
  0
}
