// teak PLOT
//
// Exits with 2 if the command line or the plot is wrong, and with 3 if the output was lost.
import cli
import io
import system
import ./advice
import ./plot
import ./report

// Finds when to thin and fell a teak plot, for the best long-run value from the land.
data Options {
  plot_file: cli.File,  // a JSON file with the plot's curves, prices and rules
}

Options is cli.Cli { plot_file as "PLOT" }

fn complain(exit_code: u8, message: Str) -> u8 {
  io.report(exit_code, "teak: {system.unquoted_line(message)}")
}

fn main() -> u8 {
  options = cli.read<Options>("teak") catch e { return cli.report(e) }
  source = io.read(options.plot_file.path()) catch e { return complain(2, "{e}") }
  land = plot.read(source) catch e { return complain(2, "invalid plot: {e}") }

  text = report.full(land, advice.advise(land))
  io.with_stdout(add => add(text)) catch e { return complain(3, "the output is incomplete: {e}") }

  0
}
