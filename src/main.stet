// teak PLOT [--expense RUPIAH --at-age YEARS [--fewest-trees]] [--search-width N]
//
// Exits with 2 if the command line or the plot is wrong, and with 3 if the output was lost.
import cli
import io
import system
import ./advice
import ./expense { Amount, DueAge, Expense }
import ./plot
import ./report
import ./search

// Finds when to thin and fell a teak plot, for the best long-run value from the land.
data Options {
  plot_file: cli.File,  // a JSON file with the plot's curves, prices and rules
  expense: Amount?,  // a family expense that the plot has to pay for
  at_age: DueAge?,  // the trees' age when that money is needed
  fewest_trees: Bool,  // also say how few trees could be thinned to pay the expense
  search_width: search.Width = search.default_width,  // how many schedules to grow side by side
}
  where (expense is none) == (at_age is none), "--expense and --at-age go together",
    not fewest_trees or expense is not none, "--fewest-trees needs --expense and --at-age"

Options is cli.Cli {
  plot_file as "PLOT", expense as "--expense RUPIAH", at_age as "--at-age YEARS"
}

fn Options.family_expense(self) -> Expense? { Expense { rupiah: try @expense, age: try @at_age } }

fn complain(exit_code: u8, message: Str) -> u8 {
  io.report(exit_code, "teak: {system.unquoted_line(message)}")
}

fn main() -> u8 {
  options = cli.read<Options>("teak", reject_repeats: true) catch e { return cli.report(e) }
  source = io.read(options.plot_file.path()) catch e { return complain(2, "{e}") }
  land = plot.read(source) catch e { return complain(2, "invalid plot: {e}") }
  if options.at_age is some(age) and age < land.today() {
    return complain(2, "--at-age can't be before the trees' age today, which is {land.today()}")
  }

  advised = advice.advise(land, options.search_width)
  text = report.full(land, advised, options.family_expense(), options.fewest_trees)
  io.with_stdout(add => add(text)) catch e { return complain(3, "the output is incomplete: {e}") }

  0
}
