// These tests run the real main on a simulated machine. This file has the helpers, and what the
// command refuses. What it prints is tested in main_reports, main_warnings and main_expenses.
//
// Tests aren't optimized, so a full search of the example takes several seconds. A test that makes
// one begins with `set_time_limit`, in case the machine is slow. A helper can't make that call.
import json
import server/scenarios { CommandResult, run_command, start_command, write_file }
import ./plot { Costs, GrowthRow, Plot, Price, TaperRow, Tenths, ThinningRules }
import ./samples { crowding, example_json, example_with, standing, standing_example }

// The trees are cylinders that gain 2 cm and 1 m each year, so the numbers can be checked by hand.
pub fn small_plot(min_diameter_cm: Tenths = 10.0) -> Plot {
  Plot {
    area_ha: 0.1,
    trees_planted: 100,
    discount_percent: 25.0,
    growth: [cylinder_at(0), cylinder_at(20)],
    crowding: [crowding(20.0, 100.0, 1.0), crowding(40.0, 0.0, 1.0)],
    taper: [0.0, 50.0].map(height_percent => TaperRow { height_percent, diameter_percent: 100.0 }),
    prices: [Price { name: "A1", min_diameter_cm, lengths_m: [2.0], rupiah_per_m3: 1_000_000 }],
    costs: Costs { planting: 100_000, upkeep_per_year: 1_000, per_cut: 5_000, per_tree_cut: 10 },
    thinning: ThinningRules { max_percent: 30, max_count: 1 },
  }
}

pub fn cylinder_at(age: Int) -> GrowthRow {
  GrowthRow { age, diameter_cm: 2.0 * F64(age), height_m: F64(age) }
}

pub fn with_plot(land: Plot, scene: fn()) { with_plot_file(json.encode(land), scene) }

// This is for a file as an adviser wrote it, and for one that no Plot could hold.
pub fn with_plot_file(contents: [u8], scene: fn()) {
  scenarios.run(main, autostart: false, () => {
    write_file("plot.json", contents)
    scene()
  })
}

const reports = embed "reports/"

// A run that succeeds, and prints just what reports/NAME.txt has.
pub fn saved_report(name: Str) -> CommandResult {
  (_, contents) = reports.first_where(file => file.0 == "{name}.txt") else panic("no such report")
  CommandResult { stdout: contents.utf8_lossy() }
}

fn refusal(message: Str) -> CommandResult {
  CommandResult { exit_code: 2, stderr: "teak: {message}\n" }
}

test "a missing or invalid plot is refused" with scenarios {
  with_plot_file(example_json.replace(`"area_ha": 0.5`, `"area_ha": 0`), () => {
    expect run_command("other.json") == refusal(`"other.json": no such file or folder`)
    expect run_command("plot.json") == refusal(`invalid plot: "area_ha": must be 0.001 to 10000.0`)
    expect run_command("").exit_code == 2
    expect run_command("--help").stdout.contains("usage")
  })
}

test "a plot with a misspelled cost is refused" with scenarios {
  with_plot_file(example_json.replace("upkeep_per_year", "upkeep"), () => {
    result = run_command("plot.json")
    expect result.exit_code == 2 and result.stdout == "" and result.stderr.contains("invalid plot")
  })
}

test "impossible standing trees are refused" with scenarios {
  too_many = json.encode(standing_example()).replace(`"trees":330`, `"trees":361`)
  oldest = json.encode(example_with(standing(50, 80, 45.0)))
  too_old = oldest.replace(`"age":50,"trees"`, `"age":51,"trees"`)
  with_plot_file(each(too_many, too_old), () => {
    result = run_command("plot.json")
    expect result.exit_code == 2 and result.stdout == "" and result.stderr.contains("standing")
  })
}

test "an expense needs both an amount and an age" with scenarios {
  with_plot(small_plot(), () => {
    result = run_command(
      "plot.json {each("--expense 5", "--at-age 5", "--expense 0 --at-age 5", "--expense 5 --at-age 0")}"
    )
    expect result.exit_code == 2 and result.stdout == ""
  })
}

test "an expense with no age is refused by the missing option's name" with scenarios {
  with_plot_file(example_json, () => {
    result = run_command("plot.json --expense 10000000")
    expect result.exit_code == 2 and result.stdout == ""
    expect result.stderr.lines()[0].contains("--at-age")
  })
}

test "an expense before today is refused" with scenarios {
  with_plot(example_with(standing(15, 456, 19.5)), () => {
    expect run_command("plot.json --expense 20000000 --at-age 14")
      == refusal("--at-age can't be before the trees' age today, which is 15")
  })
}

test "--fewest-trees is refused without an expense" with scenarios {
  with_plot(small_plot(), () => {
    result = run_command("plot.json --fewest-trees{each("", " --at-age 5")}")
    expect result.exit_code == 2 and result.stdout == ""
    expect result.stderr.lines()[0].contains("--expense")
  })
}

test "a second expense is refused" with scenarios {
  with_plot_file(example_json, () => {
    result = run_command("plot.json --expense 50000000 --at-age 12 --expense 1000000 --at-age 13")
    expect result.exit_code == 2 and result.stdout == ""
    expect result.stderr.lines()[0].contains("--expense")
  })
}

test "each option that takes a value is refused a second time, even with the same value"
    with scenarios {
  (option, value) = each(("--expense", 5), ("--at-age", 6), ("--search-width", 58))
  again = each("{option} {value}", "{option}=7")
  with_plot(small_plot(), () => {
    expect run_command("plot.json --expense 5 --at-age 6 --search-width 58 {again}")
      == refusal("{option} was given twice (see --help)")
  })
}

test "--fewest-trees takes no value, so it may be given twice" with scenarios {
  with_plot(small_plot(), () => {
    command = "plot.json --expense 5 --at-age 6 --fewest-trees"
    once = run_command(command)
    expect once.exit_code == 0 and run_command("{command} --fewest-trees") == once
  })
}

test "a reader that goes away ends the tool with 141" with scenarios {
  with_plot(small_plot(), () => {
    process = start_command("plot.json")
    process.close_output()
    expect process.wait_for_exit(1m) == 141
  })
}
