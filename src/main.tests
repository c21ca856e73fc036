// These tests run the real main on a simulated machine.
import json
import server/scenarios { CommandResult, run_command, start_command, write_file }
import ./plot { Costs, GrowthRow, Plot, Price, TaperRow, Tenths, ThinningRules }
import ./samples { crowding, example, example_json, example_with, standing, standing_example }

// The trees are cylinders that gain 2 cm and 1 m each year, so the numbers can be checked by hand.
fn small_plot(min_diameter_cm: Tenths = 10.0) -> Plot {
  Plot {
    area_ha: 0.1,
    trees_planted: 100,
    discount_percent: 25.0,
    growth: [cylinder_at(0), cylinder_at(20)],
    crowding: [crowding(20.0, 100.0, 1.0), crowding(40.0, 0.0, 1.0)],
    taper: [0.0, 50.0].map(height_percent => TaperRow { height_percent, diameter_percent: 100.0 }),
    prices: [Price { name: "A1", min_diameter_cm, lengths_m: [2.0], rupiah_per_m3: 1_000_000 }],
    costs: Costs { planting: 100_000, upkeep_per_year: 1_000, per_cut: 5_000, per_tree_cut: 10 },
    thinning: ThinningRules { max_percent: 30, max_count: 1 },
  }
}

fn cylinder_at(age: Int) -> GrowthRow {
  GrowthRow { age, diameter_cm: 2.0 * F64(age), height_m: F64(age) }
}

fn with_plot(land: Plot, scene: fn()) { with_plot_file(json.encode(land), scene) }

// This is for a file as an adviser wrote it, and for one that no Plot could hold.
fn with_plot_file(contents: [u8], scene: fn()) {
  scenarios.run(main, autostart: false, () => {
    write_file("plot.json", contents)
    scene()
  })
}

const reports = embed "reports/"

// A run that succeeds, and prints just what reports/NAME.txt has.
fn saved_report(name: Str) -> CommandResult {
  (_, contents) = reports.first_where(file => file.0 == "{name}.txt") else panic("no such report")
  CommandResult { stdout: contents.utf8_lossy() }
}

fn refusal(message: Str) -> CommandResult {
  CommandResult { exit_code: 2, stderr: "teak: {message}\n" }
}

test "prints the schedule, the logs, the income and the cost of felling early" with scenarios {
  with_plot(small_plot(), () => {
    expect run_command("plot.json") == saved_report("small_plot")
  })
}

test "a harvest at the end of the growth data is flagged" with scenarios {
  with_plot(Plot { ..small_plot(), growth: [cylinder_at(0), cylinder_at(8)] }, () => {
    expect run_command("plot.json").stdout.starts_with("""
      Don't thin. Fell at age 8.

      WARNING: This harvest age is limited by the growth data, which ends at age 8.
      A later harvest may be better. Add older ages to the growth curve.

      SCHEDULE
      """)
  })
}

test "a stand that outgrows the crowding data is flagged" with scenarios {
  rows = [crowding(20.0, 100.0, 1.0), crowding(21.0, 100.0, 1.0)]
  with_plot(Plot { ..small_plot(), crowding: rows }, () => {
    expect run_command("plot.json").stdout.contains("but the crowding data ends at 21.\n")
  })
}

// Unthinned, these trees are still growing into their price class when the data ends.
test "a never-thinned harvest at the end of the growth data is flagged" with scenarios {
  with_plot(small_plot(min_diameter_cm: 25.0), () => {
    printed = run_command("plot.json").stdout
    expect printed.starts_with("Thin at age 7. Fell at age 14.\n\nSCHEDULE")
    expect printed.contains("""
        if never thinned, and felled at age 20    -105,234
      The never-thinned harvest age is limited by the growth data, so its value may be understated.

      FELLING EARLY
      """)
  })
}

test "a never-thinned stand that outgrows the crowding data is flagged" with scenarios {
  rows = [crowding(20.0, 100.0, 1.0), crowding(30.0, 50.0, 1.0)]
  with_plot(Plot { ..small_plot(), crowding: rows }, () => {
    printed = run_command("plot.json").stdout
    expect printed.starts_with("Thin at age 8. Fell at age 12.\n\nSCHEDULE")
    expect printed.contains(
      "The never-thinned stand outgrows the crowding data, so its value may be overstated.\n\n"
    )
  })
}

test "a plot that loses all of its trees doesn't pay" with scenarios {
  rows = [crowding(20.0, 100.0, 100.0), crowding(40.0, 0.0, 100.0)]
  with_plot(Plot { ..small_plot(), crowding: rows }, () => {
    printed = run_command("plot.json").stdout
    expect printed.contains("WARNING: Teak doesn't pay here at a discount rate of 25%.")
    expect printed.contains("0 thinned + 100 lost + 0 felled = 100 planted")
    expect printed.ends_with("No earlier harvest would raise any cash.\n")
  })
}

// The small plot has 1 + 3 * 3 schedules by age 3, and 13 once it's thinned at age 4.
test "a search that had to drop schedules says so" with scenarios {
  with_plot(small_plot(), () => {
    expect run_command("plot.json --search-width 10").stdout.contains(
      "WARNING: There were too many schedules to compare them all for harvests after age 4."
    )
    expect not run_command("plot.json --search-width 58").stdout.contains("WARNING")
  })
}

// Returns the lines below the expense's heading.
fn expense_answer(rupiah: Int, age: Int, options: Str = "") -> List<Text> {
  printed = run_command("plot.json --expense {rupiah} --at-age {age} {options}").stdout
  (_, answer) = printed.cut_text("FAMILY EXPENSE of Rp {rupiah.with_commas()} at age {age}\n")
  (answer else "").lines().map(line => "{line}")
}

test "says how to meet a family expense" with scenarios {
  with_plot(small_plot(), () => {
    expect expense_answer(2_000_000, 8) == [
      "That year's thinning raises Rp 2,166,178, which covers the expense.",
      "Keep to the schedule.",
    ]
    expect expense_answer(7_000_000, 8) == [
      "Felling then raises Rp 7,393,088, which covers the expense.",
      "It costs Rp 656,418, against keeping to the schedule.",
      "If it can wait, the planned harvest at age 12 raises Rp 16,529,413, with no early felling.",
    ]

    // Age 10 isn't the first to raise this much, since age 8 does too.
    expect expense_answer(7_000_000, 9) == [
      "Felling then raises Rp 6,610,570, which is Rp 389,430 short.",
      "After age 9, felling first raises enough at age 10, at a cost of Rp 2,001,042.",
      "If it can wait, the planned harvest at age 12 raises Rp 16,529,413, with no early felling.",
    ]
    expect expense_answer(Int.max_value(), 1) == [
      "Felling then raises no cash.",
      "If the planned thinnings are made, no later felling up to the planned harvest raises enough.",
      "Saving the cash of every planned cut from age 8 to 12 raises Rp 18,695,591, which is Rp 9,223,372,036,836,080,216 short.",
    ]
    expect expense_answer(17_000_000, 9) == [
      "Felling then raises Rp 6,610,570, which is Rp 10,389,430 short.",
      "No later felling, up to the planned harvest, raises enough.",
    ]
    expect expense_answer(17_000_000, 12) == [
      "The planned harvest at age 12 raises Rp 16,529,413, which is Rp 470,587 short.",
      "No later harvest was tried for this expense.",
    ]
  })
}

// No log sells before the thinning at age 8.
test "a family that has to wait isn't told to fell when a thinning would do" with scenarios {
  with_plot(small_plot(min_diameter_cm: 15.0), () => {
    expect expense_answer(2_166_178, 7) == [
      "Felling then raises no cash.",
      "The planned thinning at age 8 raises Rp 2,166,178, which covers the expense.",
    ]
  })
}

test "an expense needs both an amount and an age" with scenarios {
  with_plot(small_plot(), () => {
    result = run_command(
      "plot.json {each("--expense 5", "--at-age 5", "--expense 0 --at-age 5", "--expense 5 --at-age 0")}"
    )
    expect result.exit_code == 2 and result.stdout == ""
  })
}

test "a missing or invalid plot is refused" with scenarios {
  with_plot_file(example_json.replace(`"area_ha": 0.5`, `"area_ha": 0`), () => {
    expect run_command("other.json") == refusal(`"other.json": no such file or folder`)
    expect run_command("plot.json") == refusal(`invalid plot: "area_ha": must be 0.001 to 10000.0`)
    expect run_command("").exit_code == 2
    expect run_command("--help").stdout.contains("usage")
  })
}

test "a reader that goes away ends the tool with 141" with scenarios {
  with_plot(small_plot(), () => {
    process = start_command("plot.json")
    process.close_output()
    expect process.wait_for_exit(1m) == 141
  })
}

test "a plot that was never thinned can be thinned today" with scenarios {
  set_time_limit(120s)
  with_plot(example_with(standing(15, 456, 19.5)), () => {
    expect run_command("plot.json --expense 30000000 --at-age 15") == saved_report("never_thinned")
  })
}

test "a plot that was thinned last year has to wait, and has one thinning left" with scenarios {
  set_time_limit(120s)
  with_plot(standing_example(), () => {
    expect run_command("plot.json --expense 20000000 --at-age 15")
      == saved_report("thinned_last_year")
  })
}

test "a plot that's to be felled today has no table of early fellings" with scenarios {
  set_time_limit(120s)
  thinned = [(5, 40), (6, 30), (12, 230), (24, 10)]
  with_plot(example_with(standing(24, 200, 27.3, thinned)), () => {
    expect run_command("plot.json") == saved_report("felled_today")
  })
}

test "trees at the end of the growth data are felled today, and flagged" with scenarios {
  set_time_limit(120s)
  with_plot(example_with(standing(50, 80, 45.0)), () => {
    expect run_command("plot.json --expense 1000000 --at-age 50")
      == saved_report("end_of_growth_data")
  })
}

test "the next planting has its own notes, and decides whether teak pays" with scenarios {
  set_time_limit(120s)
  short_data = Plot {
    ..example_with(standing(2, 550, 4.5)),
    growth: example().growth[..4],
    crowding: example().crowding[..2],
    costs: Costs { ..example().costs, planting: 60_000_000 },
    thinning: ThinningRules { ..example().thinning, max_count: 2, first_age: 9 },
  }

  with_plot(short_data, () => {
    expect run_command("plot.json") == saved_report("next_planting_notes")
  })
}

test "impossible standing trees are refused" with scenarios {
  too_many = json.encode(standing_example()).replace(`"trees":330`, `"trees":361`)
  oldest = json.encode(example_with(standing(50, 80, 45.0)))
  too_old = oldest.replace(`"age":50,"trees"`, `"age":51,"trees"`)
  with_plot_file(each(too_many, too_old), () => {
    result = run_command("plot.json")
    expect result.exit_code == 2 and result.stdout == "" and result.stderr.contains("standing")
  })
}

test "an expense before today is refused" with scenarios {
  with_plot(example_with(standing(15, 456, 19.5)), () => {
    expect run_command("plot.json --expense 20000000 --at-age 14")
      == refusal("--at-age can't be before the trees' age today, which is 15")
  })
}

// Trees of age 19 have too few plans to narrow, and those of age 1 narrow as soon as seedlings do.
test "schedules that were dropped for either planting get one warning" with scenarios {
  with_plot(Plot { ..small_plot(), standing: standing(each(1, 19), 100, 2.0) }, () => {
    printed = run_command("plot.json --search-width 10").stdout
    expect printed.count("too many schedules") == 1 and printed.contains("harvests after age 4.")
  })
}

test "--fewest-trees adds a line to the end of the report, and changes nothing else"
    with scenarios {
  set_time_limit(120s)
  with_plot_file(example_json, () => {
    command = "plot.json --expense 10000000 --at-age 15"
    stdout = run_command(command).stdout
      + "Thinning 41 of the 179 trees at age 15 raises Rp 10,135,705, which covers the expense.\n"
    expect run_command("{command} --fewest-trees") == CommandResult { stdout }
  })
}

test "--fewest-trees thins a standing plot today, though it was thinned last year" with scenarios {
  set_time_limit(120s)
  (rupiah, trees, cash) = each((10_173_282, 54, "10,173,282"), (10_173_283, 55, "10,375,565"))
  with_plot(standing_example(), () => {
    expect run_command("plot.json --expense {rupiah} --at-age 15 --fewest-trees").stdout
      .ends_with("""
        If it can wait, the planned thinning at age 17 raises Rp 31,749,584, with no early felling.
        Thinning {trees} of the 330 trees at age 15 raises Rp {cash}, which covers the expense.

        """)
  })
}

test "--fewest-trees is refused without an expense" with scenarios {
  with_plot(small_plot(), () => {
    result = run_command("plot.json --fewest-trees{each("", " --at-age 5")}")
    expect result.exit_code == 2 and result.stdout == ""
    expect result.stderr.lines()[0].contains("--expense")
  })
}

// The 120 trees that were thinned today are already 40% of the 301 that stood.
test "--fewest-trees thins no more in a year whose share is used up" with scenarios {
  set_time_limit(120s)
  with_plot(example_with(standing(13, 181, 20.0, [(10, 206), (13, 120)])), () => {
    expect expense_answer(11_800_000, 13, "--fewest-trees") == [
      "Felling then raises Rp 30,818,029, which covers the expense.",
      "It costs Rp 39,919,042, against keeping to the schedule.",
      "If it can wait, the planned thinning at age 20 raises Rp 53,876,032, with no early felling.",
      "No thinning at age 13 can cover the expense.",
    ]
  })
}

// Of the 330 trees that stood, 132 may go, and 60 already have.
test "--fewest-trees may take what today's thinning left of the share" with scenarios {
  set_time_limit(120s)
  (rupiah, line) = each(
    (
      13_814_376,
      "Thinning 72 of the 270 trees at age 15 raises Rp 13,814,376, which covers the expense.",
    ),
    (13_814_377, "No thinning at age 15 can cover the expense."),
  )
  with_plot(example_with(standing(15, 270, 20.4, [(15, 60)])), () => {
    expect expense_answer(rupiah, 15, "--fewest-trees") == [
      "Felling then raises Rp 53,866,410, which covers the expense.",
      "It costs Rp 28,031,268, against keeping to the schedule.",
      "If it can wait, the planned thinning at age 20 raises Rp 50,207,025, with no early felling.",
      line,
    ]
  })
}

// These trees are 20.4 cm thick.
test "a girth that's entered as the diameter is warned of, and changes no advice" with scenarios {
  set_time_limit(120s)
  with_plot(standing_example(diameter_cm: 64.1), () => {
    result = run_command("plot.json")
    expect result.exit_code == 0 and result.stdout.starts_with("""
      Don't thin. Fell at age 15.
      Next planting: Thin at ages 10, 13 and 21. Fell at age 30.

      WARNING: The trees measure 64.1 cm, but an uncrowded tree has 25.5 cm at age 15.
      Check that this is the diameter, not the girth.

      SCHEDULE
      """)
  })
}

test "crowding data that starts where growth is already slowed is warned of" with scenarios {
  set_time_limit(120s)
  with_plot(Plot { ..example(), crowding: example().crowding[2..] }, () => {
    result = run_command("plot.json")
    expect result.exit_code == 0 and result.stdout.starts_with("""
      Thin at age 29. Fell at age 37.

      WARNING: The crowding data starts at 22 m2/ha, where growth is already slowed.
      Its first row was used below that, which may understate growth.

      SCHEDULE
      """)
  })
}

test "growth data that starts after a planned cut is warned of" with scenarios {
  set_time_limit(120s)
  with_plot(Plot { ..example(), growth: example().growth[5..] }, () => {
    result = run_command("plot.json")
    expect result.exit_code == 0 and result.stdout.starts_with("""
      Thin at ages 10, 16 and 22. Fell at age 30.

      WARNING: The growth data starts at age 30, after the cut at age 10.
      Add younger ages to the growth curve.

      SCHEDULE
      """)
  })
}

test "a family that no one felling pays is told that saving the planned cuts would" with scenarios {
  set_time_limit(120s)
  with_plot(standing_example(), () => {
    expect expense_answer(120_000_000, 16) == [
      "Felling then raises Rp 74,104,650, which is Rp 45,895,350 short.",
      "If the planned thinnings are made, no later felling up to the planned harvest raises enough.",
      "Saving the cash of every planned cut from age 17 to 21 raises Rp 151,323,914, which covers the expense.",
    ]
  })
}

// The thinnings are at ages 10, 16 and 22.
test "the saved cash counts the thinning in the expense's year, and may fall short" with scenarios {
  set_time_limit(120s)
  with_plot(Plot { ..example(), growth: example().growth[5..] }, () => {
    expect expense_answer(400_000_000, 16) == [
      "Felling then raises Rp 39,787,777, which is Rp 360,212,223 short.",
      "If the planned thinnings are made, no later felling up to the planned harvest raises enough.",
      "Saving the cash of every planned cut from age 16 to 30 raises Rp 334,185,100, which is Rp 65,814,900 short.",
    ]
  })
}

test "a second expense is refused" with scenarios {
  with_plot_file(example_json, () => {
    result = run_command("plot.json --expense 50000000 --at-age 12 --expense 1000000 --at-age 13")
    expect result.exit_code == 2 and result.stdout == ""
    expect result.stderr.lines()[0].contains("--expense")
  })
}

test "each option that takes a value is refused a second time, even with the same value"
    with scenarios {
  (option, value) = each(("--expense", 5), ("--at-age", 6), ("--search-width", 58))
  again = each("{option} {value}", "{option}=7")
  with_plot(small_plot(), () => {
    expect run_command("plot.json --expense 5 --at-age 6 --search-width 58 {again}")
      == refusal("{option} was given twice (see --help)")
  })
}

test "--fewest-trees takes no value, so it may be given twice" with scenarios {
  with_plot(small_plot(), () => {
    command = "plot.json --expense 5 --at-age 6 --fewest-trees"
    once = run_command(command)
    expect once.exit_code == 0 and run_command("{command} --fewest-trees") == once
  })
}
