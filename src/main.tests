// These tests run the real main on a simulated machine.
import server/scenarios { CommandResult, run_command, start_command, write_file }

// The trees are cylinders that gain 2 cm and 1 m each year, so the numbers can be checked by hand.
const small_plot = """
  \{
    "area_ha": 0.1,
    "trees_planted": 100,
    "discount_percent": 25,
    "growth": [\{ "age": 20, "diameter_cm": 40, "height_m": 20 }],
    "crowding": [
      \{ "basal_area_m2_per_ha": 20, "growth_percent": 100, "loss_percent": 1 },
      \{ "basal_area_m2_per_ha": 40, "growth_percent": 0, "loss_percent": 1 }
    ],
    "taper": [
      \{ "height_percent": 0, "diameter_percent": 100 },
      \{ "height_percent": 50, "diameter_percent": 100 }
    ],
    "prices": [\{ "name": "A1", "min_diameter_cm": 10, "lengths_m": [2], "rupiah_per_m3": 1000000 }],
    "costs": \{ "planting": 100000, "upkeep_per_year": 1000, "per_cut": 5000, "per_tree_cut": 10 },
    "thinning": \{ "max_percent": 30, "max_count": 1 }
  }
  """

fn with_plot(plot_json: Str, scene: fn()) {
  scenarios.run(main, autostart: false, () => {
    write_file("plot.json", plot_json)
    scene()
  })
}

fn refusal(message: Str) -> CommandResult {
  CommandResult { exit_code: 2, stderr: "teak: {message}\n" }
}

test "prints the schedule, the logs, the income and the cost of felling early" with scenarios {
  with_plot(small_plot, () => {
    stdout = """
      Thin at age 8. Fell at age 12.

      SCHEDULE
      Work  Age  Lost  Standing  Cut  Share    Sales Rp  Costs Rp      Net Rp
      Thin    8     8        92   27    29%   2,171,448     5,270   2,166,178
      Fell   12     2        63   63    all  16,535,043     5,630  16,529,413
      27 thinned + 10 lost + 63 felled = 100 planted

      EACH TRUNK
      Age  Diameter cm  Height m     m3       Rp  Logs in m, from the stump up
        8         16.0       8.0  0.080   80,424  A1 2.0+2.0
       12         23.6      12.0  0.262  262,461  A1 2.0+2.0+2.0

      EXPECTED INCOME, Rp
      Sales from one planting                  18,706,491
      Planting, upkeep and cutting                122,900
      Net income from one planting             18,583,591
        discounted at 25% a year                1,395,592
      Land value, replanting forever            1,498,573
        per hectare                            14,985,730
        as a yearly income                        374,643
        if never thinned, and felled at age 8   1,366,243

      FELLING EARLY
      The cost is how much more it's worth, in that year, to keep to the schedule.
      Age    Cash Rp    Cost Rp  Cost per Rp 100 of cash
        5  1,486,310  1,901,782                      128
        6  2,120,246  2,490,512                      117
        7  2,857,354  3,281,737                      115
        8  7,393,088    656,418                        9
        9  6,610,570  1,119,234                       17
       10  8,036,856  2,001,042                       25
       11  9,573,772  3,349,244                       35

      """
    expect run_command("plot.json") == CommandResult { stdout }
  })
}

test "a harvest at the end of the growth data is flagged" with scenarios {
  short_data = small_plot.replace(
    `"age": 20, "diameter_cm": 40, "height_m": 20`,
    `"age": 8, "diameter_cm": 16, "height_m": 8`,
  )
  with_plot(short_data, () => {
    expect run_command("plot.json").stdout.starts_with("""
      Don't thin. Fell at age 8.

      WARNING: This harvest age is limited by the growth data, which ends at age 8.
      A later harvest may be better. Add older ages to the growth curve.

      SCHEDULE
      """)
  })
}

test "a stand that outgrows the crowding data is flagged" with scenarios {
  with_plot(
    small_plot.replace(`ha": 40, "growth_percent": 0`, `ha": 21, "growth_percent": 100`),
    () => {
      expect run_command("plot.json").stdout.contains("but the crowding data ends at 21.\n")
    },
  )
}

// Unthinned, these trees are still growing into their price class when the data ends.
test "a never-thinned harvest at the end of the growth data is flagged" with scenarios {
  with_plot(small_plot.replace(`"min_diameter_cm": 10`, `"min_diameter_cm": 25`), () => {
    printed = run_command("plot.json").stdout
    expect printed.starts_with("Thin at age 7. Fell at age 14.\n\nSCHEDULE")
    expect printed.contains("""
        if never thinned, and felled at age 20    -105,234
      The never-thinned harvest age is limited by the growth data, so its value may be understated.

      FELLING EARLY
      """)
  })
}

test "a never-thinned stand that outgrows the crowding data is flagged" with scenarios {
  with_plot(
    small_plot.replace(`ha": 40, "growth_percent": 0`, `ha": 30, "growth_percent": 50`),
    () => {
      printed = run_command("plot.json").stdout
      expect printed.starts_with("Thin at age 8. Fell at age 12.\n\nSCHEDULE")
      expect printed.contains(
        "The never-thinned stand outgrows the crowding data, so its value may be overstated.\n\n"
      )
    },
  )
}

test "a plot that loses all of its trees doesn't pay" with scenarios {
  with_plot(small_plot.replace(`"loss_percent": 1`, `"loss_percent": 100`), () => {
    printed = run_command("plot.json").stdout
    expect printed.contains("WARNING: Teak doesn't pay here at a discount rate of 25%.")
    expect printed.contains("0 thinned + 100 lost + 0 felled = 100 planted")
    expect printed.ends_with("No earlier harvest would raise any cash.\n")
  })
}

// The small plot has 1 + 3 * 3 schedules by age 3, and 13 once it's thinned at age 4.
test "a search that had to drop schedules says so" with scenarios {
  with_plot(small_plot, () => {
    expect run_command("plot.json --search-width 10").stdout.contains(
      "WARNING: There were too many schedules to compare them all for harvests after age 4."
    )
    expect not run_command("plot.json --search-width 58").stdout.contains("WARNING")
  })
}

// Returns the lines below the expense's heading.
fn expense_answer(rupiah: Int, age: Int) -> List<Text> {
  printed = run_command("plot.json --expense {rupiah} --at-age {age}").stdout
  (_, answer) = printed.cut_text("FAMILY EXPENSE of Rp {rupiah.with_commas()} at age {age}\n")
  (answer else "").lines().map(line => "{line}")
}

test "says how to meet a family expense" with scenarios {
  with_plot(small_plot, () => {
    expect expense_answer(2_000_000, 8) == [
      "That year's thinning raises Rp 2,166,178, which covers the expense.",
      "Keep to the schedule.",
    ]
    expect expense_answer(7_000_000, 8) == [
      "Felling then raises Rp 7,393,088, which covers the expense.",
      "It costs Rp 656,418, against keeping to the schedule.",
      "If it can wait, the planned harvest at age 12 raises Rp 16,529,413, with no early felling.",
    ]

    // Age 10 isn't the first to raise this much, since age 8 does too.
    expect expense_answer(7_000_000, 9) == [
      "Felling then raises Rp 6,610,570, which is Rp 389,430 short.",
      "After age 9, felling first raises enough at age 10, at a cost of Rp 2,001,042.",
      "If it can wait, the planned harvest at age 12 raises Rp 16,529,413, with no early felling.",
    ]
    expect expense_answer(Int.max_value(), 1) == [
      "Felling then raises no cash.",
      "No later felling, up to the planned harvest, raises enough.",
    ]
    expect expense_answer(17_000_000, 12) == [
      "The planned harvest at age 12 raises Rp 16,529,413, which is Rp 470,587 short.",
      "No later harvest was tried for this expense.",
    ]
  })
}

// No log sells before the thinning at age 8.
test "a family that has to wait isn't told to fell when a thinning would do" with scenarios {
  with_plot(small_plot.replace(`"min_diameter_cm": 10`, `"min_diameter_cm": 15`), () => {
    expect expense_answer(2_166_178, 7) == [
      "Felling then raises no cash.",
      "The planned thinning at age 8 raises Rp 2,166,178, which covers the expense.",
    ]
  })
}

test "an expense needs both an amount and an age" with scenarios {
  with_plot(small_plot, () => {
    result = run_command(
      "plot.json {each("--expense 5", "--at-age 5", "--expense 0 --at-age 5", "--expense 5 --at-age 0")}"
    )
    expect result.exit_code == 2 and result.stdout == ""
  })
}

test "a missing or invalid plot is refused" with scenarios {
  with_plot(small_plot.replace(`"area_ha": 0.1`, `"area_ha": 0`), () => {
    expect run_command("other.json") == refusal(`"other.json": no such file or folder`)
    expect run_command("plot.json") == refusal(`invalid plot: "area_ha": must be 0.001 to 10000.0`)
    expect run_command("").exit_code == 2
    expect run_command("--help").stdout.contains("usage")
  })
}

test "a reader that goes away ends the tool with 141" with scenarios {
  with_plot(small_plot, () => {
    process = start_command("plot.json")
    process.close_output()
    expect process.wait_for_exit(1m) == 141
  })
}
