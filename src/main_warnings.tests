// The warnings, in the order of the report, and then the notes under the income. main.tests
// explains the time limits.
import server/scenarios { CommandResult, run_command }
import ./main { cylinder_at, saved_report, small_plot, with_plot, with_plot_file }
import ./plot { Plot, ThinningRules }
import ./samples { crowding, example, example_json, example_with, standing, standing_example }

test "a harvest at the end of the growth data is flagged" with scenarios {
  with_plot(Plot { ..small_plot(), growth: [cylinder_at(0), cylinder_at(8)] }, () => {
    expect run_command("plot.json").stdout.starts_with("""
      Don't thin. Fell at age 8.

      WARNING: This harvest age is limited by the growth data, which ends at age 8.
      A later harvest may be better. Add older ages to the growth curve.

      SCHEDULE
      """)
  })
}

test "a stand that outgrows the crowding data is flagged" with scenarios {
  rows = [crowding(20.0, 100.0, 1.0), crowding(21.0, 100.0, 1.0)]
  with_plot(Plot { ..small_plot(), crowding: rows }, () => {
    expect run_command("plot.json").stdout.contains("but the crowding data ends at 21.\n")
  })
}

test "a plot that loses all of its trees doesn't pay" with scenarios {
  rows = [crowding(20.0, 100.0, 100.0), crowding(40.0, 0.0, 100.0)]
  with_plot(Plot { ..small_plot(), crowding: rows }, () => {
    printed = run_command("plot.json").stdout
    expect printed.contains("WARNING: Teak doesn't pay here at a discount rate of 25%.")
    expect printed.contains("0 thinned + 100 lost + 0 felled = 100 planted")
    expect printed.ends_with("No earlier harvest would raise any cash.\n")
  })
}

// The small plot has 1 + 3 * 3 schedules by age 3, and 13 once it's thinned at age 4.
test "a search that had to drop schedules says so" with scenarios {
  with_plot(small_plot(), () => {
    expect run_command("plot.json --search-width 10").stdout.contains(
      "WARNING: There were too many schedules to compare them all for harvests after age 4."
    )
    expect not run_command("plot.json --search-width 58").stdout.contains("WARNING")
  })
}

test "a search that's narrowed after the best harvest changes nothing but the warning"
    with scenarios {
  set_time_limit(120s)
  with_plot_file(example_json, () => {
    stdout = saved_report("example").stdout.replace(
      "SCHEDULE",
      """
        WARNING: There were too many schedules to compare them all for harvests after age 31.
        A better one may exist. To compare all, tighten the thinning rules or raise --search-width.

        SCHEDULE
        """,
    )
    expect run_command("plot.json --search-width 118253") == CommandResult { stdout }
  })
}

// Trees of age 19 have too few plans to narrow, and those of age 1 narrow as soon as seedlings do.
test "schedules that were dropped for either planting get one warning" with scenarios {
  with_plot(Plot { ..small_plot(), standing: standing(each(1, 19), 100, 2.0) }, () => {
    printed = run_command("plot.json --search-width 10").stdout
    expect printed.count("too many schedules") == 1 and printed.contains("harvests after age 4.")
  })
}

// These trees are 20.4 cm thick.
test "a girth that's entered as the diameter is warned of, and changes no advice" with scenarios {
  set_time_limit(120s)
  with_plot(standing_example(diameter_cm: 64.1), () => {
    result = run_command("plot.json")
    expect result.exit_code == 0 and result.stdout.starts_with("""
      Don't thin. Fell at age 15.
      Next planting: Thin at ages 10, 13 and 21. Fell at age 30.

      WARNING: The trees measure 64.1 cm, but an uncrowded tree has 25.5 cm at age 15.
      Check that this is the diameter, not the girth.

      SCHEDULE
      """)
  })
}

test "crowding data that starts where growth is already slowed is warned of" with scenarios {
  set_time_limit(120s)
  with_plot(Plot { ..example(), crowding: example().crowding[2..] }, () => {
    result = run_command("plot.json")
    expect result.exit_code == 0 and result.stdout.starts_with("""
      Thin at age 29. Fell at age 37.

      WARNING: The crowding data starts at 22 m2/ha, where growth is already slowed.
      Its first row was used below that, which may understate growth.

      SCHEDULE
      """)
  })
}

test "growth data that starts after a planned cut is warned of" with scenarios {
  set_time_limit(120s)
  with_plot(Plot { ..example(), growth: example().growth[5..] }, () => {
    result = run_command("plot.json")
    expect result.exit_code == 0 and result.stdout.starts_with("""
      Thin at ages 10, 16 and 22. Fell at age 30.

      WARNING: The growth data starts at age 30, after the cut at age 10.
      Add younger ages to the growth curve.

      SCHEDULE
      """)
  })
}

test "a girth and two curves that start late get a warning each" with scenarios {
  land = Plot {
    ..example_with(standing(12, 400, 50.3)),
    growth: example().growth[4..6],
    crowding: example().crowding[1..],
    thinning: ThinningRules { ..example().thinning, step_percent: 20, max_count: 2 },
  }

  with_plot(land, () => {
    expect run_command("plot.json") == saved_report("three_warnings")
  })
}

// Unthinned, these trees are still growing into their price class when the data ends.
test "a never-thinned harvest at the end of the growth data is flagged" with scenarios {
  with_plot(small_plot(min_diameter_cm: 25.0), () => {
    printed = run_command("plot.json").stdout
    expect printed.starts_with("Thin at age 7. Fell at age 14.\n\nSCHEDULE")
    expect printed.contains("""
        if never thinned, and felled at age 20    -105,234
      The never-thinned harvest age is limited by the growth data, so its value may be understated.

      FELLING EARLY
      """)
  })
}

test "a never-thinned stand that outgrows the crowding data is flagged" with scenarios {
  rows = [crowding(20.0, 100.0, 1.0), crowding(30.0, 50.0, 1.0)]
  with_plot(Plot { ..small_plot(), crowding: rows }, () => {
    printed = run_command("plot.json").stdout
    expect printed.starts_with("Thin at age 8. Fell at age 12.\n\nSCHEDULE")
    expect printed.contains(
      "The never-thinned stand outgrows the crowding data, so its value may be overstated.\n\n"
    )
  })
}
