// Whole reports, from bare land and from standing trees. main.tests explains the time limits.
import server/scenarios { run_command }
import ./main { saved_report, small_plot, with_plot, with_plot_file }
import ./plot { Costs, Plot, ThinningRules }
import ./samples { example, example_with, standing, standing_example }

test "prints the schedule, the logs, the income and the cost of felling early" with scenarios {
  with_plot(small_plot(), () => {
    expect run_command("plot.json") == saved_report("small_plot")
  })
}

// The example up to age 15, with no stump, no costs, and no thinning rule but the share.
const fields_left_out: [u8] = embed "reports/fields_left_out.json"

test "a plot file needs only the fields that have no default" with scenarios {
  with_plot_file(fields_left_out, () => {
    expect run_command("plot.json") == saved_report("fields_left_out")
  })
}

test "a plot whose logs are all too thin to sell still gets a whole report" with scenarios {
  with_plot(Plot { ..samples.thick_logs_only(), growth: example().growth[..3] }, () => {
    expect run_command("plot.json") == saved_report("no_log_sells")
  })
}

test "a plot that was never thinned can be thinned today" with scenarios {
  set_time_limit(120s)
  with_plot(example_with(standing(15, 456, 19.5)), () => {
    expect run_command("plot.json --expense 30000000 --at-age 15") == saved_report("never_thinned")
  })
}

test "a plot that was thinned last year has to wait, and has one thinning left" with scenarios {
  set_time_limit(120s)
  with_plot(standing_example(), () => {
    expect run_command("plot.json --expense 20000000 --at-age 15")
      == saved_report("thinned_last_year")
  })
}

test "a plot that's to be felled today has no table of early fellings" with scenarios {
  set_time_limit(120s)
  thinned = [(5, 40), (6, 30), (12, 230), (24, 10)]
  with_plot(example_with(standing(24, 200, 27.3, thinned)), () => {
    expect run_command("plot.json") == saved_report("felled_today")
  })
}

test "trees at the end of the growth data are felled today, and flagged" with scenarios {
  set_time_limit(120s)
  with_plot(example_with(standing(50, 80, 45.0)), () => {
    expect run_command("plot.json --expense 1000000 --at-age 50")
      == saved_report("end_of_growth_data")
  })
}

test "the next planting has its own notes, and decides whether teak pays" with scenarios {
  short_data = Plot {
    ..example_with(standing(2, 550, 4.5)),
    growth: example().growth[..4],
    crowding: example().crowding[..2],
    costs: Costs { ..example().costs, planting: 60_000_000 },
    thinning: ThinningRules { ..example().thinning, max_count: 2, first_age: 9 },
  }

  with_plot(short_data, () => {
    expect run_command("plot.json") == saved_report("next_planting_notes")
  })
}
