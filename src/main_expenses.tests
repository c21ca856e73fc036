// The answers to a family expense, and then `--fewest-trees`. main.tests explains the time limits.
import server/scenarios { CommandResult, run_command }
import ./main { saved_report, small_plot, with_plot, with_plot_file }
import ./plot { Plot, ThinningRules }
import ./samples { example, example_json, example_with, standing, standing_example }

// Returns the lines below the expense's heading.
fn expense_answer(rupiah: Int, age: Int, options: Str = "") -> List<Text> {
  printed = run_command("plot.json --expense {rupiah} --at-age {age} {options}").stdout
  (_, answer) = printed.cut_text("FAMILY EXPENSE of Rp {rupiah.with_commas()} at age {age}\n")
  (answer else "").lines().map(line => "{line}")
}

test "says how to meet a family expense" with scenarios {
  with_plot(small_plot(), () => {
    expect expense_answer(2_000_000, 8) == [
      "That year's thinning raises Rp 2,166,178, which covers the expense.",
      "Keep to the schedule.",
    ]
    expect expense_answer(7_000_000, 8) == [
      "Felling then raises Rp 7,393,088, which covers the expense.",
      "It costs Rp 656,418, against keeping to the schedule.",
      "If it can wait, the planned harvest at age 12 raises Rp 16,529,413, with no early felling.",
    ]

    // Age 10 isn't the first to raise this much, since age 8 does too.
    expect expense_answer(7_000_000, 9) == [
      "Felling then raises Rp 6,610,570, which is Rp 389,430 short.",
      "After age 9, felling first raises enough at age 10, at a cost of Rp 2,001,042.",
      "If it can wait, the planned harvest at age 12 raises Rp 16,529,413, with no early felling.",
    ]
    expect expense_answer(Int.max_value(), 1) == [
      "Felling then raises no cash.",
      "If the planned thinnings are made, no later felling up to the planned harvest raises enough.",
      "Saving the cash of every planned cut from age 8 to 12 raises Rp 18,695,591, which is Rp 9,223,372,036,836,080,216 short.",
    ]
    expect expense_answer(17_000_000, 9) == [
      "Felling then raises Rp 6,610,570, which is Rp 10,389,430 short.",
      "No later felling, up to the planned harvest, raises enough.",
    ]
    expect expense_answer(17_000_000, 12) == [
      "The planned harvest at age 12 raises Rp 16,529,413, which is Rp 470,587 short.",
      "No later harvest was tried for this expense.",
    ]
  })
}

// No log sells before the thinning at age 8.
test "a family that has to wait isn't told to fell when a thinning would do" with scenarios {
  with_plot(small_plot(min_diameter_cm: 15.0), () => {
    expect expense_answer(2_166_178, 7) == [
      "Felling then raises no cash.",
      "The planned thinning at age 8 raises Rp 2,166,178, which covers the expense.",
    ]
  })
}

test "a family may wait two years for a thinning that's just enough" with scenarios {
  land = Plot {
    ..samples.thick_logs_only(),
    trees_planted: 300,
    thinning: ThinningRules { ..example().thinning, step_percent: 40, max_count: 1 },
  }

  with_plot(land, () => {
    expect run_command("plot.json --expense 25714672 --at-age 15")
      == saved_report("thinning_worth_waiting_for")
  })
}

test "a family that no one felling pays is told that saving the planned cuts would" with scenarios {
  set_time_limit(120s)
  with_plot(standing_example(), () => {
    expect expense_answer(120_000_000, 16) == [
      "Felling then raises Rp 74,104,650, which is Rp 45,895,350 short.",
      "If the planned thinnings are made, no later felling up to the planned harvest raises enough.",
      "Saving the cash of every planned cut from age 17 to 21 raises Rp 151,323,914, which covers the expense.",
    ]
  })
}

// The thinnings are at ages 10, 16 and 22.
test "the saved cash counts the thinning in the expense's year, and may fall short" with scenarios {
  set_time_limit(120s)
  with_plot(Plot { ..example(), growth: example().growth[5..] }, () => {
    expect expense_answer(400_000_000, 16) == [
      "Felling then raises Rp 39,787,777, which is Rp 360,212,223 short.",
      "If the planned thinnings are made, no later felling up to the planned harvest raises enough.",
      "Saving the cash of every planned cut from age 16 to 30 raises Rp 334,185,100, which is Rp 65,814,900 short.",
    ]
  })
}

test "--fewest-trees adds a line to the end of the report, and changes nothing else"
    with scenarios {
  set_time_limit(120s)
  with_plot_file(example_json, () => {
    command = "plot.json --expense 10000000 --at-age 15"
    stdout = run_command(command).stdout
      + "Thinning 41 of the 179 trees at age 15 raises Rp 10,135,705, which covers the expense.\n"
    expect run_command("{command} --fewest-trees") == CommandResult { stdout }
  })
}

// The last thinning is at age 21, and the harvest raises a rupiah too little.
test "--fewest-trees adds its line even when nothing raises enough" with scenarios {
  set_time_limit(120s)
  with_plot_file(example_json, () => {
    stdout = saved_report("example").stdout + """

      FAMILY EXPENSE of Rp 238,185,265 at age 22
      Felling then raises Rp 100,797,120, which is Rp 137,388,145 short.
      No later felling, up to the planned harvest, raises enough.
      No thinning at age 22 can cover the expense.

      """
    expect run_command("plot.json --expense 238185265 --at-age 22 --fewest-trees")
      == CommandResult { stdout }
  })
}

test "--fewest-trees thins a standing plot today, though it was thinned last year" with scenarios {
  set_time_limit(120s)
  (rupiah, trees, cash) = each((10_173_282, 54, "10,173,282"), (10_173_283, 55, "10,375,565"))
  with_plot(standing_example(), () => {
    expect run_command("plot.json --expense {rupiah} --at-age 15 --fewest-trees").stdout
      .ends_with("""
        If it can wait, the planned thinning at age 17 raises Rp 31,749,584, with no early felling.
        Thinning {trees} of the 330 trees at age 15 raises Rp {cash}, which covers the expense.

        """)
  })
}

// The 120 trees that were thinned today are already 40% of the 301 that stood.
test "--fewest-trees thins no more in a year whose share is used up" with scenarios {
  set_time_limit(120s)
  with_plot(example_with(standing(13, 181, 20.0, [(10, 206), (13, 120)])), () => {
    expect expense_answer(11_800_000, 13, "--fewest-trees") == [
      "Felling then raises Rp 30,818,029, which covers the expense.",
      "It costs Rp 39,919,042, against keeping to the schedule.",
      "If it can wait, the planned thinning at age 20 raises Rp 53,876,032, with no early felling.",
      "No thinning at age 13 can cover the expense.",
    ]
  })
}

// Of the 330 trees that stood, 132 may go, and 60 already have.
test "--fewest-trees may take what today's thinning left of the share" with scenarios {
  set_time_limit(120s)
  (rupiah, line) = each(
    (
      13_814_376,
      "Thinning 72 of the 270 trees at age 15 raises Rp 13,814,376, which covers the expense.",
    ),
    (13_814_377, "No thinning at age 15 can cover the expense."),
  )
  with_plot(example_with(standing(15, 270, 20.4, [(15, 60)])), () => {
    expect expense_answer(rupiah, 15, "--fewest-trees") == [
      "Felling then raises Rp 53,866,410, which covers the expense.",
      "It costs Rp 28,031,268, against keeping to the schedule.",
      "If it can wait, the planned thinning at age 20 raises Rp 50,207,025, with no early felling.",
      line,
    ]
  })
}
