import ./cutting { Log }
import ./plot { Costs }
import ./samples { plain }
import ./schedule { Choice }
import ./trunk { Timber }

// Each log is given as its start, its end and its row in the example's prices.
fn listed(pieces: [(Size, Size, Size)]) -> Text {
  logs = pieces.map(((start, end, price_row)) => Log { start, end, price_row, rupiah: 0 })
  timber = Timber { logs, volume_m3: 0.0, rupiah: 0 }
  log_list(samples.example(), Cut { ..schedule.follow(plain(), [], 1).harvest, timber })
}

test "logs are listed from the stump up, each under its own class" {
  expect listed([(0, 25, 2), (25, 45, 1), (47, 62, 1), (62, 92, 0)])
    == "A2 2.5, A1 2.0+1.5, pole 3.0"
  expect listed([]) == "none that sell"
}

test "all four warnings can be printed at once, above the schedule" {
  best = schedule.follow(plain(), [], 20)
  warnings: List<Warning> = [
    :limited_by_growth_data,
    :beyond_crowding_data,
    :does_not_pay,
    :search_narrowed(4),
  ]
  printed = full(plain(), Advice { best, unthinned: best, warnings }, none)
  expect printed.cut_text("SCHEDULE").0.count("WARNING: ") == 4
}

// Returns the lines below the expense's heading.
fn answer_lines(plot: Plot, best: Schedule, rupiah: Int, age: Int) -> List<Text> {
  expense_text(plot, best, Expense { rupiah, age }).lines()[1..].map(line => "{line}")
}

// The same, on the schedule that's advised for the example.
fn example_answer(rupiah: Int, due_age: Int) -> List<Text> {
  plot = samples.example()
  best = schedule.follow(plot, [10, 13, 21].map(age => Choice { age, steps: 4 }), 30)
  answer_lines(plot, best, rupiah, due_age)
}

test "a family isn't told to keep to a harvest that leaves it short" {
  (rupiah, short) = each((260_000_000, "21,814,736"), (238_185_265, "1"))
  expect example_answer(rupiah, each(30, 31)) == [
    "The planned harvest at age 30 raises Rp 238,185,264, which is Rp {short} short.",
    "No later harvest was tried for this expense.",
  ]
}

// At age 5 the plain plot sells for Rp 3,927,000.
test "a harvest that breaks even or loses money raises no cash" {
  plot = Plot { ..plain(), costs: Costs { per_cut: each(3_927_000, 5_000_000) } }
  expect answer_lines(plot, schedule.follow(plot, [], 5), each(1, Int.max_value()), each(5, 6)) == [
    "The planned harvest at age 5 raises no cash.",
    "No later harvest was tried for this expense.",
  ]
}

test "the harvest's cash has to be saved only for an expense in a later year" {
  covers: List<Text> = [
    "The planned harvest at age 30 comes by then, so keep to the schedule.",
    "It raises Rp 238,185,264, which covers the expense.",
  ]
  expect example_answer(238_185_264, 30) == covers
  expect example_answer(238_185_264, each(31, Int.max_value()))
    == covers + ["That cash has to be saved until the expense is due."]
}

test rounded {
  1_234.6  => "1,235"
  -1_234.6 => "-1,235"
  -0.4     => "0"
}
