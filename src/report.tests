import ./cutting { Log }
import ./plot { Costs, GrowthRow }
import ./samples { plain }
import ./schedule { Choice }
import ./trunk { Timber }

// Each log is given as its start, its end and its row in the example's prices.
fn listed(pieces: [(Size, Size, Size)]) -> Text {
  logs = pieces.map(((start, end, price_row)) => Log { start, end, price_row, rupiah: 0 })
  timber = Timber { logs, volume_m3: 0.0, rupiah: 0 }
  log_list(samples.example(), Cut { ..schedule.follow(plain(), [], 1).harvest, timber })
}

test "logs are listed from the stump up, each under its own class" {
  expect listed([(0, 25, 2), (25, 45, 1), (47, 62, 1), (62, 92, 0)])
    == "A2 2.5, A1 2.0+1.5, pole 3.0"
  expect listed([]) == "none that sell"
}

test "all the warnings can be printed at once, above the schedule" {
  best = schedule.follow(plain(), [], 20)
  warnings: List<Warning> = [
    :limited_by_growth_data(20),
    :outgrows_crowding_data(11.3, 0.0),
    :does_not_pay(10.0, is_bare_land: true),
    :search_narrowed(4),
    :diameter_too_large(30.0, 8.0, 4),
    :crowding_data_starts_late(1.0),
    :growth_data_starts_late(20, 4),
  ]
  advised = Advice { best, replanting: :same_schedule, unthinned: best, warnings }
  printed = full(plain(), advised, none, fewest_trees: false)
  expect printed.cut_text("SCHEDULE").0.count("WARNING: ") == 7
}

// Returns the lines below the expense's heading.
fn printed_answer(plot: Plot, best: Schedule, rupiah: Int, age: Int) -> List<Text> {
  expense_text(plot, best, best.land_value(plot), Expense { rupiah, age }, fewest_trees: false)
    .lines()[1..]
    .map(line => "{line}")
}

// The example, and the schedule that's advised for it.
fn example_plan() -> (Plot, Schedule) {
  plot = samples.example()
  (plot, schedule.follow(plot, [10, 13, 21].map(age => Choice { age, steps: 4 }), 30))
}

// The same, when its growth data ends at age 26.
fn short_example_plan() -> (Plot, Schedule) {
  example = samples.example()
  growth = example.growth[..5] + [GrowthRow { age: 26, diameter_cm: 37.2, height_m: 22.8 }]
  plot = Plot { ..example, growth }
  choices = [(10, 4), (13, 3), (19, 3)].map(((age, steps)) => Choice { age, steps })
  (plot, schedule.follow(plot, choices, 21))
}

fn example_answer(rupiah: Int, due_age: Int) -> List<Text> {
  (plot, best) = example_plan()
  printed_answer(plot, best, rupiah, due_age)
}

test "a family that could fell now is told of the first thinning that would pay" {
  (rupiah, age, cash) = each(
    (20_000_000, 13, "20,179,080"),
    (20_179_080, 13, "20,179,080"),
    (20_179_081, 21, "59,595,962"),
  )
  expect example_answer(rupiah, 12) == [
    "Felling then raises Rp 42,954,864, which covers the expense.",
    "It costs Rp 38,389,044, against keeping to the schedule.",
    "If it can wait, the planned thinning at age {age} raises Rp {cash}, with no early felling.",
  ]
}

test "a family that could fell later is told of the harvest, if no one thinning would pay" {
  wait =
    "If it can wait, the planned harvest at age 30 raises Rp 238,185,264, with no early felling."
  expect example_answer(60_000_000, 15) == [
    "Felling then raises Rp 46,775,395, which is Rp 13,224,605 short.",
    "After age 15, felling first raises enough at age 17, at a cost of Rp 25,800,300.",
    wait,
  ]

  // The thinnings at 13 and 21 would be enough together.
  expect example_answer(60_000_000, 12)[2] == wait
}

test "a family is told when no later planned cut would pay" {
  (plot, best) = short_example_plan()
  in_vain = "No later planned thinning or harvest raises enough."
  expect printed_answer(plot, best, 125_000_000, 19) == [
    "Felling then raises Rp 129,207,600, which covers the expense.",
    "It costs Rp 8,213,639, against keeping to the schedule.",
    in_vain,
  ]
  expect printed_answer(plot, best, 125_000_000, 18)[2] == in_vain
}

test "there's nothing to wait for if the felling that's named is the planned harvest" {
  expect example_answer(230_000_000, 28) == [
    "Felling then raises Rp 164,990,050, which is Rp 65,009,950 short.",
    "After age 28, felling first raises enough at age 30, at a cost of Rp 0.",
  ]
}

// The cuts at 13, 21 and 30 bring Rp 317,960,306.
test "saved cash covers an expense up to its last rupiah" {
  (rupiah, verdict) = each((317_960_306, "covers the expense"), (317_960_307, "is Rp 1 short"))
  expect example_answer(rupiah, each(11, 13))[2]
    == "Saving the cash of every planned cut from age 13 to 30 raises Rp 317,960,306, which {verdict}."
}

// The plain plot's thinning sells for Rp 1,963,500, and its harvest for Rp 15,708,000.
test "a planned cut that loses money counts against the saved cash" {
  (per_cut, words) = each(
    (2_000_000, "raises Rp 13,671,500, which is Rp 328,500 short"),
    (8_835_750, "raises no cash"),
    (20_000_000, "raises no cash"),
  )
  plot = Plot { ..plain(), costs: Costs { per_cut } }
  best = schedule.follow(plot, [Choice { age: 5, steps: 5 }], 10)
  expect printed_answer(plot, best, 14_000_000, 5)[2]
    == "Saving the cash of every planned cut from age 5 to 10 {words}."
}

test "a family isn't told to keep to a harvest that leaves it short" {
  (rupiah, short) = each((260_000_000, "21,814,736"), (238_185_265, "1"))
  expect example_answer(rupiah, each(30, 31)) == [
    "The planned harvest at age 30 raises Rp 238,185,264, which is Rp {short} short.",
    "No later harvest was tried for this expense.",
  ]
}

// At age 5 the plain plot sells for Rp 3,927,000.
test "a harvest that breaks even or loses money raises no cash" {
  plot = Plot { ..plain(), costs: Costs { per_cut: each(3_927_000, 5_000_000) } }
  expect printed_answer(plot, schedule.follow(plot, [], 5), each(1, Int.max_value()), each(5, 6))
    == [
      "The planned harvest at age 5 raises no cash.",
      "No later harvest was tried for this expense.",
    ]
}

test "the harvest's cash has to be saved only for an expense in a later year" {
  covers: List<Text> = [
    "The planned harvest at age 30 comes by then, so keep to the schedule.",
    "It raises Rp 238,185,264, which covers the expense.",
  ]
  expect example_answer(238_185_264, 30) == covers
  expect example_answer(238_185_264, each(31, Int.max_value()))
    == covers + ["That cash has to be saved until the expense is due."]
}

fn added_line(plan: (Plot, Schedule), rupiah: Int, age: Int) -> Text? {
  fewest_trees_line(plan.0, plan.1, Expense { rupiah, age })
}

test "a family is told of a larger thinning than the planned one, if it needs it" {
  expect added_line(short_example_plan(), 16_000_000, 13)
    == "Thinning 97 of the 301 trees at age 13 raises Rp 16,167,673, which covers the expense."
  expect added_line(example_plan(), 10_000_000, each(13, 30)) is none
}

test "a family is told when the trees are too thin, or too many would have to go" {
  expect added_line(example_plan(), 1_000_000, 4) == "No thinning at age 4 can cover the expense."

  // The example allows 40%, and each tree brings Rp 265,505 after its cutting.
  expect added_line(example_plan(), 18_100_855, 15)
    == "Thinning 71 of the 179 trees at age 15 raises Rp 18,100,855, which covers the expense."
  expect added_line(example_plan(), 18_100_856, 15)
    == "No thinning at age 15 can cover the expense."
}

test "the counts in a thinning for an expense have commas" {
  plot = Plot { ..plain(), trees_planted: 3_000 }
  expect added_line((plot, schedule.follow(plot, [], 10)), 39_270_000, 5)
    == "Thinning 1,000 of the 3,000 trees at age 5 raises Rp 39,270,000, which covers the expense."
}

test rounded {
  1_234.6  => "1,235"
  -1_234.6 => "-1,235"
  -0.4     => "0"
}
