import ./plot { Costs, ThinningRules }
import ./samples { plain, standing }
import ./schedule { Choice }

fn ask_of(best: Schedule, rupiah: Int, age: Int) -> Answer {
  answer(plain(), best, best.land_value(plain()), Expense { rupiah, age })
}

// Half of the plain plot is thinned at age 5, and the rest is felled at age 10.
fn ask(rupiah: Int, age: Int) -> Answer {
  ask_of(schedule.follow(plain(), [Choice { age: 5, steps: 5 }], 10), rupiah, age)
}

const thinning_cash = 50 * 5 * 7_854
const harvest_cash = 50 * 10 * 31_416

test "the plot isn't felled for an expense that the year's thinning covers" {
  expect ask(thinning_cash, 5) == :covered(:thinning(5, thinning_cash))
  expect ask(thinning_cash + 1, 5) is :covered(:felling(EarlyHarvest { age: 5, .. }, _))
  expect ask(1, 6) is :covered(:felling(EarlyHarvest { age: 6, .. }, _))
}

test "an expense that felling can't cover gets the first age that would" {
  expect ask(2 * thinning_cash, 5) is :covered(:felling(_, _))
  expect ask(2 * thinning_cash + 1, 5)
    is :falls_short(3_927_000, :later(:felling(EarlyHarvest { age: 7, .. }, _)))
  expect ask(harvest_cash, 5) is :falls_short(_, :later(:felling(EarlyHarvest { age: 10, .. }, _)))
  expect ask(harvest_cash + 1, 5) is :falls_short(3_927_000, :saving(_))
}

test "cash can be saved from a thinning in the expense's year or later, and not from an earlier one" {
  saved = Savings { first_age: 5, cash: thinning_cash + harvest_cash }
  expect ask(harvest_cash + 1, each(4, 5)) is :falls_short(_, :saving(told)) and told == saved
  expect ask(harvest_cash + 1, 6) is :falls_short(_, :nothing)
}

test "an expense at or after the planned harvest needs no early felling" {
  age = each(10, 11, Int.max_value())
  expect ask(each(1, harvest_cash), age) == :harvest_covers(harvest_cash)
  expect ask(harvest_cash + 1, age) == :harvest_falls_short(harvest_cash)
}

test "each of several thinnings meets an expense in its own year, and in no other" {
  best = schedule.follow(plain(), [5, 10, 15].map(age => Choice { age, steps: 5 }), 20)
  (age, rupiah) = each((5, 50 * 5 * 7_854), (10, 25 * 10 * 31_416), (15, 12 * 15 * 70_686))
  expect ask_of(best, rupiah, age) == :covered(:thinning(age, rupiah))
  expect ask_of(best, rupiah + 1, age) is :covered(:felling(_, _))
  expect ask_of(best, 1, age + each(-1, 1)) is :covered(:felling(_, _))
}

test "an early felling comes with the first later cut that's enough by itself" {
  expect ask(1, 4) is :covered(:felling(_, some(:until_thinning(5, _))))
  expect ask(thinning_cash, 4) is :covered(:felling(_, some(:until_thinning(5, _))))
  expect ask(thinning_cash, 1) is :falls_short(_, :later(:felling(_, some(:until_thinning(5, _)))))
  expect ask(thinning_cash + 1, each(4, 5)) is :covered(:felling(_, some(:until_harvest(_))))
}

test "a family can't wait for a thinning that's past" {
  expect ask(1, each(6, 9)) is :covered(:felling(_, some(:until_harvest(_))))
}

// A fifth of the trees are to be thinned at age 5, and the rest felled at age 10.
fn smallest(plot: Plot, rupiah: Int, age: Int) -> SmallestThinning {
  best = schedule.follow(plot, [Choice { age: 5, steps: 2 }], 10)
  smallest_thinning(plot, best, Expense { rupiah, age })
}

// What one of the plain plot's trees sells for.
const tree_at_5 = 5 * 7_854
const tree_at_6 = 6 * 11_310

test "the smallest thinning is the fewest whole trees that pay, after the costs of cutting" {
  plot = Plot { ..plain(), costs: Costs { per_cut: 100_000, per_tree_cut: 1_000 } }
  cash = 7 * (tree_at_6 - 1_000) - 100_000
  expect smallest(plot, cash, 6) is :enough(cut) and cut.trees == 7 and cut.net() == cash
  expect smallest(plot, cash + 1, 6) is :enough(Cut { trees: 8, standing: 80, age: 6, .. })
  expect smallest(plot, 1, 6) is :enough(Cut { trees: 2, .. })
}

test "the smallest thinning replaces a planned one that raises too little" {
  plot = Plot { ..plain(), costs: Costs { per_cut: 100_000 } }
  planned_cash = 20 * tree_at_5 - 100_000
  expect smallest(plot, each(1, planned_cash), 5) is :not_needed
  expect smallest(plot, planned_cash + 1, 5) is :enough(cut)
    and (cut.trees, cut.standing, cut.net()) == (21, 100, planned_cash + tree_at_5)
}

test "no thinning is looked for at or after the planned harvest" {
  expect smallest(plain(), each(1, Int.max_value()), each(10, 11, Int.max_value())) is :not_needed
}

test "the smallest thinning keeps to the allowed share, rounded down to whole trees" {
  (max_percent, most) = each((50, 40), (51, 40), (99, 79))
  plot = Plot { ..plain(), thinning: ThinningRules { max_percent } }
  expect smallest(plot, most * tree_at_6, 6) is :enough(cut) and cut.trees == most
  expect smallest(plot, most * tree_at_6 + 1, 6) is :none_enough
}

test "the smallest thinning keeps to none of the other thinning rules" {
  plot = Plot {
    ..plain(),
    thinning: ThinningRules { max_percent: 50, max_count: 0, first_age: 9, min_years_apart: 5 },
    standing: standing(6, 60, 12.0, [each((5, 40), (6, 2))]),
  }

  expect smallest(plot, 29 * tree_at_6, 6) is :enough(Cut { trees: 29, standing: 60, .. })
}

test "the trees thinned today use up today's share, and no other year's" {
  plot = Plot { ..plain(), standing: standing(6, 60, 12.0, [(6, 40)]) }
  expect smallest(plot, 10 * tree_at_6, 6) is :enough(Cut { trees: 10, standing: 60, .. })
  expect smallest(plot, 10 * tree_at_6 + 1, 6) is :none_enough
  expect smallest(plot, 30 * 7 * 15_394, 7) is :enough(Cut { trees: 30, standing: 60, .. })
}

test "no thinning is enough once today's has reached the share, whether a tree pays or loses" {
  thinned = each(50, 51, 99)
  plot = Plot {
    ..plain(),
    costs: Costs { per_tree_cut: each(0, 2 * tree_at_6) },
    standing: standing(6, 100 - thinned, 12.0, [(6, thinned)]),
  }

  expect smallest(plot, 1, 6) is :none_enough
}

test "no thinning is enough if no tree pays for its cutting, may be cut, or is left" {
  plot = each(
    Plot { ..plain(), costs: Costs { per_tree_cut: tree_at_6 } },
    Plot { ..plain(), costs: Costs { per_tree_cut: tree_at_6 + 1 } },
    Plot { ..plain(), thinning: ThinningRules { max_percent: 0 } },
    Plot { ..plain(), crowding: [samples.crowding(0.0, 100.0, loss_percent: 100.0)] },
  )
  expect smallest(plot, 1, 6) is :none_enough
}

test "no thinning is enough for the largest expense" {
  plot = Plot { ..plain(), costs: Costs { per_cut: 1 } }
  expect smallest(plot, Int.max_value(), 6) is :none_enough
}
