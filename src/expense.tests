import ./samples { plain }
import ./schedule { Choice }

fn ask_of(best: Schedule, rupiah: Int, age: Int) -> Answer {
  answer(plain(), best, best.land_value(plain()), Expense { rupiah, age })
}

// Half of the plain plot is thinned at age 5, and the rest is felled at age 10.
fn ask(rupiah: Int, age: Int) -> Answer {
  ask_of(schedule.follow(plain(), [Choice { age: 5, steps: 5 }], 10), rupiah, age)
}

const thinning_cash = 50 * 5 * 7_854
const harvest_cash = 50 * 10 * 31_416

test "the plot isn't felled for an expense that the year's thinning covers" {
  expect ask(thinning_cash, 5) == :covered(:thinning(5, thinning_cash))
  expect ask(thinning_cash + 1, 5) is :covered(:felling(EarlyHarvest { age: 5, .. }, _))
  expect ask(1, 6) is :covered(:felling(EarlyHarvest { age: 6, .. }, _))
}

test "an expense that felling can't cover gets the first age that would" {
  expect ask(2 * thinning_cash, 5) is :covered(:felling(_, _))
  expect ask(2 * thinning_cash + 1, 5)
    is :falls_short(3_927_000, some(:felling(EarlyHarvest { age: 7, .. }, _)))
  expect ask(harvest_cash, 5) is :falls_short(_, some(:felling(EarlyHarvest { age: 10, .. }, _)))
  expect ask(harvest_cash + 1, 5) is :falls_short(_, none)
}

test "an expense at or after the planned harvest needs no early felling" {
  age = each(10, 11, Int.max_value())
  expect ask(each(1, harvest_cash), age) == :harvest_covers(harvest_cash)
  expect ask(harvest_cash + 1, age) == :harvest_falls_short(harvest_cash)
}

test "each of several thinnings meets an expense in its own year, and in no other" {
  best = schedule.follow(plain(), [5, 10, 15].map(age => Choice { age, steps: 5 }), 20)
  (age, rupiah) = each((5, 50 * 5 * 7_854), (10, 25 * 10 * 31_416), (15, 12 * 15 * 70_686))
  expect ask_of(best, rupiah, age) == :covered(:thinning(age, rupiah))
  expect ask_of(best, rupiah + 1, age) is :covered(:felling(_, _))
  expect ask_of(best, 1, age + each(-1, 1)) is :covered(:felling(_, _))
}

test "an early felling comes with the first later cut that's enough by itself" {
  expect ask(1, 4) is :covered(:felling(_, some(:until_thinning(5, _))))
  expect ask(thinning_cash, 4) is :covered(:felling(_, some(:until_thinning(5, _))))
  expect ask(thinning_cash, 1) is :falls_short(_, some(:felling(_, some(:until_thinning(5, _)))))
  expect ask(thinning_cash + 1, each(4, 5)) is :covered(:felling(_, some(:until_harvest(_))))
}

test "a family can't wait for a thinning that's past" {
  expect ask(1, each(6, 9)) is :covered(:felling(_, some(:until_harvest(_))))
}
