// How the plot can meet a family expense. Income from earlier thinnings is taken to be spent.
import ./early { EarlyHarvest }
import ./money
import ./plot { Age, Plot }
import ./schedule { Cut, Schedule }

// `age` is the trees' age when the money is needed.
pub data Expense { rupiah: Amount, age: DueAge }

pub type Amount = Int where it > 0, "must be above 0"
pub type DueAge = Int where it > 0, "must be above 0"

// A way to raise money in one year.
pub type Source =
  | thinning(age: Age, cash: Int)
  | felling(EarlyHarvest, wait: Wait?)  // There's no wait if this is the planned harvest itself.

// How long a family would wait for a planned cut that raises enough, in place of felling early.
pub type Wait = until_thinning(age: Age, cash: Int) | until_harvest(cash: Int) | in_vain

pub type Answer =
  | harvest_covers(cash: Int)       // The planned harvest comes by then, and raises enough.
  | harvest_falls_short(cash: Int)  // It comes by then, but raises too little.
  | covered(Source)
  | falls_short(cash: Int, Fallback)  // Felling at the expense's age raises only this much.

// What's left to a family for which felling falls short.
pub type Fallback =
  | later(Source)    // This is the first later age that raises enough.
  | saving(Savings)  // No age raises enough, but the cash of several planned cuts could be saved.
  | nothing          // No age raises enough, and only the harvest is still planned.

// The net cash of every planned cut from the one at `first_age` through the harvest.
pub data Savings { first_age: Age, cash: Int }

spec fn Source.age(self) -> Age {
  match self {
    :thinning(age, _) => age
    :felling(harvest, _) => harvest.age
  }
}

// What the answer suggests, now or later.
spec fn Answer.source(self) -> Source? {
  match self {
    :covered(source) | :falls_short(_, :later(source)) => source
    :harvest_covers(_) | :harvest_falls_short(_) | :falls_short(_, :saving(_) | :nothing) => none
  }
}

spec fn thinning_would_do(best: Schedule, rupiah: Amount, age: Int) -> Bool {
  any cut in best.thinnings { cut.age == age and cut.net() >= rupiah }
}

spec fn nothing_would_do(
  plot: Plot,
  best: Schedule,
  land_value: F64,
  rupiah: Amount,
  age: Age,
) -> Bool {
  not thinning_would_do(best, rupiah, age)
    and early.harvest_at(plot, best, land_value, age).cash < rupiah
}

spec fn later_thinnings_fall_short(best: Schedule, expense: Expense, until: Age) -> Bool {
  every cut in best.thinnings {
    if expense.age < cut.age < until { cut.net() < expense.rupiah }
  }
}

// Whether this is the first planned cut after the expense that covers it alone, or there is none.
spec fn Wait.is_shortest(self, best: Schedule, expense: Expense) -> Bool {
  match self {
    :until_thinning(age, cash) => expense.age < age
      and cash >= expense.rupiah
      and (any cut in best.thinnings { cut.age == age and cut.net() == cash })
      and later_thinnings_fall_short(best, expense, age)
    :until_harvest(cash) => cash >= expense.rupiah
      and cash == best.harvest.net()
      and later_thinnings_fall_short(best, expense, best.harvest.age)
    :in_vain => best.harvest.net() < expense.rupiah
      and later_thinnings_fall_short(best, expense, best.harvest.age)
  }
}

pub fn answer(plot: Plot, best: Schedule, land_value: F64, expense: Expense) -> Answer {
  require expense.age >= plot.today()

  // The family is never told that too little will do, or of cash that the plot doesn't give.
  claim if result is :harvest_covers(cash) { cash >= expense.rupiah and cash == best.harvest.net() }
  claim if result.source() is some(:thinning(age, cash)) {
    cash >= expense.rupiah and any cut in best.thinnings { cut.age == age and cut.net() == cash }
  }

  claim if result.source() is some(:felling(harvest, _)) {
    harvest.cash >= expense.rupiah
      and identical(harvest, early.harvest_at(plot, best, land_value, harvest.age))
  }

  // The family is never told to give up the plot in a year whose thinning would do.
  claim if result.source() is some(:felling(harvest, _)) {
    not thinning_would_do(best, expense.rupiah, harvest.age)
  }

  // The family is never offered an early felling without being told whether waiting would do.
  claim if result.source() is some(:felling(harvest, wait)) {
    (wait is not none) == (harvest.age < best.harvest.age)
  }

  claim if result.source() is some(:felling(_, some(wait))) { wait.is_shortest(best, expense) }

  // Each answer is for the age when the money is needed.
  claim (result is :harvest_covers(_) | :harvest_falls_short(_))
    == (best.harvest.age <= expense.age)
  claim if result is :harvest_falls_short(cash) {
    cash < expense.rupiah and cash == best.harvest.net()
  }

  claim if result is :covered(source) { source.age() == expense.age }
  claim if result is :falls_short(cash, _) {
    cash < expense.rupiah and cash == early.harvest_at(plot, best, land_value, expense.age).cash
  }

  // A family that falls short is given the first later age that raises enough, if there is one.
  claim if result is :falls_short(_, :later(first)) {
    expense.age < first.age() <= best.harvest.age and every age in expense.age..first.age() {
      nothing_would_do(plot, best, land_value, expense.rupiah, age)
    }
  }

  claim if result is :falls_short(_, :saving(_) | :nothing) {
    every age in expense.age..=best.harvest.age {
      nothing_would_do(plot, best, land_value, expense.rupiah, age)
    }
  }

  // A family is only told that nothing will do if no thinning is left that it could skip or save.
  claim if result is :falls_short(_, :nothing) {
    every cut in best.thinnings { cut.age < expense.age }
  }

  // Otherwise it's told of all the cash that's planned from the expense on, and of no other.
  claim if result is :falls_short(_, :saving(saved)) {
    saved.cash == best.cuts().sum(cut => if cut.age >= expense.age { cut.net() } else { 0 })
  }

  claim if result is :falls_short(_, :saving(saved)) {
    saved.first_age >= expense.age
      and (any cut in best.thinnings { cut.age == saved.first_age })
      and every cut in best.thinnings { cut.age < expense.age or cut.age >= saved.first_age }
  }

  if expense.age >= best.harvest.age {
    cash = best.harvest.net()
    return if cash >= expense.rupiah { :harvest_covers(cash) } else { :harvest_falls_short(cash) }
  }

  if source_at(plot, best, land_value, expense, expense.age) is some(source) {
    return :covered(source)
  }

  cash = early.harvest_at(plot, best, land_value, expense.age).cash
  for age in expense.age + 1..=best.harvest.age {
    invariant every tried in expense.age..age {
      nothing_would_do(plot, best, land_value, expense.rupiah, tried)
    }

    if source_at(plot, best, land_value, expense, age) is some(later) {
      return :falls_short(cash, :later(later))
    }
  }

  saved = savings_from(best, expense.age) else return :falls_short(cash, :nothing)
  :falls_short(cash, :saving(saved))
}

// Returns none if only the harvest is left.
fn savings_from(best: Schedule, age: Int) -> Savings? {
  thinnings = best.thinnings.filter(cut => cut.age >= age)
  first = try thinnings.first()
  Savings { first_age: first.age, cash: thinnings.sum(cut => cut.net()) + best.harvest.net() }
}

// Returns the gentlest way to raise enough at this age.
fn source_at(plot: Plot, best: Schedule, land_value: F64, expense: Expense, age: Age) -> Source? {
  claim (result is none) == nothing_would_do(plot, best, land_value, expense.rupiah, age)

  if covering_thinning(best, expense.rupiah, age) is some(cut) { return :thinning(age, cut.net()) }

  felled = early.harvest_at(plot, best, land_value, age)
  if felled.cash < expense.rupiah { return none }
  :felling(felled, if age < best.harvest.age { shortest_wait(best, expense) } else { none })
}

// Returns the thinning that's planned at this age, if it raises enough.
fn covering_thinning(best: Schedule, rupiah: Amount, age: Int) -> read Cut? {
  best.thinnings.first_where(cut => cut.age == age and cut.net() >= rupiah)
}

fn shortest_wait(best: Schedule, expense: Expense) -> Wait {
  claim result.is_shortest(best, expense)

  for cut in best.thinnings {
    if cut.age > expense.age and cut.net() >= expense.rupiah {
      return :until_thinning(cut.age, cut.net())
    }
  }

  cash = best.harvest.net()
  if cash >= expense.rupiah { :until_harvest(cash) } else { :in_vain }
}

// A thinning in the year of an expense, just to pay for it. It replaces that year's planned one.
pub type SmallestThinning =
  | not_needed  // That year's planned thinning is enough, or the planned harvest comes by then.
  | enough(Cut)
  | none_enough

// The net cash from cutting just this many of the trees that a felling would take.
spec fn cash_from(plot: Plot, felling: Cut, trees: Int) -> Int {
  trees * felling.timber.rupiah - plot.costs.per_cut - trees * plot.costs.per_tree_cut
}

// Of the thinning rules, only the allowed share applies, since an expense can't choose its year.
pub fn smallest_thinning(plot: Plot, best: Schedule, expense: Expense) -> SmallestThinning {
  require expense.age >= plot.today()

  claim (result is :not_needed)
    == (best.harvest.age <= expense.age or thinning_would_do(best, expense.rupiah, expense.age))

  // It's cut from the trees that stand in the expense's year, if the plan is followed until then.
  claim if result is :enough(cut) {
    whole = schedule.follow(plot, best.choices, expense.age).harvest
    cut.age == expense.age
      and cut.standing == whole.standing
      and cut.net() == cash_from(plot, whole, cut.trees)
  }

  // It covers the expense, and no fewer trees would.
  claim if result is :enough(cut) {
    whole = schedule.follow(plot, best.choices, expense.age).harvest
    cut.net() >= expense.rupiah
      and every fewer in 0..cut.trees { cash_from(plot, whole, fewer) < expense.rupiah }
  }

  // However much a family needs, it's never told to clear the plot.
  claim if result is :enough(cut) { 0 < cut.trees < cut.standing }

  // Nor is it told to thin past the year's allowed share, counting a thinning that was made today.
  claim if result is :enough(cut) {
    schedule.keeps_to_yearly_share(plot, cut.age, cut.trees, cut.standing)
  }

  // A family is never told that no thinning will do when one within that share would.
  claim if result is :none_enough {
    whole = schedule.follow(plot, best.choices, expense.age).harvest
    every count in 0..=whole.standing {
      if schedule.keeps_to_yearly_share(plot, expense.age, count, whole.standing) {
        cash_from(plot, whole, count) < expense.rupiah
      }
    }
  }

  if expense.age >= best.harvest.age { return :not_needed }
  if covering_thinning(best, expense.rupiah, expense.age) is not none { return :not_needed }

  felling = best.felled_at(plot, expense.age).harvest
  net_per_tree = felling.timber.rupiah - plot.costs.per_tree_cut
  already_thinned = plot.trees_thinned_at(expense.age)
  allowed = (already_thinned + felling.standing) * plot.thinning.max_percent / 100
  if already_thinned >= allowed { return :none_enough }
  most_trees = allowed - already_thinned

  // This also rules out trees that don't pay for their own cutting, and an expense that's so large
  // that adding `per_cut` to it would overflow.
  if most_trees * net_per_tree - plot.costs.per_cut < expense.rupiah { return :none_enough }

  trees = (expense.rupiah + plot.costs.per_cut).ceil_div(net_per_tree)
  prove trees <= most_trees
  :enough(Cut { ..felling, trees, costs: money.cost_of_cut(plot.costs, trees) })
}
