// How the plot can meet a family expense. Income from earlier thinnings is taken to be spent.
import ./early { EarlyHarvest }
import ./plot { Plot }
import ./schedule { Schedule }

// `age` is the trees' age when the money is needed.
pub data Expense { rupiah: Amount, age: DueAge }

pub type Amount = Int where it > 0, "must be above 0"
pub type DueAge = Int where it > 0, "must be above 0"

pub type Answer =
  | harvest_is_due(cash: Int)  // The planned harvest comes by then, so nothing is felled early.
  | thinning_covers(cash: Int)
  | felling_covers(EarlyHarvest)
  | falls_short(cash: Int, first_enough: EarlyHarvest?)

// The felling that the answer suggests, now or later.
spec fn Answer.felling(self) -> EarlyHarvest? {
  match self {
    :harvest_is_due(_) | :thinning_covers(_) => none
    :felling_covers(harvest) => harvest
    :falls_short(_, later) => later
  }
}

pub fn answer(plot: Plot, best: Schedule, expense: Expense) -> Answer {
  // The family is never told that too little will do.
  claim match result {
    :harvest_is_due(_) => best.harvest.age <= expense.age
    :thinning_covers(cash) => cash >= expense.rupiah
    :felling_covers(harvest) => harvest.cash >= expense.rupiah
    :falls_short(cash, later) => cash < expense.rupiah
      and if later is some(harvest) { harvest.cash >= expense.rupiah }
  }

  // The family is never told to give up the plot in a year whose thinning would do.
  claim if result.felling() is some(harvest) {
    every cut in best.thinnings {
      if cut.age == harvest.age { cut.net() < expense.rupiah }
    }
  }

  // Each answer is given just when no gentler one would do, at the age when the money is needed.
  claim (result is :harvest_is_due(_)) == (best.harvest.age <= expense.age)
  claim if result is :harvest_is_due(cash) { cash == best.harvest.net() }
  claim if result is :thinning_covers(cash) {
    any cut in best.thinnings { cut.age == expense.age and cut.net() == cash }
  }

  claim if result is :felling_covers(_) | :falls_short(_, _) {
    every cut in best.thinnings {
      if cut.age == expense.age { cut.net() < expense.rupiah }
    }
  }

  claim if result is :felling_covers(harvest) {
    harvest.age == expense.age and identical(harvest, early.harvest_at(plot, best, expense.age))
  }

  claim if result is :falls_short(cash, _) {
    cash == early.harvest_at(plot, best, expense.age).cash
  }

  // A family that falls short is given the first age that raises enough, if there is one.
  claim if result is :falls_short(_, some(first)) {
    expense.age < first.age <= best.harvest.age
      and identical(first, early.harvest_at(plot, best, first.age))
      and every age in expense.age..first.age {
        early.harvest_at(plot, best, age).cash < expense.rupiah
      }
  }

  claim if result is :falls_short(_, none) {
    every age in expense.age..=best.harvest.age {
      early.harvest_at(plot, best, age).cash < expense.rupiah
    }
  }

  if expense.age >= best.harvest.age { return :harvest_is_due(best.harvest.net()) }
  for cut in best.thinnings {
    if cut.age == expense.age and cut.net() >= expense.rupiah { return :thinning_covers(cut.net()) }
  }

  felled = early.harvest_at(plot, best, expense.age)
  if felled.cash >= expense.rupiah { return :felling_covers(felled) }
  for age in expense.age + 1..=best.harvest.age {
    later = early.harvest_at(plot, best, age)
    if later.cash >= expense.rupiah { return :falls_short(felled.cash, later) }
  }

  :falls_short(felled.cash, none)
}
