// What it costs a family that follows the best schedule to fell the plot ahead of it, just once.
import ./money
import ./plot { Age, Plot }
import ./schedule { Schedule }

// Both amounts are in rupiah of that year.
pub data EarlyHarvest { age: Age, cash: Int, cost: F64 }

// The land is worth `land_value` after either harvest, so felling early brings that forward.
pub fn harvest_at(plot: Plot, best: Schedule, land_value: F64, age: Age) -> EarlyHarvest {
  require plot.first_harvest_age() <= age <= best.harvest.age
  claim result.age == age and result.cash == best.felled_at(plot, age).harvest.net()

  cash = best.felled_at(plot, age).harvest.net()
  if_felled = F64(cash) + land_value
  if_kept = best.value_from(plot, age) + land_value * money.discount(plot, best.harvest.age - age)
  EarlyHarvest { age, cash, cost: if_kept - if_felled }
}

pub fn harvests(plot: Plot, best: Schedule, land_value: F64) -> List<EarlyHarvest> {
  // There's one for each age from today until the best harvest, in order.
  claim result.size == best.harvest.age - plot.first_harvest_age()
  claim every i, harvest in result {
    identical(harvest, harvest_at(plot, best, land_value, plot.first_harvest_age() + i))
  }

  first = plot.first_harvest_age()
  List.filled_by(best.harvest.age - first, i => harvest_at(plot, best, land_value, first + i))
}
