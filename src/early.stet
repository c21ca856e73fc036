// What it costs a family that follows the best schedule to fell the plot ahead of it, just once.
import ./money
import ./plot { Age, Plot }
import ./schedule { Schedule }

// Both amounts are in rupiah of that year.
pub data EarlyHarvest { age: Age, cash: Int, cost: F64 }

// The land is worth `land_value` after either harvest, so felling early brings that forward.
pub fn harvest_at(plot: Plot, best: Schedule, land_value: F64, age: Age) -> EarlyHarvest {
  require 1 <= age <= best.harvest.age
  claim result.age == age and result.cash == best.felled_at(plot, age).harvest.net()

  cash = best.felled_at(plot, age).harvest.net()
  if_felled = F64(cash) + land_value
  if_kept = best.value_from(plot, age) + land_value * money.discount(plot, best.harvest.age - age)
  EarlyHarvest { age, cash, cost: if_kept - if_felled }
}

pub fn harvests(plot: Plot, best: Schedule, land_value: F64) -> List<EarlyHarvest> {
  // There's one for each age before the best harvest, in order.
  claim result.size == best.harvest.age - 1
  claim every i, harvest in result {
    identical(harvest, harvest_at(plot, best, land_value, i + 1))
  }

  List.filled_by(best.harvest.age - 1, i => harvest_at(plot, best, land_value, i + 1))
}
