// Costs and discounting. Amounts that change hands are whole rupiah, and discounted ones are
// floats.
import ./plot { Age, Costs, Plot, Trees }

pub fn cost_of_cut(costs: Costs, trees: Trees) -> Int { costs.per_cut + trees * costs.per_tree_cut }

// What a rupiah that arrives after this many years is worth now.
pub fn discount(plot: Plot, years: Int) -> F64 {
  (1.0 + plot.discount_percent / 100.0).powi(-years)
}

// Faustmann's formula: the value of bare land that is replanted after every harvest, forever.
pub fn land_value(plot: Plot, value_of_one_planting: F64, harvest_age: Age) -> F64 {
  require harvest_age > 0

  value_of_one_planting / (1.0 - discount(plot, harvest_age))
}

// What it's worth now to pay the upkeep at the end of every year, forever.
pub fn endless_upkeep(plot: Plot) -> F64 {
  F64(plot.costs.upkeep_per_year) * 100.0 / plot.discount_percent
}

// The level income, at the end of every year, that is worth as much as the land.
pub fn yearly_equivalent(plot: Plot, land_value: F64) -> F64 {
  land_value * plot.discount_percent / 100.0
}
