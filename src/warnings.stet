// What to be wary of in the advice. Each warning has a function of the same name, which returns
// none unless it applies.
import ./plot { Age, Plot }
import ./schedule { Schedule }
import ./stand

// A warning holds all that its words need. Basal areas are in m2 per ha.
pub type Warning =
  | limited_by_growth_data(last_age: Age)
  | outgrows_crowding_data(peak_basal_area: F64, last_basal_area: F64)
  | does_not_pay(discount_percent: F64, is_bare_land: Bool)
  | search_narrowed(exact_through: Age)
  | diameter_too_large(measured_cm: F64, uncrowded_cm: F64, age: Age)
  | crowding_data_starts_late(first_basal_area: F64)
  | growth_data_starts_late(first_age: Age, youngest_cut: Age)

// Returns those that apply, in the order that they're printed.
pub fn all(
  plot: Plot,
  best: Schedule,
  next_planting: Schedule,
  exact_through: Age?,
) -> List<Warning> {
  claim (any warning in result { warning is :limited_by_growth_data(_) })
    == (limited_by_growth_data(plot, best) is not none)
  claim (any warning in result { warning is :outgrows_crowding_data(_, _) })
    == (outgrows_crowding_data(plot, best) is not none)
  claim (any warning in result { warning is :does_not_pay(_, _) })
    == (next_planting.land_value(plot) <= 0.0)
  claim (any warning in result { warning is :search_narrowed(_) }) == (exact_through is not none)
  claim (any warning in result { warning is :diameter_too_large(_, _, _) })
    == (diameter_too_large(plot) is not none)
  claim (any warning in result { warning is :crowding_data_starts_late(_) })
    == (crowding_data_starts_late(plot) is not none)
  claim every age: Age {
    (any warning in result { warning is :growth_data_starts_late(_, cut) and cut == age })
      == (age == min(best.first_cut_age(), next_planting.first_cut_age())
        and age < plot.growth[0].age)
  }

  [
    limited_by_growth_data(plot, best),
    outgrows_crowding_data(plot, best),
    does_not_pay(plot, next_planting),
    search_narrowed(exact_through),
    diameter_too_large(plot),
    crowding_data_starts_late(plot),
    growth_data_starts_late(plot, best, next_planting),
  ].filter_map(warning => warning)
}

// The growth data has no later age, which might have been a better one for the harvest.
pub fn limited_by_growth_data(plot: Plot, planned: Schedule) -> Warning? {
  claim (result is not none) == every row in plot.growth { row.age <= planned.harvest.age }

  if planned.harvest.age >= plot.last_age() {
    :limited_by_growth_data(plot.last_age())
  } else {
    none
  }
}

pub fn outgrows_crowding_data(plot: Plot, planned: Schedule) -> Warning? {
  claim (result is not none)
    == every row in plot.crowding { row.basal_area_m2_per_ha < planned.peak_basal_area }

  (peak, last) = (planned.peak_basal_area, plot.last_basal_area())
  if peak > last { :outgrows_crowding_data(peak, last) } else { none }
}

// This goes by the land value, whatever any standing trees are worth.
fn does_not_pay(plot: Plot, next_planting: Schedule) -> Warning? {
  warning = Warning.does_not_pay(plot.discount_percent, is_bare_land: plot.standing is none)
  if next_planting.land_value(plot) <= 0.0 { warning } else { none }
}

fn search_narrowed(exact_through: Age?) -> Warning? { :search_narrowed(try exact_through) }

// The standing trees are so far above the growth curve that their girth may have been entered.
fn diameter_too_large(plot: Plot) -> Warning? {
  measured = try plot.standing
  uncrowded_cm = stand.uncrowded_diameter_cm(plot, measured.age)
  rounding_cm = 1e-9  // Without this, 29.85 would be more than 1.5 times 19.9.
  if measured.diameter_cm > 1.5 * uncrowded_cm + rounding_cm {
    :diameter_too_large(measured.diameter_cm, uncrowded_cm, measured.age)
  } else {
    none
  }
}

// The crowding data leaves out the basal areas at which growth begins to slow.
fn crowding_data_starts_late(plot: Plot) -> Warning? {
  first = plot.first_crowding_row()
  if first.basal_area_m2_per_ha > 0.0 and first.growth_percent < 100.0 {
    :crowding_data_starts_late(first.basal_area_m2_per_ha)
  } else {
    none
  }
}

// A planned cut is priced from trees that are younger than any in the growth data.
fn growth_data_starts_late(plot: Plot, best: Schedule, next_planting: Schedule) -> Warning? {
  first_age = plot.first_growth_row().age
  youngest_cut = min(best.first_cut_age(), next_planting.first_cut_age())
  if youngest_cut < first_age { :growth_data_starts_late(first_age, youngest_cut) } else { none }
}
