// Picks the schedule that gives the land the most value, and says what to be wary of.
import ./early
import ./plot { Age, Plot }
import ./schedule { Choice, Schedule }
import ./search { Proposal, Width }

pub type Warning =
  | limited_by_growth_data
  | beyond_crowding_data
  | does_not_pay
  | search_narrowed(exact_through: Age)

pub data Advice {
  best: Schedule,
  unthinned: Schedule,  // the best that has no thinnings, to compare with
  warnings: List<Warning>,
}

spec fn has_no_early_gain(plot: Plot, planned: Schedule) -> Bool {
  every age in 1..planned.harvest.age {
    not (early.harvest_at(plot, planned, planned.land_value(plot), age).cost < 0.0)
  }
}

pub fn advise(plot: Plot, width: Width = search.default_width) -> Advice {
  claim result.best.planted == plot.trees_planted
  claim result.best.max_percent == plot.thinning.max_percent

  // The advice is for this very plot, so all that `follow` claims holds of it.
  claim identical(result.best, schedule.follow(plot, result.best.choices, result.best.harvest.age))

  // However narrow the search, the advised thinnings keep to the adviser's rules.
  claim result.best.keeps_to_rules(plot)
  claim result.unthinned.thinnings.is_empty()

  // The harvest is never past the growth data, and it's flagged just when no later age has data.
  claim any row in plot.growth { result.best.harvest.age <= row.age }
  claim result.warnings.has(:limited_by_growth_data)
    == every row in plot.growth { row.age <= result.best.harvest.age }

  // The other warnings are also given just when they apply.
  claim result.warnings.has(:beyond_crowding_data)
    == every row in plot.crowding { row.basal_area_m2_per_ha < result.best.peak_basal_area }
  claim result.warnings.has(:does_not_pay) == (result.best.land_value(plot) <= 0.0)
  claim (any warning in result.warnings { warning is :search_narrowed(_) })
    == any proposal in search.propose(plot, width) { not proposal.is_exact }

  // A family never does better by felling ahead of a harvest that's called the best.
  claim has_no_early_gain(plot, result.best)
  claim has_no_early_gain(plot, result.unthinned)

  proposals = search.propose(plot, width)
  proposal = proposals.max_by(proposal => {
    schedule.follow(plot, proposal.choices, proposal.harvest_age).land_value(plot)
  }) else panic("the growth data has at least one year")

  best = without_early_gain(plot, proposal.choices, proposal.harvest_age)
  Advice { unthinned: best_unthinned(plot), warnings: warnings_for(plot, best, proposals), best }
}

// Under a steep discount, the land values of late harvests differ only by rounding, which can favor
// one that's too late. The cost of felling early is in rupiah of its own year, so it still tells.
fn without_early_gain(plot: Plot, choices: [Choice], harvest_age: Age) -> Schedule {
  claim result.planted == plot.trees_planted and result.max_percent == plot.thinning.max_percent
  claim result.harvest.age <= plot.last_age()
  claim result.thinnings.size <= choices.size
  claim if schedule.are_allowed(choices, plot) { result.keeps_to_rules(plot) }
  claim has_no_early_gain(plot, result)

  var best = schedule.follow(plot, choices, harvest_age)
  for age in reverse 1..best.harvest.age {
    invariant every later in age..best.harvest.age {
      not (early.harvest_at(plot, best, best.land_value(plot), later).cost < 0.0)
    }

    if early.harvest_at(plot, best, best.land_value(plot), age).cost < 0.0 {
      best = best.felled_at(plot, age)
    }
  }

  best
}

fn best_unthinned(plot: Plot) -> Schedule {
  schedules = List.filled_by(plot.last_age(), i => schedule.follow(plot, [], i + 1))
  richest = schedules.max_by(each_age => each_age.land_value(plot))
    else panic("the growth data has at least one year")
  without_early_gain(plot, [], richest.harvest.age)
}

fn warnings_for(plot: Plot, best: Schedule, proposals: [Proposal]) -> List<Warning> {
  claim result.has(:limited_by_growth_data) == best.is_limited_by_growth_data(plot)
  claim result.has(:beyond_crowding_data) == best.outgrows_crowding_data(plot)
  claim result.has(:does_not_pay) == (best.land_value(plot) <= 0.0)
  claim (any warning in result { warning is :search_narrowed(_) })
    == any proposal in proposals { not proposal.is_exact }

  var warnings = List<Warning>()
  if best.is_limited_by_growth_data(plot) { warnings.push(:limited_by_growth_data) }
  if best.outgrows_crowding_data(plot) { warnings.push(:beyond_crowding_data) }
  if best.land_value(plot) <= 0.0 { warnings.push(:does_not_pay) }
  if proposals.first_where(proposal => not proposal.is_exact) is some(first) {
    warnings.push(:search_narrowed(first.harvest_age - 1))
  }

  warnings
}
