// Picks the schedule that gives the trees and the land the most value, and says what to be wary of.
import ./early
import ./plot { Age, Plot }
import ./schedule { Choice, Schedule }
import ./search { Proposal, Width }
import ./stand
import ./warnings { Warning }

pub data Advice {
  best: Schedule,
  replanting: Replanting,
  unthinned: Schedule,  // the best that has no more thinnings, to compare with
  warnings: List<Warning>,
}

// The best schedule from bare land, which gives the land value.
pub fn Advice.next_planting(self) -> read Schedule { @replanting.after(@best) }

// What the land is planted with, forever, after the first harvest.
pub type Replanting =
  | same_schedule  // The land is bare today, so each schedule is followed by itself.
  | best_from_bare_land(Schedule, exact_through: Age?)  // This follows any plan for standing trees.

fn Replanting.after(self, planned: Schedule) -> read Schedule {
  match self {
    :same_schedule => planned
    :best_from_bare_land(next_planting, _) => next_planting
  }
}

// Returns none unless the replanting took a search of its own, which dropped schedules.
fn Replanting.exact_through(self) -> Age? {
  match self {
    :same_schedule => none
    :best_from_bare_land(_, age) => age
  }
}

// Whether a cut is planned at this age and none before it, counting the next planting's.
spec fn Advice.is_youngest_cut(self, age: Age) -> Bool {
  cuts = @best.cuts() + @next_planting().cuts()
  (any cut in cuts { cut.age == age }) and every cut in cuts { age <= cut.age }
}

spec fn has_no_early_gain(plot: Plot, planned: Schedule, next_planting: Schedule) -> Bool {
  every age in plot.first_harvest_age()..planned.harvest.age {
    not (early.harvest_at(plot, planned, next_planting.land_value(plot), age).cost < 0.0)
  }
}

pub fn advise(plot: Plot, width: Width = search.default_width) -> Advice {
  claim result.best.planted == plot.trees_planted and result.best.so_far == plot.so_far()
  claim result.best.max_percent == plot.thinning.max_percent

  // The advice is for this very plot, so all that `follow` claims holds of it.
  claim identical(result.best, schedule.follow(plot, result.best.choices, result.best.harvest.age))

  // No cut is advised for a past year.
  claim if plot.standing is some(measured) {
    every cut in result.best.cuts() { cut.age >= measured.age }
  }

  // However narrow the search, the advised thinnings keep to the adviser's rules.
  claim result.best.keeps_to_rules(plot)
  claim result.unthinned.thinnings.is_empty()

  // No year's thinning passes the allowed share, counting one that was made today.
  claim every cut in result.best.thinnings {
    schedule.keeps_to_yearly_share(plot, cut.age, cut.trees, cut.standing)
  }

  // The harvest is never past the growth data, and it's flagged just when no later age has data.
  claim any row in plot.growth { result.best.harvest.age <= row.age }
  claim (any warning in result.warnings { warning is :limited_by_growth_data(_) })
    == every row in plot.growth { row.age <= result.best.harvest.age }

  // The other warnings are also given just when they apply.
  claim (any warning in result.warnings { warning is :outgrows_crowding_data(_, _) })
    == every row in plot.crowding { row.basal_area_m2_per_ha < result.best.peak_basal_area }
  claim (any warning in result.warnings { warning is :does_not_pay(_, _) })
    == (result.next_planting().land_value(plot) <= 0.0)
  claim (any warning in result.warnings { warning is :search_narrowed(_) })
    == ((any proposal in search.propose(plot, width) { not proposal.is_exact })
      or (plot.standing is not none
        and any proposal in search.propose(plot.cleared(), width) { not proposal.is_exact }))
  claim (any warning in result.warnings { warning is :diameter_too_large(_, _, _) })
    == (plot.standing is some(measured)
      and measured.diameter_cm > 1.5 * stand.uncrowded_diameter_cm(plot, measured.age) + 1e-9)
  claim (any warning in result.warnings { warning is :crowding_data_starts_late(_) })
    == (plot.crowding[0].basal_area_m2_per_ha > 0.0 and plot.crowding[0].growth_percent < 100.0)

  // No planned cut is priced from before the growth data without a warning, which names the
  // youngest.
  claim every age: Age {
    (any warning in result.warnings { warning is :growth_data_starts_late(_, cut) and cut == age })
      == (result.is_youngest_cut(age) and every row in plot.growth { age < row.age })
  }

  // A family never does better by felling ahead of a harvest that's called the best.
  claim has_no_early_gain(plot, result.best, result.next_planting())
  claim has_no_early_gain(
    plot,
    result.unthinned,
    if plot.standing is none { result.unthinned } else { result.next_planting() },
  )

  // The next planting is chosen as if the land were bare today.
  claim if plot.standing is none { identical(result.next_planting(), result.best) }
  claim if plot.standing is not none {
    identical(
      result.next_planting(),
      best_of(plot.cleared(), search.propose(plot.cleared(), width), :same_schedule),
    )
  }

  replanting = replanting_for(plot, width)
  proposals = search.propose(plot, width)
  best = best_of(plot, proposals, replanting)
  exact_through = lower_of(search.exact_through(proposals), replanting.exact_through())
  Advice {
    unthinned: best_unthinned(plot, replanting),
    warnings: warnings.all(plot, best, replanting.after(best), exact_through),
    best,
    replanting,
  }
}

// Standing trees take a second search, for the land that they'll leave bare.
fn replanting_for(plot: Plot, width: Width) -> Replanting {
  if plot.standing is none { return :same_schedule }

  proposals = search.propose(plot.cleared(), width)
  best = best_of(plot.cleared(), proposals, :same_schedule)
  :best_from_bare_land(best, search.exact_through(proposals))
}

fn worth(plot: Plot, planned: Schedule, replanting: Replanting) -> F64 {
  match replanting {
    :same_schedule => planned.land_value(plot)
    :best_from_bare_land(next_planting, _) => planned.worth_today(plot, next_planting)
  }
}

fn cost_of_felling(plot: Plot, planned: Schedule, replanting: Replanting, age: Age) -> F64 {
  early.harvest_at(plot, planned, replanting.after(planned).land_value(plot), age).cost
}

fn best_of(plot: Plot, proposals: [Proposal], replanting: Replanting) -> Schedule {
  claim plot.first_harvest_age() <= result.harvest.age <= plot.last_age()
  claim result.so_far == plot.so_far()
  claim every cut in result.thinnings { cut.age >= plot.today() }
  claim identical(result, schedule.follow(plot, result.choices, result.harvest.age))
  claim if every proposal in proposals { schedule.are_allowed(proposal.choices, plot) } {
    result.keeps_to_rules(plot)
  }

  claim has_no_early_gain(plot, result, replanting.after(result))

  proposal = proposals.max_by(proposal => {
    worth(plot, schedule.follow(plot, proposal.choices, proposal.harvest_age), replanting)
  }) else panic("the growth data has at least one year")

  without_early_gain(plot, proposal.choices, proposal.harvest_age, replanting)
}

// Under a steep discount, the land values of late harvests differ only by rounding, which can favor
// one that's too late. The cost of felling early is in rupiah of its own year, so it still tells.
fn without_early_gain(
  plot: Plot,
  choices: [Choice],
  harvest_age: Age,
  replanting: Replanting,
) -> Schedule {
  claim result.planted == plot.trees_planted and result.max_percent == plot.thinning.max_percent
  claim plot.first_harvest_age() <= result.harvest.age <= plot.last_age()
  claim result.so_far == plot.so_far()
  claim every cut in result.thinnings { cut.age >= plot.today() }
  claim result.thinnings.size <= choices.size
  claim if schedule.are_allowed(choices, plot) { result.keeps_to_rules(plot) }
  claim has_no_early_gain(plot, result, replanting.after(result))

  var best = schedule.follow(plot, choices, harvest_age)
  for age in reverse plot.first_harvest_age()..best.harvest.age {
    invariant every later in age..best.harvest.age {
      not (cost_of_felling(plot, best, replanting, later) < 0.0)
    }

    if cost_of_felling(plot, best, replanting, age) < 0.0 { best = best.felled_at(plot, age) }
  }

  best
}

fn best_unthinned(plot: Plot, replanting: Replanting) -> Schedule {
  first = plot.first_harvest_age()
  schedules = List.filled_by(plot.last_age() - first + 1, i => schedule.follow(plot, [], first + i))
  richest = schedules.max_by(each_age => worth(plot, each_age, replanting))
    else panic("the growth data has at least one year")
  without_early_gain(plot, [], richest.harvest.age, replanting)
}

fn lower_of(age: Age?, other: Age?) -> Age? {
  if age is some(a) and other is some(b) { min(a, b) } else { age else other }
}
