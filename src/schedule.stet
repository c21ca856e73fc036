// The record of one planting, from today to the harvest. Only `follow` can make a Schedule, so the
// rules here hold of every planned cut, whatever the search proposes. A thinning for an expense is
// a Cut outside any Schedule, and `expense.smallest_thinning` has its own claims about it.
import ./money
import ./plot { Age, Plot, Share, SoFar, Trees }
import ./stand { Stand }
import ./trunk { Timber, Trunk }

// A thinning to make at this age, by this many of the rules' steps.
pub data Choice { age: Age, steps: Share }

// Whether the choices keep to the rules on how often and how soon a plot may be thinned.
pub spec fn are_allowed(choices: [Choice], plot: Plot) -> Bool {
  choices.size <= plot.thinnings_left() and every i, choice in choices {
    choice.age >= plot.first_thinning_age() and every earlier in choices[..i] {
      earlier.age + plot.thinning.min_years_apart <= choice.age
    }
  }
}

// Whether thinning `trees` of those `standing` at this age keeps that whole year's thinning within
// the allowed share of the trees that stood before any of it.
pub spec fn keeps_to_yearly_share(plot: Plot, age: Int, trees: Int, standing: Int) -> Bool {
  made = plot.past_thinnings().sum(past => if past.age == age { past.trees } else { 0 })
  (made + trees) * 100 <= (made + standing) * plot.thinning.max_percent
}

// A thinning or the harvest.
pub data Cut {
  age: Age,
  lost: Trees,      // since the cut before, or since today
  standing: Trees,  // just before this cut
  trees: Trees,
  trunk: Trunk,
  timber: Timber,  // from each tree
  costs: Int,
}

pub fn Cut.sales(self) -> Int { @trees * @timber.rupiah }
pub fn Cut.net(self) -> Int { @sales() - @costs }

pub type Schedule {
  pub readonly planted: Trees,
  pub readonly so_far: SoFar,
  pub readonly max_percent: Share,
  pub readonly choices: List<Choice>,
  pub readonly thinnings: List<Cut>,
  pub readonly harvest: Cut,
  pub readonly peak_basal_area: F64,  // the most that any year to come begins with, in m2 per ha
}
  // The trees thinned, lost and finally felled, past and future, add up exactly to the number
  // planted.
  claim @so_far.thinned
      + @so_far.lost
      + @thinnings.sum(cut => cut.trees)
      + @thinnings.sum(cut => cut.lost)
      + @harvest.lost
      + @harvest.trees
    == @planted

  // No thinning removes more than the allowed share of the trees that really are standing.
  claim every cut in @thinnings { cut.trees * 100 <= cut.standing * @max_percent }
  claim is_counted_down(@thinnings, @so_far.standing)

  // A thinning never clears the plot, and the harvest always does.
  claim every cut in @thinnings { cut.trees < cut.standing }
  claim @harvest.trees == @harvest.standing

  // The thinnings come in order, and before the harvest.
  claim every i in 1..@thinnings.size { @thinnings[i - 1].age < @thinnings[i].age }
  claim every cut in @thinnings { cut.age < @harvest.age }

spec fn is_counted_down(cuts: [Cut], standing_today: Int) -> Bool {
  every i, cut in cuts { cut.standing == standing_today - gone(cuts[..i]) - cut.lost }
}

spec fn gone(cuts: [Cut]) -> Int { cuts.sum(cut => cut.trees) + cuts.sum(cut => cut.lost) }

// Whether the thinnings are few enough, late enough and far enough apart, counting those that were
// already made.
pub spec fn Schedule.keeps_to_rules(self, plot: Plot) -> Bool {
  rules = plot.thinning
  made = plot.standing?.thinned else []
  (@thinnings.is_empty() or made.size + @thinnings.size <= rules.max_count)
    and (every cut in @thinnings { cut.age >= rules.first_age })
    and (every cut in @thinnings {
      every past in made { cut.age - past.age >= rules.min_years_apart }
    })
    and every i in 1..@thinnings.size {
      @thinnings[i].age - @thinnings[i - 1].age >= rules.min_years_apart
    }
}

// Grows the trees from today, makes the chosen thinnings that come before `harvest_age`, and fells
// the rest. A thinning that comes to less than one tree isn't made.
pub fn follow(plot: Plot, choices: [Choice], harvest_age: Age) -> Schedule {
  require plot.first_harvest_age() <= harvest_age <= plot.last_age()
  claim result.planted == plot.trees_planted and result.max_percent == plot.thinning.max_percent
  claim result.so_far == plot.so_far()
  claim every cut in result.thinnings { cut.age >= plot.today() }
  claim result.harvest.age == harvest_age and result.choices == choices
  claim result.thinnings.size <= choices.size
  claim every cut in result.thinnings {
    any choice in choices { choice.age == cut.age }
  }

  claim if are_allowed(choices, plot) { result.keeps_to_rules(plot) }

  // Each cut's trunks are sold as their most valuable logs.
  claim every cut in result.thinnings { identical(cut.timber, cut.trunk.timber(plot)) }
  claim identical(result.harvest.timber, result.harvest.trunk.timber(plot))

  var stand = Stand.initial(plot), thinnings = List<Cut>(), lost = 0, peak_basal_area = 0.0
  while stand.age < harvest_age {
    invariant lost >= 0 and gone(thinnings) + lost + stand.standing == plot.so_far().standing
    invariant thinnings.size <= choices.count(choice => choice.age < stand.age)
    invariant every cut in thinnings { cut.age < stand.age }

    if choices.first_where(choice => choice.age == stand.age) is some(choice) {
      before = stand
      trees = stand.thin(plot.thinning, choice.steps)
      if trees > 0 {
        thinnings.push(record_cut(plot, before, lost, trees))
        lost = 0
      }
    }

    peak_basal_area = max(peak_basal_area, stand.basal_area_m2_per_ha(plot))
    lost += stand.grow(plot)
  }

  Schedule {
    planted: plot.trees_planted,
    so_far: plot.so_far(),
    max_percent: plot.thinning.max_percent,
    choices,
    thinnings,
    harvest: record_cut(plot, stand, lost, stand.standing),
    peak_basal_area,
  }
}

fn record_cut(plot: Plot, stand: Stand, lost: Trees, trees: Trees) -> Cut {
  claim result.age == stand.age and result.standing == stand.standing
  claim result.lost == lost and result.trees == trees

  trunk = stand.trunk(plot)
  costs = money.cost_of_cut(plot.costs, trees)
  Cut {
    age: stand.age,
    lost,
    standing: stand.standing,
    trees,
    trunk,
    timber: trunk.timber(plot),
    costs,
  }
}

// The same schedule, cut short by a harvest at this age.
pub fn Schedule.felled_at(self, plot: Plot, age: Age) -> Schedule {
  require age <= @harvest.age
  claim result.harvest.age == age and result.choices == @choices
  claim result.thinnings.size <= @choices.size
  claim if are_allowed(@choices, plot) { result.keeps_to_rules(plot) }

  follow(plot, @choices, age)
}

pub fn Schedule.cuts(self) -> List<Cut> { @thinnings + [@harvest] }

pub fn Schedule.first_cut_age(self) -> Age {
  claim (any cut in @cuts() { cut.age == result }) and every cut in @cuts() { result <= cut.age }

  @thinnings.first()?.age else @harvest.age
}

pub fn Schedule.trees_thinned(self) -> Int { @so_far.thinned + @thinnings.sum(cut => cut.trees) }

pub fn Schedule.trees_lost(self) -> Int {
  claim @trees_thinned() + result + @harvest.trees == @planted

  @so_far.lost + @thinnings.sum(cut => cut.lost) + @harvest.lost
}

pub fn Schedule.upkeep_and_cutting(self, plot: Plot) -> Int {
  (@harvest.age - plot.today()) * plot.costs.upkeep_per_year + @cuts().sum(cut => cut.costs)
}

// What the rest of this planting is worth at `age`, just before any cut of that year. Upkeep is
// paid at the end of each year, so that year's is already spent.
pub fn Schedule.value_from(self, plot: Plot, age: Age) -> F64 {
  var value = @value_of_cuts_from(plot, age)
  for year in age + 1..=@harvest.age {
    value -= F64(plot.costs.upkeep_per_year) * money.discount(plot, year - age)
  }

  value
}

fn Schedule.value_of_cuts_from(self, plot: Plot, age: Age) -> F64 {
  var value = 0.0
  for cut in @cuts() {
    if cut.age >= age {
      value += F64(cut.net()) * money.discount(plot, cut.age - age)
    }
  }

  value
}

// What one planting on bare land is worth on the day that it's planted.
pub fn Schedule.present_value(self, plot: Plot) -> F64 {
  @value_from(plot, 0) - F64(plot.costs.planting)
}

// What bare land is worth if it's planted on this schedule forever.
pub fn Schedule.land_value(self, plot: Plot) -> F64 {
  @land_value_before_upkeep(plot) - money.endless_upkeep(plot)
}

// Every schedule pays the same upkeep forever. It's valued apart, so its rounding can't break a
// tie.
fn Schedule.land_value_before_upkeep(self, plot: Plot) -> F64 {
  one_planting = @value_of_cuts_from(plot, 0) - F64(plot.costs.planting)
  money.land_value(plot, one_planting, @harvest.age)
}

// What the standing trees and the land are worth today, if `next_planting` then follows forever.
pub fn Schedule.worth_today(self, plot: Plot, next_planting: Schedule) -> F64 {
  land =
    next_planting.land_value_before_upkeep(plot) * money.discount(plot, @harvest.age - plot.today())
  @value_of_cuts_from(plot, plot.today()) + land - money.endless_upkeep(plot)
}
